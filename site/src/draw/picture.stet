// Puts the drawings together into one frame.
import browser
import ./flock
import ./guides
import ./landscape { Backdrop }
import ./orbit
import ./runner
import ./shapes { Pen }
import ./shore
import ../rules/round { Round }

// `part` is how much of the next tick has passed. Without it, motion would judder on a screen whose
// frames don't line up with the ticks.
pub fn draw_round(pen: Pen, backdrop: Backdrop, round: Round, part: F64) {
  leader = runner.leader_position(round, part)
  landscape.draw(pen, backdrop)
  shore.draw(pen, backdrop)
  guides.draw(pen, backdrop, round, part)
  runner.draw_line(pen, round, backdrop.seconds)
  flock.draw(pen, round.formation, backdrop.seconds, place => orbit.of_place(leader, place))
  runner.draw_front(pen, round, part, backdrop.seconds)
}
