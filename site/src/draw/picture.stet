// Puts the drawings together into one frame.
import browser
import ./flock
import ./landscape { Backdrop }
import ./orbit { Pose }
import ./scene { Point }
import ./shapes { Pen }
import ./shore
import ./bird
import ../rules/circuit
import ../rules/round { Round }

// `part` is how much of the next tick has passed. Without it, motion would judder on a screen whose
// frames don't line up with the ticks.
pub fn draw_round(pen: Pen, backdrop: Backdrop, round: Round, part: F64) {
  landscape.draw(pen, backdrop)
  shore.draw(pen, backdrop)
  for i, swan in reverse round.line {
    bird.draw_floating(
      pen,
      swan,
      Pose { at: Point { x: scene.start_x - 70.0 * F64(i), y: scene.waterline } },
      backdrop.seconds,
    )
  }

  leader = F64(circuit.leader_position(round.ticks)) + F64(circuit.flock_speed) * part
  flock.draw(pen, round.formation, backdrop.seconds, place => orbit.of_place(leader, place))
}
