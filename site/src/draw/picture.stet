// Puts the drawings together into one frame.
import browser
import ./arrival { Arrival }
import ./arrow
import ./flock
import ./guides
import ./journey
import ./landscape { Backdrop }
import ./orbit
import ./runner
import ./shapes { Pen }
import ./shore
import ../migration { Migration }
import ../rules/formation { Formation }
import ../rules/place { Place }
import ../rules/round { Round }
import ../rules/swan { Swan }

// `part` is how much of the next tick has passed. Without it, motion would judder on a screen whose
// frames don't line up with the ticks.
pub fn draw_round(pen: Pen, backdrop: Backdrop, round: Round, part: F64, last_arrival: Arrival?) {
  leader = runner.leader_position(round, part)
  landscape.draw(pen, backdrop)
  shore.draw(pen, backdrop)
  arrow.draw(pen, backdrop.camera, round.formation, leader)
  guides.draw(pen, backdrop, round, part)
  runner.draw_line(pen, round, backdrop.seconds)
  flock.draw(pen, round.formation, backdrop.seconds, place => orbit.of_place(leader, place))
  runner.draw_front(pen, round, part, backdrop.seconds)
  if last_arrival is some(latest) { arrival.draw(pen, latest, round, part) }
}

pub fn draw_migration(pen: Pen, at_lake: Backdrop, round: Round, flight: Migration) {
  backdrop = Backdrop { ..at_lake, scroll: flight.flown() * journey.units_a_kilometer }
  landscape.draw(pen, backdrop)
  journey.draw_landmarks(pen, backdrop, flight)
  shore.draw(pen, backdrop)
  journey.draw_left_behind(pen, backdrop, round, flight)
  journey.draw_flock(pen, backdrop, round, flight)
}

// Behind the menu, a full flock flies on without end.
pub fn draw_title(pen: Pen, at_lake: Backdrop) {
  landscape.draw(pen, Backdrop { ..at_lake, scroll: 70.0 * at_lake.seconds })
  flock.draw(pen, showpiece, at_lake.seconds, journey.cruising)
}

const showpiece = full_formation()

fn full_formation() -> Formation {
  var formation = Formation(Swan { name: "", kilograms: 12 })
  for place in Place.all[1..] {
    _ = formation.admit(Swan { name: "", kilograms: 10 }, place.spot())
  }

  formation
}
