// The flock on its migration, and the landmarks that pass below it.
import browser
import ./bird { Wingbeat }
import ./colors { dark, gold, mint, white }
import ./flock
import ./landscape { Backdrop }
import ./orbit { Pose }
import ./runner
import ./scene { Point, ease, horizon, waterline }
import ./shapes { Pen, label }
import ./shore
import ../migration { Migration }
import ../rules/effort
import ../rules/formation { Member }
import ../rules/lakes { Landmark }
import ../rules/place { Place }
import ../rules/round { Round }

pub const units_a_kilometer = 3.4

// This is in centimeters a second.
const coasting_speed = 2000.0

// The leader holds this x while the land slides by.
pub const leader_x = 990.0

// No swan or name is ever drawn below this, even as the low wing lands.
pub const lowest_y = waterline + 135.0

// Nor is any above this, at this moment of the flight.
pub fn highest_y(round: Round, flight: Migration) -> F64 {
  leader = runner.leader_position(round, 0.0)
  var y = settling(round, flight).at.y
  for member in round.formation.members { y = min(y, in_flight(leader, member.place, flight).at.y) }
  y - bird.wing_height
}

// A landmark is level with the leader just as the flock has flown that far.
fn landmark_x(landmark: Landmark, flight: Migration) -> F64 {
  leader_x + (F64(landmark.kilometers) - flight.flown()) * units_a_kilometer
}

pub fn draw_landmarks(pen: Pen, backdrop: Backdrop, flight: Migration) {
  for landmark in backdrop.lake.landmarks() {
    at = Point { x: landmark_x(landmark, flight), y: horizon + 40.0 }
    draw_island(pen, backdrop, at)
    is_reached = flight.whole_kilometers_flown() >= landmark.kilometers
    if is_reached {
      shapes.glow(pen, at + Point { x: 0.0, y: -48.0 }, 70.0, 70.0, gold, 0.7)
    }

    shapes.star(pen, at + Point { x: 0.0, y: -48.0 }, 21.0)
    pen.fill_style = if is_reached { gold } else { "{dark}90" }
    pen.fill()
    pen.stroke_style = white
    pen.line_width = 1.6
    pen.stroke()
    label(
      pen,
      "{landmark.name} · {landmark.kilometers.with_commas()} km",
      at + Point { x: 0.0, y: -6.0 },
      white,
      size: 15.0,
    )
  }
}

fn draw_island(pen: Pen, backdrop: Backdrop, at: Point) {
  pen.save()
  pen.translate(at.x, at.y)
  pen.fill_style = backdrop.colors.bank
  pen.begin_path()
  pen.move_to(-140, 6)
  pen.bezier_curve_to(-90, -36, 90, -36, 140, 6)
  pen.quadratic_curve_to(0, 20, -140, 6)
  pen.fill()
  pen.translate(0, 8)
  for (x, height) in [(-88.0, 44.0), (-62.0, 66.0), (66.0, 58.0), (92.0, 36.0)] {
    shore.draw_pine(pen, x, height)
  }

  pen.restore()
}

// The swans that didn't find a place settle where they are, and slide away with their lake.
pub fn draw_left_behind(pen: Pen, backdrop: Backdrop, round: Round, flight: Migration) {
  swan = round.line.first() else return
  pen.save()
  pen.translate(-backdrop.scroll, 0)
  runner.draw_line(pen, round, backdrop.seconds)
  now = settling(round, flight)
  if now.at.y < waterline - 4.0 {
    bird.draw_flying(pen, swan, now, Wingbeat { phase: backdrop.seconds * 5.0, depth: 0.45 })
  } else {
    bird.draw_floating(pen, swan, now, backdrop.seconds)
  }

  pen.restore()
}

// The front swan may have been in the air as the flock left.
fn settling(round: Round, flight: Migration) -> Pose {
  last = runner.pose(round, 0.0)
  last.toward(
    Pose { ..last, at: Point { x: last.at.x, y: waterline }, pitch: 0.0 },
    ease(flight.seconds),
  )
}

pub fn draw_flock(pen: Pen, backdrop: Backdrop, round: Round, flight: Migration) {
  if flight.descended() > 0.97 {
    for member in round.formation.members.sorted_by(member => -member.place.spot().height) {
      bird.draw_floating(pen, member.swan, landed(member.place), backdrop.seconds)
    }

    return
  }

  leader = runner.leader_position(round, 0.0)
  flock.draw(pen, round.formation, backdrop.seconds, place => in_flight(leader, place, flight))

  // The names are gone before the lowest comes down to the landmarks' names.
  pen.global_alpha = ease(flight.seconds - 2.0) * (1.0 - ease(flight.descended() * 8.0))
  for member in round.formation.members {
    draw_name(pen, round, member, in_flight(leader, member.place, flight))
  }

  pen.global_alpha = 1.0
}

// Each name is on the outside of the V.
fn draw_name(pen: Pen, round: Round, member: Member, pose: Pose) {
  spec saved = effort.saving(round.formation, member.place)
  claim before label(_, written) {
    written == if saved == 0 { member.swan.name } else { "{member.swan.name} {saved}%" }
  }

  claim label.calls.size == 1

  saving = effort.saving(round.formation, member.place)
  offset = if member.place == :lead {
    Point { x: 100.0, y: -4.0 }
  } else {
    Point { x: 42.0, y: -50.0 * F64(member.place.side) }
  }

  words = if saving > 0 { "{member.swan.name} {saving}%" } else { member.swan.name }
  label(pen, words, pose.at + offset, if saving > 0 { mint } else { white }, size: 16.0)
}

// `leader` is where the leader was on the circuit when it set off. Each bird coasts on from there,
// and wheels around into the formation.
fn in_flight(leader: F64, place: Place, flight: Migration) -> Pose {
  coasted = orbit.of_place(leader + coasting_speed * flight.seconds, place)
  leaving = Pose { ..coasted, heading: orbit.of_place(leader, place).heading }
  leaving.toward(cruising(place), flight.gathered()).toward(landed(place), flight.descended())
}

pub fn cruising(place: Place) -> Pose {
  spot = place.spot()
  Pose { at: Point { x: leader_x - scene.units(spot.behind), y: scene.y_of(spot.height) } }
}

// The birds come down still in their V, which lies flat on the water.
fn landed(place: Place) -> Pose {
  x = leader_x - scene.units(place.spot().behind)
  Pose { at: Point { x, y: waterline + 45.0 - F64(place.side) * (20.0 + 9.0 * F64(place.rank)) } }
}
