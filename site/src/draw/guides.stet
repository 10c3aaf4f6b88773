// The marks that help the player to aim.
import browser
import math { tau }
import ./bird
import ./colors { coral, dark, gold, mark_edge, mint, white }
import ./landscape { Backdrop }
import ./orbit { Pose }
import ./runner
import ./scene { Camera, Point, waterline }
import ./shapes { Pen, label, oval, trace }
import ../rules/circuit { flock_speed, lap_ticks }
import ../rules/effort
import ../rules/marks
import ../rules/place { Place }
import ../rules/round { Round }
import ../rules/swan { Swan, run_after }

const gap_radius = 27.0

// A gap's figure is this many units high, but never fewer than this many pixels.
const usual_figure = 18.0
const least_figure = 9.0

// The shapes of a gap's marks. Each width is that of the dark edge.
const cross_arm = 14.0
const cross_width = 8.0

const warning_corners = [
  Point { x: 0.0, y: -18.0 },
  Point { x: 18.0, y: 13.0 },
  Point { x: -18.0, y: 13.0 },
]

const warning_width = 4.0

// A gap's figure and marks stay between these two corners, measured from where its middle was a
// tick before or after. That allows for the smallest window, where the figure is enlarged and the
// warning moves up and to the right. guides.tests checks them against the sizes above.
pub const marks_top_left = Point { x: -32.0, y: -55.0 }
pub const marks_bottom_right = Point { x: 62.0, y: 24.0 }

pub fn draw(pen: Pen, backdrop: Backdrop, round: Round, part: F64) {
  // A gap is only drawn for an open place of this round, and in that place's own pose. Where the
  // leader is, which the pose depends on, is only tested.
  claim before draw_gap(_, shown, place, pose, _) {
    identical(shown, round)
      and not round.formation.is_taken(place)
      and last orbit.of_place(_, located) returned found
      and located == place
      and identical(found, pose)
  }

  // While a swan is left, every open place is drawn.
  claim round.line.is_empty() or every place: Place {
    round.formation.is_taken(place) or draw_gap(_, _, place) called
  }

  swan = round.line.first() else return
  leader = runner.leader_position(round, part)
  pen.save()
  for place in Place.all {
    if place.ahead() is some(ahead) {
      draw_link(pen, orbit.of_place(leader, place), orbit.of_place(leader, ahead))
    }
  }

  draw_stamina(pen, round, orbit.of_place(leader, :lead))
  if round.attempt is :ready | :running(_) {
    draw_lane(pen, backdrop.camera, swan, round.lake_length)
  }

  // The start line and the ring pass behind the gaps, so that they never hide a figure or a mark.
  pen.save()
  clip_out_gaps(pen, backdrop.camera, round, leader)
  if round.attempt is :ready and not backdrop.lake.is_misty {
    draw_start_line(pen, start_line(swan, round.lake_length))
  }

  if round.liftoff() is some(liftoff) {
    draw_ring(pen, swan, runner.pose(round, part).at, liftoff.aim.height)
  }

  pen.restore()
  for place in Place.all {
    if not round.formation.is_taken(place) {
      draw_gap(pen, round, place, orbit.of_place(leader, place), backdrop.camera)
    }
  }

  pen.restore()
}

// A gap's fill lets the sky through, so drawing it last isn't enough to keep its figure clear.
fn clip_out_gaps(pen: Pen, camera: Camera, round: Round, leader: F64) {
  pen.begin_path()
  pen.rect(camera.left, camera.top, camera.width, camera.height)
  for place in Place.all.filter(place => not round.formation.is_taken(place)) {
    Pose { at, scale, .. } = orbit.of_place(leader, place)
    pen.move_to(at.x, at.y)
    pen.arc(at.x, at.y, gap_radius * scale, 0, tau)
  }

  pen.clip(:evenodd)
}

// A faint line from each place to the one ahead keeps the V readable through the turns.
fn draw_link(pen: Pen, from: Pose, to: Pose) {
  stroke(pen, [from.toward(to, 0.3).at, from.toward(to, 0.7).at], "#ffffff50", 1.5)
}

// An open place shows what a bird would save there, and lights up if the swan would take it. One
// that the swan can't get is crossed out instead.
fn draw_gap(pen: Pen, round: Round, place: Place, pose: Pose, camera: Camera) {
  require not round.line.is_empty()

  // The player chooses by the figure, so it's the rules' own, and every sheltered gap has one
  // unless it's crossed out.
  spec figure = effort.saving(round.formation, place)
  claim before label(_, words, at) {
    (words == "{figure}%" or words == "{figure}") and identical(at, pose.at)
  }

  spec is_crossed_out = marks.of(round, place) == :crossed_out
  claim label.calls.size
    == if effort.saving(round.formation, place) > 0 and not is_crossed_out { 1 } else { 0 }

  // The marks are the rules' own too.
  claim draw_cross.calls.size == if is_crossed_out { 1 } else { 0 }
  claim draw_warning.calls.size == if marks.of(round, place) == :warning { 1 } else { 0 }

  // The gap that lights up is the one that the swan would get, and no other.
  claim gap_fill.calls.size == 1
  claim before gap_fill(is_lit, _) { is_lit == (round.destination() == place) }

  mark = marks.of(round, place)
  saving = effort.saving(round.formation, place)
  is_green = saving > 0 and mark != :crossed_out
  is_destination = round.destination() == place
  size = figure_size(camera, pose)
  growth = figure_growth(camera, pose)
  oval(pen, pose.at.x, pose.at.y, gap_radius * pose.scale, gap_radius * pose.scale)
  pen.fill_style = gap_fill(is_destination, is_green)
  pen.fill()
  pen.stroke_style = if is_green { mint } else { "#ffffff98" }
  pen.line_width = if is_green { 2.5 } else { 1.6 }
  pen.set_line_dash([5.0 * pose.scale, if is_green { 0.0 } else { 7.1 * pose.scale }])
  pen.stroke()
  if mark == :crossed_out { draw_cross(pen, pose) }
  if mark == :warning { draw_warning(pen, pose, growth) }
  if is_green {
    // An enlarged figure has no room for its sign.
    words = if growth > 0.0 { "{saving}" } else { "{saving}%" }
    label(pen, words, pose.at, if is_destination { white } else { mint }, size: size)
  }
}

fn figure_size(camera: Camera, pose: Pose) -> F64 {
  max(usual_figure * pose.scale, least_figure / camera.scale)
}

// How much larger than usual that is.
fn figure_growth(camera: Camera, pose: Pose) -> F64 {
  figure_size(camera, pose) - usual_figure * pose.scale
}

// Like a figure, the cross has a dark edge so that it shows against any sky.
fn draw_cross(pen: Pen, pose: Pose) {
  for (color, width) in [(mark_edge, cross_width), (coral, 4.0)] {
    for slope in [-1.0, 1.0] {
      arm = Point { x: cross_arm, y: cross_arm * slope } * pose.scale
      stroke(pen, [pose.at - arm, pose.at + arm], color, width * pose.scale)
    }
  }
}

// A warning is on the gap's rim, where it's clear of the figure. It moves out to make way for one
// that's been enlarged by `growth`.
fn warning_center(pose: Pose, growth: F64) -> Point {
  pose.at + Point { x: 29.0, y: -24.0 } * pose.scale + Point { x: 0.5, y: -0.5 } * growth
}

// A triangle with an exclamation mark.
fn draw_warning(pen: Pen, pose: Pose, growth: F64) {
  at = warning_center(pose, growth)
  pen.save()
  pen.translate(at.x, at.y)
  pen.scale(pose.scale, pose.scale)
  [top, right, left] = warning_corners
  stroke(pen, [left, top, right, left], mark_edge, warning_width)
  pen.fill_style = coral
  pen.fill()
  stroke(pen, [Point { x: 0.0, y: -7.0 }, Point { x: 0.0, y: 1.5 }], dark, 4.0)
  pen.fill_style = dark
  shapes.disc(pen, 0.0, 8.0, 2.3)
  pen.restore()
}

table gap_fill(is_lit: Bool, is_green: Bool) -> Text {
  true  | _     => "#e8960f"
  false | true  => "{dark}78"
  false | false => "{dark}28"
}

// A bar above the leader, which empties as it tires. It's clear of the wings whichever way they
// face.
fn draw_stamina(pen: Pen, round: Round, leader: Pose) {
  strength = 1.0 - F64(round.ticks) / F64(round.laps * lap_ticks)
  left = leader.at + Point { x: -20.0, y: -bird.wing_height - 6.0 } * leader.scale
  stroke(
    pen,
    [left, left + Point { x: 40.0 * leader.scale, y: 0.0 }],
    "{dark}90",
    7.0 * leader.scale,
  )
  color = if round.laps_left() <= 2 { coral } else { white }
  stroke(
    pen,
    [left, left + Point { x: 40.0 * leader.scale * strength, y: 0.0 }],
    color,
    3.5 * leader.scale,
  )
}

// The run is dotted as far as the buoy, and solid where the swan can lift off.
fn draw_lane(pen: Pen, camera: Camera, swan: Swan, lake_length: Int) {
  y = waterline + 12.0
  buoy = Point { x: scene.x_of(swan.run_needed()), y }
  stroke(pen, [Point { x: scene.start_x + 40.0, y }, buoy], "#ffffff90", 2.5, gap: 12.0)
  stroke(pen, [buoy, Point { x: scene.x_of(lake_length), y }], "{gold}b0", 2.5)
  stroke(pen, [buoy, buoy + Point { x: 0.0, y: -34.0 }], white, 2.0)
  pen.fill_style = gold
  trace(
    pen,
    [Point { x: 0.0, y: -35.0 }, Point { x: 19.0, y: -28.0 }, Point { x: 0.0, y: -21.0 }].map(
      corner => buoy + corner
    ),
  )
  pen.fill()
  oval(pen, buoy.x, buoy.y, 8.0, 4.5)
  pen.fill()
  size = camera.distance_size()
  below = Point { x: buoy.x, y: scene.distance_top + size / 2.0 }
  label(pen, "{swan.run_needed() / 100} m", below, white, size: size)
}

// Where a gap has to be now, for a run that starts now to end right in it. There's a point for each
// length of run that flies, so a heavy bird's line stops lower.
fn start_line(swan: Swan, lake_length: Int) -> List<Point> {
  var points = List<Point>(), ticks = 0
  while run_after(ticks) <= lake_length {
    if swan.climb_after(run_after(ticks)) is some(height)
        and height <= Place.high_4.spot().height + 400 {
      points.push(orbit.pose(F64(run_after(ticks) - flock_speed * ticks), height).at)
    }

    ticks += 1
  }

  points
}

fn draw_start_line(pen: Pen, points: [Point]) {
  [bottom, .., top] = points else return
  stroke(pen, [bottom, top], "{dark}38", 11.0)
  stroke(pen, [bottom, top], gold, 3.5)
  label(pen, "start line", top + Point { x: 0.0, y: -22.0 }, gold)
}

// The ring is the swan's reach, around the top of the climb that it would make if let go now.
fn draw_ring(pen: Pen, swan: Swan, below: Point, height: Int) {
  (y, radius) = (scene.y_of(height), scene.units(swan.reach()))
  stroke(
    pen,
    [Point { x: below.x, y: below.y - 40.0 }, Point { x: below.x, y: y + radius }],
    gold,
    2.5,
    gap: 9.0,
  )
  oval(pen, below.x, y, radius, radius)
  pen.fill_style = "{gold}22"
  pen.fill()
  pen.set_line_dash([0; 0])
  pen.line_width = 3
  pen.stroke()
  pen.fill_style = gold
  shapes.disc(pen, below.x, y, 3.5)
}

// With a `gap`, the line is dotted.
fn stroke(pen: Pen, points: [Point], color: Str, width: F64, gap: F64 = 0.0) {
  pen.stroke_style = color
  pen.line_width = width
  if gap > 0.0 { pen.set_line_dash([1.0, gap]) } else { pen.set_line_dash([0; 0]) }
  trace(pen, points)
  pen.stroke()
}
