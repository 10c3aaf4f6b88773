// The swans on the lake, and the one that's trying to leave it.
import browser
import math { pi }
import ./bird { Wingbeat }
import ./orbit { Pose }
import ./scene { Point, blend, ease, noise, waterline }
import ./shapes { Pen }
import ../rules/calls
import ../rules/circuit { flock_speed }
import ../rules/round { Liftoff, Round, climb_ticks, glide_ticks, paddle_ticks }
import ../rules/swan { Swan, run_after, stride }

// A running swan's body is this far above the water.
const stride_height = 17.0

// The last part of a glide is a skid on the water.
const touchdown = 0.88

// Where the leader is, `part` of the way to the next tick.
pub fn leader_position(round: Round, part: F64) -> F64 {
  F64(circuit.leader_position(round.ticks)) + F64(flock_speed) * part
}

// Where the swan at the front of the line is.
pub fn pose(round: Round, part: F64) -> Pose {
  match round.attempt {
    :ready => place_in_line(0)
    :running(ticks) =>
      running(blend(scene.x_of(run_after(ticks)), scene.x_of(run_after(ticks + 1)), part))
    :climbing(liftoff, ticks) => climbing(round, liftoff, F64(ticks) + part, part)
    :gliding_back(liftoff, ticks) =>
      gliding(liftoff, homes(round)[0], (F64(ticks) + part) / F64(glide_ticks))
    :paddling_back(run, ticks) =>
      paddling(run, homes(round)[0], (F64(ticks) + part) / F64(paddle_ticks(run)))
  }
}

// Where each swan in the line will rest once this attempt is over. One that's joining the flock is
// given the back of the line, which the others move up from in just the same way.
fn homes(round: Round) -> List<Pose> {
  var line = round.line
  if round.attempt is :climbing(_, _) | :gliding_back(_, _) { line.push(line.remove(0)) }
  is_joining = round.attempt is :climbing(_, _) and round.destination() is not none
  if not (is_joining and round.next == round.line[0]) { calls.answer(round.next, edit line) }
  round.line.map(swan => place_in_line(line.find(swan) else panic("a call has lost a swan")))
}

// The line is staggered, so that eight swans fit behind the start.
pub fn place_in_line(index: Int) -> Pose {
  if index == 0 { return Pose { at: Point { x: scene.start_x, y: waterline } } }
  stagger = if index % 2 == 0 { 12.0 } else { -16.0 }
  Pose {
    at: Point { x: scene.start_x - 36.0 - 47.0 * F64(index), y: waterline + stagger },
    scale: 0.9,
  }
}

fn running(x: F64) -> Pose {
  Pose { at: Point { x, y: waterline - stride_height }, pitch: 0.2 }
}

fn climbing(round: Round, liftoff: Liftoff, ticks: F64, part: F64) -> Pose {
  position = F64(liftoff.run) + F64(flock_speed) * ticks
  goal = match round.destination() {
    some(place) => orbit.of_place(leader_position(round, part), place)
    none => orbit.pose(position, liftoff.aim.height)
  }

  progress = ticks / F64(climb_ticks)
  between = running(scene.start_x + position / 10.0).toward(goal, ease(progress))
  Pose { ..between, pitch: between.pitch + 0.5 * (progress * pi).sin() }
}

// The swan wheels around, and comes down at its place in the line.
fn gliding(liftoff: Liftoff, home: Pose, progress: F64) -> Pose {
  top = orbit.pose(F64(liftoff.run + flock_speed * climb_ticks), liftoff.aim.height)
  onward = top.at + Point { x: 230.0 * top.heading.cos(), y: 40.0 }
  approach = home.at + Point { x: 260.0, y: 0.0 }
  Pose {
    at: along_curve([top.at, onward, approach, home.at], progress),
    scale: blend(top.scale, home.scale, progress),
    heading: blend(top.heading, pi, ease(progress * 3.0)),
  }
}

// A point on the Bézier curve that has these control points.
fn along_curve(points: [Point], part: F64) -> Point {
  if points.size == 1 { return points[0] }
  along_curve(
    List.filled_by(points.size - 1, i => points[i] + (points[i + 1] - points[i]) * part),
    part,
  )
}

fn paddling(run: Int, home: Pose, progress: F64) -> Pose {
  now = Pose { at: Point { x: scene.x_of(run), y: waterline } }.toward(home, ease(progress))
  Pose { ..now, heading: if 0.06 < progress < 0.94 { pi } else { 0.0 } }
}

// The swans that are waiting their turn. They move up as the one in front leaves its place, and one
// that has been called swims past the others.
fn waiting(round: Round) -> List<(Swan, Pose)> {
  moved_up = match round.attempt {
    :climbing(_, ticks) if round.destination() is not none => ease(F64(ticks) / F64(climb_ticks))
    :gliding_back(_, ticks) => ease(F64(ticks) / F64(glide_ticks))
    :paddling_back(run, ticks) => ease(F64(ticks) / F64(paddle_ticks(run)))
    else => 0.0
  }

  goals = homes(round)
  List.filled_by(
    max(0, round.line.size - 1),
    i => (round.line[i + 1], place_in_line(i + 1).toward(goals[i + 1], moved_up)),
  )
}

pub fn draw_line(pen: Pen, round: Round, seconds: F64) {
  for (swan, spot) in waiting(round).sorted_by(((_, spot)) => spot.at.y.ordered_bits()) {
    bird.draw_floating(pen, swan, spot, seconds)
  }
}

pub fn draw_front(pen: Pen, round: Round, part: F64, seconds: F64) {
  swan = round.line.first() else return
  now = pose(round, part)
  hard = Wingbeat { phase: seconds * 19.0 }
  match round.attempt {
    :running(ticks) => {
      draw_footfalls(pen, run_after(ticks), part)
      bird.draw_legs(pen, swan, now, seconds * 30.0)
      bird.draw_flying(pen, swan, now, Wingbeat { ..hard, depth: 0.7 })
    }
    :climbing(liftoff, ticks) => {
      draw_footfalls(pen, liftoff.run, F64(ticks) + part)
      bird.draw_flying(pen, swan, now, hard)
    }
    :gliding_back(_, ticks) => draw_glide(pen, swan, now, F64(ticks) / F64(glide_ticks), seconds)
    :paddling_back(run, ticks) => {
      draw_footfalls(pen, run, F64(ticks) + part)
      bird.draw_floating(pen, swan, now, seconds)
    }
    :ready => bird.draw_floating(pen, swan, now, seconds)
  }
}

fn draw_glide(pen: Pen, swan: Swan, now: Pose, progress: F64, seconds: F64) {
  if progress < touchdown {
    bird.draw_flying(pen, swan, now, Wingbeat { phase: seconds * 5.0, depth: 0.45 })
  } else {
    draw_splash(pen, now.at, (progress - touchdown) / (1.0 - touchdown), 0)
    bird.draw_floating(pen, swan, now, seconds)
  }
}

// Each step of a run leaves a splash, which fades over a second. The last was `ticks_ago`.
fn draw_footfalls(pen: Pen, run: Int, ticks_ago: F64) {
  for step in 0..=run by stride {
    age = (F64(run - step) / 25.0 + ticks_ago) / 100.0
    if age < 1.0 {
      draw_splash(pen, Point { x: scene.x_of(step) - 12.0, y: waterline }, age, step)
    }
  }
}

// `age` goes from 0 to 1.
fn draw_splash(pen: Pen, at: Point, age: F64, seed: Int) {
  pen.save()
  pen.global_alpha = 0.75 * (1.0 - age)
  pen.stroke_style = "#ffffff"
  pen.fill_style = "#ffffff"
  pen.line_width = 1.4
  shapes.oval(pen, at.x, at.y, 5.0 + 26.0 * age, 1.2 + 5.0 * age)
  pen.stroke()
  for drop in 0..6 {
    rise = (90.0 + 110.0 * noise(seed, drop)) * age - 330.0 * age * age
    if rise > 0.0 {
      shapes.disc(pen, at.x + (20.0 - 110.0 * noise(drop, seed)) * age, at.y - rise, 1.9)
    }
  }

  pen.restore()
}
