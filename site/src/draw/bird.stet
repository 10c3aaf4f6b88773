// A swan, in the air and on the water.
import browser
import math { pi, tau }
import ./colors { white }
import ./orbit { Pose }
import ./scene { Point, blend }
import ./shapes { Pen, disc, oval, trace }
import ../rules/swan { Swan }

const shade = "#c9cbe2"
const edge = "#4a4f7a70"
const beak = "#f08a3c"
const black = "#23212e"

// `phase` goes around once for each beat, and `depth` is 1 for a bird that's working its hardest.
pub data Wingbeat { phase: F64, depth: F64 = 1.0 }

// A heavy swan is visibly bigger.
pub fn size(swan: Swan) -> F64 { 0.52 + 0.045 * F64(swan.kilograms) }

fn move_to_pose(pen: Pen, swan: Swan, pose: Pose) {
  pen.translate(pose.at.x, pose.at.y)
  pen.rotate(-pose.pitch * pose.heading.cos())
  pen.scale(pose.scale * size(swan), pose.scale * size(swan))
}

// A flying swan is a small model in three dimensions, seen from a little above, so that it can
// turn.
fn project(heading: F64, forward: F64, left: F64, up: F64) -> Point {
  away = forward * heading.sin() + left * heading.cos()
  Point { x: forward * heading.cos() - left * heading.sin(), y: -up - 0.22 * away }
}

pub fn draw_flying(pen: Pen, swan: Swan, pose: Pose, beat: Wingbeat) {
  pen.save()
  move_to_pose(pen, swan, pose)
  pen.translate(0, 2.0 * beat.depth * beat.phase.sin())
  far_side = if pose.heading.cos() >= 0.0 { 1.0 } else { -1.0 }
  draw_wing(pen, pose.heading, far_side, beat, shade)
  draw_body(pen, pose.heading)
  draw_wing(pen, pose.heading, -far_side, beat, white)
  pen.restore()
}

// These are points along the swan, as (forward, up, thickness), from the tail to the head.
const spine = [
  (-31.0, 2.0, 2.0), (-24.0, 1.0, 7.0), (-18.0, 0.0, 12.0), (-11.0, -1.0, 15.5), (-2.0, -1.0, 16.5),
  (5.0, -0.5, 14.0), (11.0, 0.5, 10.0), (17.0, 1.5, 6.5), (25.0, 2.0, 4.8), (33.0, 2.8, 4.3),
  (41.0, 4.0, 4.2), (46.0, 4.2, 7.0),
]

fn draw_body(pen: Pen, heading: F64) {
  draw_limb(pen, project(heading, -18.0, 0.0, -5.0), project(heading, -30.0, 0.0, -4.0), 2.6, black)
  draw_limb(pen, project(heading, 48.0, 0.0, 4.0), project(heading, 56.0, 0.0, 2.4), 3.2, beak)

  // A close row of discs makes a smooth body from any side.
  pen.fill_style = white
  pen.begin_path()
  for i in 1..spine.size {
    (from, to) = (spine[i - 1], spine[i])
    for step in 1..=6 {
      part = F64(step) / 6.0
      center = project(heading, blend(from.0, to.0, part), 0.0, blend(from.1, to.1, part))
      pen.move_to(center.x, center.y)
      pen.arc(center.x, center.y, blend(from.2, to.2, part) / 2.0, 0, tau)
    }
  }

  pen.fill()
  eye = project(heading, 48.0, 0.0, 4.8)
  pen.fill_style = black
  disc(pen, eye.x, eye.y, 1.5)
}

fn draw_limb(pen: Pen, from: Point, to: Point, thickness: F64, color: Str) {
  pen.stroke_style = color
  pen.line_width = thickness
  trace(pen, [from, to])
  pen.stroke()
}

// These are points around a wing, as (forward, out), from the front of the shoulder to the back.
const wing_outline = [
  (9.0, 0.0), (12.0, 10.0), (15.0, 21.0), (12.0, 33.0), (4.0, 46.0), (-7.0, 57.0),
  (-6.0, 48.0), (-12.0, 49.0), (-9.0, 41.0), (-15.0, 40.0), (-11.0, 33.0), (-16.0, 30.0),
  (-13.0, 24.0), (-17.0, 19.0), (-16.0, 9.0), (-13.0, 0.0),
]

const wrist = 21.0

// No wing ever rises further than this above a flying swan's pose.
pub const wing_height = 68.0

// The outer wing lags behind the inner one, which makes the beat ripple.
fn wing_points(heading: F64, side: F64, beat: Wingbeat) -> List<Point> {
  inner = 0.42 + 0.75 * beat.depth * beat.phase.sin()
  outer = 0.3 + 0.95 * beat.depth * (beat.phase - 0.7).sin()
  wing_outline.map(((forward, out)) => {
    (arm, hand) = (min(out, wrist), max(0.0, out - wrist))
    left = side * (arm * inner.cos() + hand * outer.cos())
    project(heading, forward, left, 3.0 + arm * inner.sin() + hand * outer.sin())
  })
}

fn draw_wing(pen: Pen, heading: F64, side: F64, beat: Wingbeat, color: Str) {
  trace(pen, wing_points(heading, side, beat))
  pen.fill_style = color
  pen.fill()
  pen.stroke_style = edge
  pen.line_width = 0.9
  pen.stroke()
}

// The feet that patter over the water during a run. They go under a flying swan.
pub fn draw_legs(pen: Pen, swan: Swan, pose: Pose, phase: F64) {
  hip = pose.at + Point { x: -10.0 * size(swan), y: 4.0 }
  for step in [phase, phase + pi] {
    foot = hip + Point { x: 11.0 * step.cos() - 3.0, y: 10.0 + 3.0 * step.sin() }
    draw_limb(pen, hip, foot, 2.2, black)
    draw_limb(pen, foot, foot + Point { x: 5.0, y: 1.0 }, 2.8, black)
  }
}

// A swan at rest, whose pose is at its waterline, and its reflection.
pub fn draw_floating(pen: Pen, swan: Swan, pose: Pose, seconds: F64) {
  sway = (seconds * 1.4 + F64(swan.kilograms)).sin()
  pen.save()
  move_to_pose(pen, swan, pose)
  if pose.heading.cos() < 0.0 { pen.scale(-1, 1) }
  pen.stroke_style = "#ffffff30"
  pen.line_width = 1.2
  oval(pen, -2.0, 1.0, 34.0 + 3.0 * sway, 4.0)
  pen.stroke()
  draw_resting_body(pen, sway)
  pen.scale(1, -0.6)
  pen.global_alpha = pen.global_alpha * 0.16
  draw_resting_body(pen, sway)
  pen.restore()
}

fn draw_resting_body(pen: Pen, sway: F64) {
  pen.fill_style = white
  pen.begin_path()
  pen.move_to(19, 0)
  pen.bezier_curve_to(27, -8, 20, -16, 11, -14)
  pen.bezier_curve_to(2, -26, -14, -24, -22, -15)
  pen.line_to(-32, -18)
  pen.quadratic_curve_to(-28, -3, -19, 0)
  pen.fill()

  head = Point { x: 21.0 + sway, y: -43.0 }
  draw_limb(pen, head, head + Point { x: 9.0, y: 5.0 }, 3.0, beak)
  pen.stroke_style = white
  pen.line_width = 5.4
  pen.begin_path()
  pen.move_to(18, -8)
  pen.bezier_curve_to(24, -22, head.x - 17.0, head.y - 4.0, head.x, head.y)
  pen.stroke()
  disc(pen, head.x, head.y, 3.7)
  pen.fill_style = black
  disc(pen, head.x + 2.6, head.y + 0.6, 1.5)

  pen.stroke_style = shade
  pen.line_width = 1.4
  pen.begin_path()
  pen.move_to(10, -9)
  pen.bezier_curve_to(2, -2, -14, -4, -21, -14)
  pen.stroke()
}
