// Where the circuit goes in the picture.
//
// Over the lake it's a straight line at the rules' own scale, so what the player sees there is just
// what the rules measure. The way back is a tight turn, a long arch across the far sky, and another
// tight turn.
import math { pi, tau }
import ./scene { Point }
import ../rules/circuit { lap_length }
import ../rules/place { Place, leader_height }

// `heading` is 0 for a bird that flies to the right, and π for one that flies to the left.
pub data Pose { at: Point, scale: F64 = 1.0, heading: F64 = 0.0, pitch: F64 = 0.0 }

const straight_from = scene.x_of(-2000)
const straight_to = scene.x_of(8900)
const straight_length = straight_to - straight_from
const straight_y = scene.y_of(leader_height)

const turn_radius = 85.0
const turn_angle = pi * 11.0 / 12.0
const turn_length = turn_radius * turn_angle
const arch_radius = (straight_length / 2.0 + turn_radius * turn_angle.sin()) / turn_angle.sin()
const half_way_back = turn_length + arch_radius * (pi - turn_angle)

// How much smaller a bird looks for each unit that the circuit has risen.
const shrinkage = 0.0015

// Where a place is when the leader is at this position, in centimeters.
pub fn of_place(leader_position: F64, place: Place) -> Pose {
  pose(leader_position - F64(place.spot().behind), place.spot().height)
}

// Where a bird is at this position on the circuit and this height, both in centimeters.
pub fn pose(position: F64, height: Int) -> Pose {
  lap = scene.units(lap_length)
  along = (scene.start_x + position / 10.0 - straight_from).floor_mod(lap)
  center = if along <= straight_length {
    Pose { at: Point { x: straight_from + along, y: straight_y } }
  } else {
    way_back((along - straight_length) / (lap - straight_length))
  }

  scale = 1.0 - shrinkage * (straight_y - center.at.y)
  Pose {
    ..center,
    scale,
    at: center.at - Point { x: 0.0, y: scene.units(height - leader_height) * scale },
  }
}

// The second half of the way back mirrors the first.
fn way_back(part: F64) -> Pose {
  if part <= 0.5 { return way_out(2.0 * part * half_way_back) }
  mirrored = way_out(2.0 * (1.0 - part) * half_way_back)
  Pose {
    at: Point { x: straight_from + straight_to - mirrored.at.x, y: mirrored.at.y },
    heading: tau - mirrored.heading,
  }
}

fn way_out(distance: F64) -> Pose {
  start = Pose { at: Point { x: straight_to, y: straight_y } }
  turned = curve(start, turn_radius, min(distance, turn_length))
  curve(turned, arch_radius, max(0.0, distance - turn_length))
}

// Flies this far around a circle, turning left.
fn curve(from: Pose, radius: F64, distance: F64) -> Pose {
  heading = from.heading + distance / radius
  step = Point { x: heading.sin() - from.heading.sin(), y: heading.cos() - from.heading.cos() }
  Pose { at: from.at + step * radius, heading }
}

// A pose that's part of the way from this one to another, turning whichever way is shorter.
pub fn Pose.toward(self, other: Pose, part: F64) -> Pose {
  turn = (other.heading - @heading + pi).floor_mod(tau) - pi
  Pose {
    at: @at + (other.at - @at) * part,
    scale: scene.blend(@scale, other.scale, part),
    heading: @heading + turn * part,
    pitch: scene.blend(@pitch, other.pitch, part),
  }
}
