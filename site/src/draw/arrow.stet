// The arrow that points to the flock, while a tall window is showing another part of the lake.
import browser
import ./colors { mark_edge, white }
import ./orbit
import ./scene { Camera, Point }
import ./shapes { Pen }
import ../rules/formation { Formation }

const length = 34.0
const half_width = 20.0

// `direction` is 1 for an arrow that points right, and -1 for one that points left.
data Arrow { tip: Point, direction: F64 }

// It's level with the nearest bird, but keeps below the top bar. There's none while a bird is in
// sight.
fn locate(camera: Camera, formation: Formation, leader: F64) -> Arrow? {
  middle = camera.left + camera.width / 2.0
  birds = formation.members.map(member => orbit.of_place(leader, member.place).at)
  nearest = try birds.min_by(at => (at.x - middle).abs().ordered_bits())
  if camera.left <= nearest.x <= camera.right() { return none }
  direction = if nearest.x > middle { 1.0 } else { -1.0 }
  tip = Point {
    x: middle + direction * (camera.width / 2.0 - 10.0),
    y: max(nearest.y, scene.guides_top + half_width + 5.0),
  }

  Arrow { tip, direction }
}

pub fn draw(pen: Pen, camera: Camera, formation: Formation, leader: F64) {
  Arrow { tip, direction } = locate(camera, formation, leader) else return
  corners = [(0.0, 0.0), (length, half_width), (0.7 * length, 0.0), (length, -half_width)]
  shapes.trace(pen, corners.map(((back, down)) => tip + Point { x: -direction * back, y: down }))
  pen.close_path()
  pen.stroke_style = mark_edge
  pen.line_width = 5
  pen.stroke()
  pen.fill_style = white
  pen.fill()
}
