// The birds in the formation, and the air that shelters them.
import browser
import ./bird { Wingbeat }
import ./colors
import ./orbit { Pose }
import ./scene { Point }
import ./shapes { Pen }
import ../rules/effort
import ../rules/formation { Formation }
import ../rules/place { Place }

// `pose_of` says where each place is, since the flock may be circling or migrating.
pub fn draw(pen: Pen, formation: Formation, seconds: F64, pose_of: fn(Place) -> Pose) {
  for member in formation.members {
    if member.place.ahead() is some(ahead) and effort.saving(formation, member.place) > 0 {
      draw_updraft(pen, pose_of(ahead), pose_of(member.place), seconds)
    }
  }

  // The far birds are drawn first, so that the near ones cover them.
  for member in formation.members.sorted_by(member => -member.place.spot().height) {
    bird.draw_flying(
      pen,
      member.swan,
      pose_of(member.place),
      wingbeat(formation, member.place, seconds),
    )
  }
}

// The beat passes down each wing as a wave, and a sheltered bird's is shallower.
pub fn wingbeat(formation: Formation, place: Place, seconds: F64) -> Wingbeat {
  Wingbeat {
    phase: seconds * 9.0 - 0.9 * F64(place.rank) + 0.3 * F64(place.side),
    depth: 1.0 - F64(effort.saving(formation, place)) / 130.0,
  }
}

// Streaks of rising air, which run from one bird back to the next.
fn draw_updraft(pen: Pen, from: Pose, to: Pose, seconds: F64) {
  pen.save()
  pen.stroke_style = colors.mint
  pen.global_alpha = 0.6
  pen.line_width = 2.0 * to.scale
  pen.set_line_dash([22, 16])
  for side in [-1.0, 1.0] {
    bend = (from.at + to.at) / 2.0 + Point { x: 0.0, y: side * 24.0 * to.scale }
    pen.line_dash_offset = -seconds * 90.0 + side * 9.0
    pen.begin_path()
    pen.move_to(from.at.x, from.at.y)
    pen.quadratic_curve_to(bend.x, bend.y, to.at.x, to.at.y)
    pen.stroke()
  }

  pen.restore()
}
