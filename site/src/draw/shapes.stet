// Small marks that all the drawings are made of.
import browser
import math { tau }
import ./colors { dark }
import ./scene { Point }

pub type Pen = CanvasRenderingContext2D

pub fn oval(pen: Pen, x: F64, y: F64, radius_x: F64, radius_y: F64) {
  pen.begin_path()
  pen.ellipse(x, y, radius_x, radius_y, 0, 0, tau)
}

pub fn disc(pen: Pen, x: F64, y: F64, radius: F64) {
  oval(pen, x, y, radius, radius)
  pen.fill()
}

// Starts a path through these points, for the caller to fill or stroke.
pub fn trace(pen: Pen, points: [Point]) {
  pen.begin_path()
  for point in points { pen.line_to(point.x, point.y) }
}

// A soft patch of light or mist. `color` is six hex digits after a "#".
pub fn glow(pen: Pen, center: Point, radius_x: F64, radius_y: F64, color: Str, strength: F64) {
  pen.save()
  pen.translate(center.x, center.y)
  pen.scale(radius_x, radius_y)
  light = pen.create_radial_gradient(0, 0, 0, 0, 0, 1)
  light.add_color_stop(0, color)
  light.add_color_stop(0.45, "{color}70")
  light.add_color_stop(1, "{color}00")
  pen.fill_style = light
  pen.global_alpha = strength
  pen.fill_rect(-1, -1, 2, 2)
  pen.restore()
}

// A fill that passes through these colors evenly, from one height to another.
pub fn fade(pen: Pen, from_y: F64, to_y: F64, colors: [Str]) -> CanvasGradient {
  gradient = pen.create_linear_gradient(0, from_y, 0, to_y)
  for i, color in colors {
    gradient.add_color_stop(F64(i) / F64(colors.size - 1), color)
  }

  gradient
}

// Words centered on a point, with a dark edge so that they can be read against any sky.
pub fn label(pen: Pen, words: Str, at: Point, color: Str, size: F64 = 18.0) {
  pen.save()
  pen.translate(at.x, at.y)
  pen.scale(size / 18.0, size / 18.0)
  pen.font = "600 18px system-ui, sans-serif"
  pen.text_align = :center
  pen.text_baseline = :middle
  pen.set_line_dash([0; 0])
  pen.stroke_style = "{dark}70"
  pen.line_width = 3.5
  pen.stroke_text(words, 0, 0)
  pen.fill_style = color
  pen.fill_text(words, 0, 0)
  pen.restore()
}

// Starts the path of a star with five points.
pub fn star(pen: Pen, center: Point, radius: F64) {
  trace(pen, List.filled_by(10, i => {
    angle = tau * F64(i) / 10.0
    center
      + Point { x: angle.sin(), y: -angle.cos() }
        * (if i % 2 == 0 { radius } else { radius * 0.48 })
  }))

  pen.close_path()
}
