// What's in the air over each lake. All of it goes behind the birds, and none of it changes the
// rules.
import browser
import ./landscape { Backdrop, in_view }
import ./scene { Point, horizon, noise }
import ./shapes { Pen, disc, fade, glow }

// This goes behind the hills.
pub fn draw_far(pen: Pen, backdrop: Backdrop) {
  pen.save()
  if backdrop.lake == :dawn { draw_stars(pen, backdrop, 0.6, 230.0) }
  if backdrop.lake == :aurora {
    draw_stars(pen, backdrop, 1.0, 600.0)
    draw_aurora(pen, backdrop, "#4dffb8", 330.0, 0.0)
    draw_aurora(pen, backdrop, "#8f7dff", 220.0, 2.4)
  }

  pen.restore()
}

pub fn draw_near(pen: Pen, backdrop: Backdrop) {
  pen.save()
  match backdrop.lake {
    :dawn => draw_mist(pen, backdrop, 0.16, 40.0)
    :willow => draw_flakes(pen, backdrop, "#ffffffa0", Point { x: 26.0, y: 9.0 })
    :tarn => draw_flakes(pen, backdrop, "#f0a040d0", Point { x: 34.0, y: 42.0 })
    :gale => draw_rain(pen, backdrop)
    :mist => draw_mist(pen, backdrop, 0.42, 250.0)
    :aurora => draw_flakes(pen, backdrop, "#dcecff90", Point { x: 10.0, y: 30.0 })
  }

  pen.restore()
}

// The stars fade out on the way down to `lowest`.
fn draw_stars(pen: Pen, backdrop: Backdrop, brightness: F64, lowest: F64) {
  pen.fill_style = "#ffffff"
  for (n, x) in in_view(backdrop.camera, 0.0, 14.0) {
    depth = noise(n, 11)
    twinkle = 0.75 + 0.25 * (backdrop.seconds * 2.0 + F64(n)).sin()
    pen.global_alpha = brightness * twinkle * (1.0 - depth)
    disc(pen, x, scene.blend(backdrop.camera.top, lowest, depth), 0.6 + noise(n, 12))
  }
}

// A curtain of narrow strips, whose hem waves around the height `hem`.
fn draw_aurora(pen: Pen, backdrop: Backdrop, color: Str, hem: F64, phase: F64) {
  pen.fill_style =
    fade(pen, -240.0, 40.0, ["{color}00", "{color}18", "{color}48", "{color}a0", "{color}00"])
  time = backdrop.seconds * 0.25 + phase
  for (n, x) in in_view(backdrop.camera, backdrop.scroll * 0.03, 8.0) {
    along = F64(n) * 0.02
    drop = hem + 60.0 * (along * 1.3 + time).sin() + 22.0 * (along * 4.1 - time * 1.7).sin()
    pen.global_alpha = (0.3 + 0.22 * (along * 2.3 - time).sin()) * (0.8 + 0.2 * noise(n, 13))
    pen.translate(0, drop)
    pen.fill_rect(x, -240, 16, 280)
    pen.translate(0, -drop)
  }
}

// Banks of mist that lie on the water, and up to `height` above it.
fn draw_mist(pen: Pen, backdrop: Backdrop, strength: F64, height: F64) {
  for (n, x) in in_view(backdrop.camera, backdrop.scroll * 0.6 + backdrop.seconds * 12.0, 190.0) {
    center = Point { x, y: horizon + 25.0 - height * noise(n, 14) * noise(n, 15) }
    glow(pen, center, 370.0, 22.0 + height * 0.25, "#f2f0e6", strength)
  }
}

// Seeds, leaves or snow, which drift by `wind` each second.
fn draw_flakes(pen: Pen, backdrop: Backdrop, color: Str, wind: Point) {
  pen.fill_style = color
  for (n, x) in in_view(backdrop.camera, backdrop.scroll + backdrop.seconds * wind.x, 42.0) {
    flutter = (backdrop.seconds * 1.6 + F64(n)).sin()
    shapes.oval(
      pen,
      x + 12.0 * flutter,
      falling(backdrop, n, wind.y),
      1.6 + 1.8 * noise(n, 17),
      1.5 + 0.6 * flutter,
    )
    pen.fill()
  }
}

fn draw_rain(pen: Pen, backdrop: Backdrop) {
  pen.stroke_style = "#dbe6f548"
  pen.line_width = 1.2
  pen.begin_path()
  for (n, x) in in_view(backdrop.camera, backdrop.scroll + backdrop.seconds * 520.0, 16.0) {
    y = falling(backdrop, n, 700.0)
    pen.move_to(x, y)
    pen.line_to(x - 19.0, y + 26.0)
  }

  pen.stroke()
}

// The y of something that falls at about this speed, and starts again from the top of the window.
fn falling(backdrop: Backdrop, n: Int, speed: F64) -> F64 {
  fallen = 5000.0 * noise(n, 18) + backdrop.seconds * speed * (0.8 + 0.4 * noise(n, 19))
  backdrop.camera.top + fallen.floor_mod(backdrop.camera.height)
}
