// The sky, the hills and the open water, which go on without end as the flock migrates.
import browser
import ./colors { Colors }
import ./scene { Camera, Point, horizon, noise }
import ./shapes { Pen, disc, fade, glow }
import ./weather
import ../rules/lakes { Lake }

// What every drawing needs to know about the frame that it's part of. `seconds` moves the water and
// the weather, and `scroll` is how far the land has slid by since the flock set off.
pub data Backdrop { lake: Lake, colors: Colors, camera: Camera, seconds: F64, scroll: F64 = 0.0 }

pub fn draw(pen: Pen, backdrop: Backdrop) {
  draw_sky(pen, backdrop)
  weather.draw_far(pen, backdrop)
  draw_clouds(pen, backdrop)
  draw_land(pen, backdrop)
  draw_water(pen, backdrop)
  weather.draw_near(pen, backdrop)
}

// The things that stand every `gap` units along a layer which has slid by `offset`, and that might
// be in view. Each has a number that stays with it, and an x.
pub fn in_view(camera: Camera, offset: F64, gap: F64) -> List<(Int, F64)> {
  first = ((camera.left + offset) / gap).floor().to_int_clamped(-1_000_000_000, 1_000_000_000) - 2
  count = (camera.width / gap).to_int_clamped(0, 1000) + 5
  List.filled_by(count, i => (first + i, F64(first + i) * gap - offset))
}

fn draw_sky(pen: Pen, backdrop: Backdrop) {
  Backdrop { camera, colors, .. } = backdrop

  // The bright colors stay close to the horizon, below the low wing.
  sky = pen.create_linear_gradient(0, 0, 0, horizon)
  for i, height in [0.0, 0.42, 0.7, 0.88, 1.0] { sky.add_color_stop(height, colors.sky[i]) }
  pen.fill_style = sky
  pen.fill_rect(camera.left, camera.top, camera.width, horizon + 1.0 - camera.top)
  glow(pen, colors.sun, 330.0, 260.0, colors.light, 0.4)
  pen.fill_style = colors.light
  disc(pen, colors.sun.x, colors.sun.y, 30.0)
}

fn draw_clouds(pen: Pen, backdrop: Backdrop) {
  wind = if backdrop.lake == :gale { 70.0 } else { 5.0 }
  for (n, x) in in_view(backdrop.camera, backdrop.scroll * 0.2 + backdrop.seconds * wind, 260.0) {
    center = Point { x: x + 120.0 * noise(n, 1), y: 60.0 + 440.0 * noise(n, 2) }
    length = 150.0 + 150.0 * noise(n, 3)
    glow(pen, center, length, length * 0.11, backdrop.colors.cloud, 0.4)
    glow(
      pen,
      center + Point { x: 70.0, y: -14.0 },
      length * 0.5,
      length * 0.09,
      backdrop.colors.cloud,
      0.3,
    )
  }
}

fn draw_land(pen: Pen, backdrop: Backdrop) {
  draw_hills(pen, backdrop, backdrop.colors.far_hills, tallest: 150.0, drift: 0.06)
  draw_hills(pen, backdrop, backdrop.colors.near_hills, tallest: 85.0, drift: 0.15)
  draw_forest(pen, backdrop)
}

// `drift` is how fast a layer slides by, compared with the foreground.
fn draw_hills(pen: Pen, backdrop: Backdrop, color: Str, tallest: F64 = 100.0, drift: F64 = 0.0) {
  pen.begin_path()
  pen.move_to(backdrop.camera.left - 50.0, horizon)
  for (n, x) in in_view(backdrop.camera, backdrop.scroll * drift, 20.0) {
    along = F64(n) + tallest + 37.0 * F64(Int(backdrop.lake))
    peaks = 1.0 - (along * 0.083).sin().abs() * 0.55 - (along * 0.19).sin().abs() * 0.2
    swell = 0.8 + 0.25 * (along * 0.047).sin()
    pen.line_to(x, horizon - tallest * backdrop.colors.relief * (peaks * swell + 0.04 * noise(n)))
  }

  pen.line_to(backdrop.camera.right() + 50.0, horizon)
  pen.fill_style = color
  pen.fill()
}

fn draw_forest(pen: Pen, backdrop: Backdrop) {
  pen.begin_path()
  pen.move_to(backdrop.camera.left - 50.0, horizon)
  for (n, x) in in_view(backdrop.camera, backdrop.scroll * 0.35, 10.0) {
    stand = 0.6 + 0.4 * (F64(n) * 0.11).sin()
    pen.line_to(x - 5.0, horizon - 4.0 - 7.0 * stand)
    pen.line_to(x, horizon - 7.0 - (12.0 + 24.0 * noise(n)) * stand)
  }

  pen.line_to(backdrop.camera.right() + 50.0, horizon)
  pen.fill_style = backdrop.colors.forest
  pen.fill()
}

fn draw_water(pen: Pen, backdrop: Backdrop) {
  Backdrop { camera, colors, .. } = backdrop
  pen.fill_style = fade(pen, horizon, scene.height, colors.water)
  pen.fill_rect(camera.left, horizon, camera.width, camera.bottom() - horizon)

  // The land is drawn again, upside down and fainter.
  pen.save()
  pen.translate(0, horizon * 1.6)
  pen.scale(1, -0.6)
  pen.global_alpha = 0.3
  draw_land(pen, backdrop)
  pen.restore()

  glow(pen, Point { x: colors.sun.x, y: horizon + 70.0 }, 90.0, 90.0, colors.light, 0.3)
  for row in 0..14 { draw_glints(pen, backdrop, row) }
  pen.global_alpha = 1.0
}

// Nearer rows are further apart, and slide by faster.
fn draw_glints(pen: Pen, backdrop: Backdrop, row: Int) {
  nearness = F64(row + 1) / 14.0
  y = horizon + 8.0 + 300.0 * nearness * nearness
  pen.fill_style = backdrop.colors.light
  offset = backdrop.scroll * (0.4 + nearness) + backdrop.seconds * 6.0 * nearness
  for (n, x) in in_view(backdrop.camera, offset, 110.0 + 110.0 * nearness) {
    sunward = max(0.0, 1.0 - (x - backdrop.colors.sun.x).abs() / 220.0)
    twinkle = 0.5 + 0.5 * (backdrop.seconds * 1.1 + 9.0 * noise(n, row)).sin()
    pen.global_alpha = twinkle * (0.14 + 0.45 * sunward)
    length = (18.0 + 60.0 * nearness) * (0.5 + noise(row, n))
    pen.fill_rect(
      x + 90.0 * noise(n, row),
      y + 12.0 * nearness * noise(n + 7, row),
      length,
      1.0 + nearness,
    )
  }
}
