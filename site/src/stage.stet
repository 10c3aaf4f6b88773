// The canvas, and the loop that paints it.
import browser
import page
import ./commentary
import ./draw/colors
import ./draw/landscape { Backdrop }
import ./draw/scene { Camera, Margins }
import ./draw/shapes { Pen }
import ./draw/journey
import ./draw/picture
import ./draw/runner
import ./game
import ./press

// More pixels than this cost time, and can hardly be seen.
const greatest_pixel_ratio = 2.0

// After a stall of more milliseconds than this, the game carries on from where it was.
const longest_frame = 100.0

pub view Stage() {
  // The whole picture works as the run button.
  <canvas
    role="img"
    aria-label={
      if game.phase == :choosing { "Swans flying in a V" } else { commentary.describe(game.round) }
    }
    on.mount={
      press.listen(element)
      await animate(element)
    }
  ></canvas>
}

fn animate(canvas: HTMLCanvasElement) {
  pen = canvas.get_context("2d") else return
  var focus = subject(), margins = Margins {}
  var last_frame = await Window.next_frame()
  loop {
    now = await Window.next_frame()
    elapsed = min(now - last_frame, longest_frame) / 1000.0
    last_frame = now
    game.advance(elapsed)

    // The round may just have ended, so the words have to catch up before they're measured.
    await next_draw()

    // The camera trails its subject a little, so that it never jumps.
    catch_up = min(1.0, 4.0 * elapsed)
    focus = scene.blend(focus, subject(), catch_up)
    margins = round_margins() else (margins * (1.0 - catch_up))
    paint(pen, fit(canvas, pen, focus, margins))
  }
}

// The room that the top bar and the dashboard take during a round. It's measured, since it depends
// on the window and the font.
fn round_margins() -> Margins? {
  (goals, dashboard) = (try page.rect(".goals"), try page.rect(".dashboard"))
  Margins { top: goals.y + goals.height, bottom: dashboard.height }
}

// The same during the flight. Its count is in the top bar, or else at the foot of the window.
fn flight_margins() -> Margins? {
  (bar, count) = (try page.rect(".top-bar"), try page.rect(".odometer"))
  bottom = if count.overlaps(bar) { 0.0 } else { F64(Window.size().1) - count.y }
  Margins { top: bar.height, bottom }
}

// The x that a narrow window should keep in view.
fn subject() -> F64 {
  match game.phase {
    :playing => runner.pose(game.round, game.part_tick).at.x - 40.0
    :choosing | :migrating(_) => journey.leader_x - 160.0
  }
}

fn paint(pen: Pen, camera: Camera) {
  backdrop = Backdrop {
    lake: game.lake,
    colors: colors.of(game.lake),
    camera,
    seconds: game.seconds,
  }

  match game.phase {
    :choosing => picture.draw_title(pen, backdrop)
    :playing => picture.draw_round(pen, backdrop, game.round, game.part_tick, game.last_arrival)
    :migrating(flight) => picture.draw_migration(pen, backdrop, game.round, flight)
  }
}

// Sizes the canvas to the window, and sets the pen to draw in the picture's coordinates.
fn fit(canvas: HTMLCanvasElement, pen: Pen, focus: F64, margins: Margins) -> Camera {
  (window_width, window_height) = Window.size()
  ratio = min(window.device_pixel_ratio, greatest_pixel_ratio)
  width = (F64(window_width) * ratio).to_int_clamped(1, 16_000)
  height = (F64(window_height) * ratio).to_int_clamped(1, 16_000)
  if canvas.width != width or canvas.height != height {
    canvas.width = width
    canvas.height = height
  }

  var camera = Camera(F64(width) / ratio, F64(height) / ratio, focus, margins: margins)
  if game.flight is some(flight) and flight_margins() is some(taken) {
    camera = camera.framing(journey.highest_y(game.round, flight), journey.lowest_y, taken)
  }

  scale = camera.scale * ratio
  pen.set_transform(scale, 0, 0, scale, -camera.left * scale, -camera.top * scale)
  pen.line_cap = :round
  pen.line_join = :round
  camera
}
