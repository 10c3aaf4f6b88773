// The canvas, and the loop that paints it.
import browser
import ./commentary
import ./draw/colors
import ./draw/landscape { Backdrop }
import ./draw/scene { Camera }
import ./draw/shapes { Pen }
import ./draw/picture
import ./game
import ./press
import ./viewpoint { Viewpoint }

// More pixels than this cost time, and can hardly be seen.
const greatest_pixel_ratio = 2.0

// After a stall of more milliseconds than this, the game carries on from where it was.
const longest_frame = 100.0

pub view Stage() {
  // The whole picture works as the run button.
  <canvas
    role="img"
    aria-label={
      if game.phase == :choosing { "Swans flying in a V" } else { commentary.describe(game.round) }
    }
    on.mount={
      press.listen(element)
      await animate(element)
    }
  ></canvas>
}

fn animate(canvas: HTMLCanvasElement) {
  pen = canvas.get_context("2d") else return
  var viewpoint = Viewpoint()
  var last_frame = await Window.next_frame()
  loop {
    now = await Window.next_frame()
    elapsed = min(now - last_frame, longest_frame) / 1000.0
    last_frame = now
    game.advance(elapsed)

    // The round may just have ended, so the words have to catch up before they're measured.
    await next_draw()
    viewpoint.follow(elapsed)

    ratio = min(window.device_pixel_ratio, greatest_pixel_ratio)
    (width, height) = fit_to_window(canvas, ratio)
    camera = viewpoint.camera(width, height)
    set_pen(pen, camera, ratio)
    paint(pen, camera)
  }
}

// Sizes the canvas, with `ratio` of its pixels to each of the page's. Returns its size in the
// page's pixels.
fn fit_to_window(canvas: HTMLCanvasElement, ratio: F64) -> (F64, F64) {
  (window_width, window_height) = Window.size()
  width = (F64(window_width) * ratio).to_int_clamped(1, 16_000)
  height = (F64(window_height) * ratio).to_int_clamped(1, 16_000)
  if canvas.width != width or canvas.height != height {
    canvas.width = width
    canvas.height = height
  }

  (F64(width) / ratio, F64(height) / ratio)
}

// Has the pen draw in the picture's coordinates, with rounded lines.
fn set_pen(pen: Pen, camera: Camera, ratio: F64) {
  scale = camera.scale * ratio
  pen.set_transform(scale, 0, 0, scale, -camera.left * scale, -camera.top * scale)
  pen.line_cap = :round
  pen.line_join = :round
}

fn paint(pen: Pen, camera: Camera) {
  backdrop = Backdrop {
    lake: game.lake,
    colors: colors.of(game.lake),
    camera,
    seconds: game.seconds,
  }

  match game.phase {
    :choosing => picture.draw_title(pen, backdrop)
    :playing => picture.draw_round(pen, backdrop, game.round, game.part_tick, game.last_arrival)
    :migrating(flight) => picture.draw_migration(pen, backdrop, game.round, flight)
  }
}
