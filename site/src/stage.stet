// The canvas, and the loop that paints it.
import browser
import ./draw/colors
import ./draw/landscape { Backdrop }
import ./draw/scene { Camera }
import ./draw/shapes { Pen }
import ./draw/shore
import ./rules/lakes { Lake }

// More pixels than this cost time, and can hardly be seen.
const greatest_pixel_ratio = 2.0

pub view Stage() {
  <canvas role="img" aria-label="A lake" on.mount={await animate(element)}></canvas>
}

fn animate(canvas: HTMLCanvasElement) {
  pen = canvas.get_context("2d") else return
  loop {
    now = await Window.next_frame()
    camera = fit(canvas, pen, scene.start_x)
    backdrop = Backdrop { lake: :dawn, colors: colors.of(:dawn), camera, seconds: now / 1000.0 }
    landscape.draw(pen, backdrop)
    shore.draw(pen, backdrop)
  }
}

// Sizes the canvas to the window, and sets the pen to draw in the picture's coordinates.
fn fit(canvas: HTMLCanvasElement, pen: Pen, focus: F64) -> Camera {
  (window_width, window_height) = Window.size()
  ratio = min(window.device_pixel_ratio, greatest_pixel_ratio)
  width = (F64(window_width) * ratio).to_int_clamped(1, 16_000)
  height = (F64(window_height) * ratio).to_int_clamped(1, 16_000)
  if canvas.width != width or canvas.height != height {
    canvas.width = width
    canvas.height = height
  }

  camera = Camera(F64(width), F64(height), focus)
  scale = camera.scale
  pen.set_transform(scale, 0, 0, scale, -camera.left * scale, -camera.top * scale)
  pen.line_cap = :round
  pen.line_join = :round
  camera
}
