// The two banks, between which the swans have to make their run.
import browser
import ./landscape { Backdrop }
import ./scene { noise, waterline }
import ./shapes { Pen }

// A swan is drawn around the point that the rules give, so its beak needs this much more room.
const room_to_stop = 62.0

pub fn draw(pen: Pen, backdrop: Backdrop) {
  draw_bank(pen, backdrop, scene.x_of(backdrop.lake.length) + room_to_stop, 1.0)
  draw_bank(pen, backdrop, 20.0, -1.0)
}

// A tongue of land whose tip is at `tip_x`, and which widens to the right if `direction` is 1.
fn draw_bank(pen: Pen, backdrop: Backdrop, tip_x: F64, direction: F64) {
  pen.save()
  pen.translate(tip_x - backdrop.scroll, waterline)
  pen.scale(direction, 1)
  pen.fill_style = backdrop.colors.bank
  pen.begin_path()
  pen.move_to(0, 6)
  pen.bezier_curve_to(10, -22, 150, -26, 260, -48)
  pen.bezier_curve_to(420, -76, 900, -60, 1100, 10)
  pen.bezier_curve_to(900, 90, 420, 84, 250, 56)
  pen.bezier_curve_to(130, 38, 0, 34, 0, 6)
  pen.fill()
  for n in 0..9 {
    draw_pine(pen, 190.0 + 74.0 * F64(n) + 40.0 * noise(n, 4), 95.0 + 80.0 * noise(n, 5))
  }

  for n in 0..34 { draw_reed(pen, backdrop, n) }
  pen.restore()
}

pub fn draw_pine(pen: Pen, x: F64, height: F64) {
  pen.begin_path()
  for tier in 0..6 {
    top = -15.0 - height * (1.0 - F64(tier) * 0.13)
    spread = height * (0.07 + 0.035 * F64(tier))
    pen.move_to(x, top)
    pen.line_to(x + spread, top + height * (0.2 + 0.03 * F64(tier)))
    pen.line_to(x - spread, top + height * (0.2 + 0.03 * F64(tier)))
  }

  pen.fill()
}

fn draw_reed(pen: Pen, backdrop: Backdrop, n: Int) {
  x = 6.0 + 150.0 * noise(n, 6)
  height = 38.0 + 42.0 * noise(n, 7)
  wind = if backdrop.lake == :gale { 4.0 } else { 1.2 }
  lean = 14.0 * (noise(n, 8) - 0.5) + 3.5 * (backdrop.seconds * wind + F64(n)).sin()
  pen.stroke_style = backdrop.colors.bank
  pen.line_width = 1.8
  pen.begin_path()
  pen.move_to(x, 6)
  pen.quadratic_curve_to(x, -height * 0.6, x + lean, -height)
  pen.stroke()
  if n % 3 == 0 {
    shapes.oval(pen, x + lean, -height, 2.6, 8.0)
    pen.fill()
  }
}
