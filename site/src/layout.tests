// Where the words, figures and buttons lie, in windows of every shape.
import test_tabs { BoundingBox, BrowserTab, css, wait }
import ./draw/scene { Camera, Point, start_x, waterline }
import ./player { remark, send_swans, start_lake }

with test_tabs

const small_windows = [(750, 600), (568, 320), (360, 560), (320, 568)]

// A window, and how the picture should be lying in it.
data Frame { tab: BrowserTab, width: F64, height: F64, camera: Camera }

// Resizes the window, and lets it paint once. `swan_x` is where the front swan is.
fn frame_at(tab: BrowserTab, size: (Int, Int), swan_x: F64 = start_x) -> Frame {
  tab.resize(size.0, size.1)
  wait(100ms)
  (width, height) = (F64(size.0), F64(size.1))
  Frame { tab, width, height, camera: Camera(width, height, swan_x - 40.0) }
}

fn Frame.pixel(self, x: F64, y: F64) -> Point {
  Point { x: x - @camera.left, y: y - @camera.top } * @camera.scale
}

// Whether something as bright as a swan, the buoy or its distance is painted close to this point of
// the picture. That shows that the camera here is the one that the page used.
fn Frame.is_bright_near(self, x: F64, y: F64) -> Bool {
  at = @pixel(x, y)
  [0.0, 1.0, -1.0, 2.0, -2.0].any(across => {
    @tab.color_at(css("canvas"), at.x + across, at.y).r > 150
  })
}

// These boxes are inside the window, and clear of each other.
fn Frame.expect_apart(self, boxes: [BoundingBox]) {
  window = BoundingBox { x: 0.0, y: 0.0, width: @width, height: @height }
  for i, box in boxes {
    expect (window, boxes[..i].filter(other => other.overlaps(box))) == (window, [])
    expect box.x >= 0.0 and box.x + box.width <= window.width
    expect box.y >= 0.0 and box.y + box.height <= window.height
  }
}

// The strip of the window between two heights of the picture.
fn Frame.strip(self, from_y: F64, to_y: F64) -> BoundingBox {
  BoundingBox {
    x: 0.0,
    y: @pixel(0.0, from_y).y,
    width: @width,
    height: (to_y - from_y) * @camera.scale,
  }
}

const round_words = "h1, .goals li, button, .figures div, [role=status]"

// The lane's strip runs from a running swan's wingtips to the foot of the buoy's distance.
fn Frame.expect_clear_lane(self) {
  lane = @strip(waterline - 85.0, waterline + 42.0)
  @expect_apart(@tab.bounding_boxes(css(round_words)) + [lane])
  expect not @tab.overflows_horizontally(css(round_words))
}

test "nothing lies over Pip, the lane, the buoy or its distance as he runs past it" {
  set_time_limit(2m)
  tab = start_lake(:dawn)
  size = small_windows[each(0..4)]
  tab.resize(size.0, size.1)
  wait(1s)
  tab.key_down("space")
  wait(1600ms)

  // After 153 ticks Pip has run 32 m, and the camera trails him by 34 units.
  frame = frame_at(tab, size, swan_x: 740.0 - 34.0)
  expect remark(tab) == "Keep holding, and let go when the ring is on a gap."
  frame.expect_clear_lane()
  expect frame.is_bright_near(738.0, waterline - 16.0)
  expect frame.is_bright_near(700.0, waterline + 12.0)
  expect [688.0, 696.0, 710.0].any(x => frame.is_bright_near(x, waterline + 32.0))
}

test "all the advice for Bruno can be read, and none of it lies over the lane or a swan" {
  set_time_limit(3m)
  tab = start_lake(:tarn)
  tab.resize(568, 320)
  send_swans(tab, :tarn, [:low_1, :low_2, :high_1])
  wait(5s)
  expect remark(tab)
    == "Bruno returns to the lake. That gap is too high for so heavy a bird on this lake."
  for size in small_windows {
    frame = frame_at(tab, size)
    expect frame.is_bright_near(start_x, waterline - 8.0)
    frame.expect_clear_lane()
  }
}
