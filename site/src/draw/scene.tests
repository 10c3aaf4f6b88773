test "a wide window shows the whole picture, wherever the focus is" {
  camera = Camera(1280.0, 800.0, each(0.0, 1500.0))
  expect camera == Camera { ..camera, scale: 0.8, left: 0.0, width: 1600.0, height: 1000.0 }
  expect camera.top <= 0.0 and camera.bottom() >= 900.0
}

test "a tall window follows the focus, and stops at the picture's edges" {
  expect Camera(350.0, 800.0, 800.0).left == 450.0
  expect Camera(350.0, 800.0, 100.0).left == 0.0
  expect Camera(350.0, 800.0, 1500.0).right() == 1600.0
}

test "a tall window keeps the swans above its controls, which take up 200 pixels" {
  (window_width, window_height) = each((360.0, 640.0), (390.0, 800.0), (768.0, 1024.0))
  camera = Camera(window_width, window_height, start_x)
  expect (camera.bottom() - waterline) * camera.scale > 210.0
}

type Side = Int where 320 <= it <= 4000
type Percent = Int where 0 <= it <= 100

test "the start line and the lane stay between any margins, and the flock stays in the window" (
  size: (Side, Side),
  shares: (Percent, Percent),
) {
  // The margins may take up to a quarter of the window at the top, and half of it at the bottom.
  (window_width, window_height) = (F64(size.0), F64(size.1))
  margins = Margins { top: F64(shares.0) / 400.0, bottom: F64(shares.1) / 200.0 } * window_height
  camera = Camera(window_width, window_height, start_x, margins: margins)
  expect (200.0 - camera.top) * camera.scale > margins.top and camera.top < 61.0
  expect (camera.bottom() - 787.0) * camera.scale > margins.bottom

  // The buoy's distance is big enough to read, and is above the margin too.
  expect camera.distance_size() * camera.scale >= 10.0
  expect (camera.bottom() - distance_top - camera.distance_size()) * camera.scale > margins.bottom
}

test "a roomy window's picture isn't moved by its margins, and a tiny one still has a picture" {
  margins = Margins { top: 70.0, bottom: 86.0 }
  expect Camera(1280.0, 720.0, start_x, margins: margins) == Camera(1280.0, 720.0, start_x)
  expect Camera(100.0, 50.0, start_x, margins: margins).scale > 0.0
}

// The fewest pixels between a band of the picture and the margins.
fn clearance(camera: Camera, from_y: F64, to_y: F64, margins: Margins) -> F64 {
  min(
    (from_y - camera.top) * camera.scale - margins.top,
    (camera.bottom() - to_y) * camera.scale - margins.bottom,
  )
}

test "framing keeps a band of the picture between any margins, and leaves alone one that's there" (
  size: (Side, Side),
  shares: (Percent, Percent),
  height_share: Percent,
) {
  (window_width, window_height) = (F64(size.0), F64(size.1))
  margins = Margins { top: F64(shares.0), bottom: F64(shares.1) } * (window_height / 300.0)
  (from_y, to_y) = (8.0 * F64(height_share) - 100.0, 880.0)
  resting = Camera(window_width, window_height, start_x)
  framed = resting.framing(from_y, to_y, margins)
  expect clearance(framed, from_y, to_y, margins) > -0.001
  expect (framed.width * framed.scale - window_width).abs() < 0.001
  if clearance(resting, from_y, to_y, margins) > 0.001 {
    expect framed.scale == resting.scale and framed.top == resting.top
  }
}
