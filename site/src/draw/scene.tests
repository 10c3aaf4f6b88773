test "a wide window shows the whole picture, wherever the focus is" {
  camera = Camera(1280.0, 800.0, each(0.0, 1500.0))
  expect camera == Camera { ..camera, scale: 0.8, left: 0.0, width: 1600.0, height: 1000.0 }
  expect camera.top <= 0.0 and camera.bottom() >= 900.0
}

test "a tall window follows the focus, and stops at the picture's edges" {
  expect Camera(350.0, 800.0, 800.0).left == 450.0
  expect Camera(350.0, 800.0, 100.0).left == 0.0
  expect Camera(350.0, 800.0, 1500.0).right() == 1600.0
}

test "a tall window keeps the swans above its controls, which take up 200 pixels" {
  (window_width, window_height) = each((360.0, 640.0), (390.0, 800.0), (768.0, 1024.0))
  camera = Camera(window_width, window_height, start_x)
  expect (camera.bottom() - waterline) * camera.scale > 210.0
}
