// Finds a point of the picture in a window of any size, for layout.tests and stage.tests. It works
// out the camera from what it measures, apart from the page's own Viewpoint.
import test_tabs { BoundingBox, BrowserTab, css, wait }
import ./draw/journey { leader_x }
import ./draw/scene { Camera, Margins, Point, start_x }
import ./migration { Migration }
import ./rules/round { Round }

// A window, and how the picture should be lying in it.
pub data Frame { tab: BrowserTab, width: F64, camera: Camera }

// Resizes the window during a round, and lets it paint once. `swan_x` is where the front swan is.
pub fn frame_at(
  tab: BrowserTab,
  size: (Int, Int),
  swan_x: F64 = start_x,
  pixel_ratio: F64 = 1.0,
) -> Frame {
  tab.resize(size.0, size.1, pixel_ratio: pixel_ratio)
  wait(100ms)
  (width, height) = (F64(size.0), F64(size.1))
  (goals, dashboard) = (tab.bounding_box(css(".goals")), tab.bounding_box(css(".dashboard")))
  margins = Margins { top: goals.y + goals.height, bottom: dashboard.height }
  Frame { tab, width, camera: Camera(width, height, swan_x - 40.0, margins: margins) }
}

// Resizes the window late in this round's flight, once the round's margins have shrunk away. It
// lets no time pass, so the page hasn't yet painted a new size.
pub fn flight_frame_at(
  tab: BrowserTab,
  size: (Int, Int),
  round: Round,
  flight: Migration,
) -> Frame {
  tab.resize(size.0, size.1)
  (width, height) = (F64(size.0), F64(size.1))
  (bar, count) = (tab.bounding_box(css(".top-bar")), tab.bounding_box(css(".odometer")))
  margins = Margins { top: bar.height, bottom: if width > height { 0.0 } else { height - count.y } }
  at_rest = Camera(width, height, leader_x - 160.0)
  camera = at_rest.framing(journey.highest_y(round, flight), journey.lowest_y, margins)
  Frame { tab, width, camera }
}

pub fn Frame.pixel(self, x: F64, y: F64) -> Point {
  Point { x: x - @camera.left, y: y - @camera.top } * @camera.scale
}

// Whether something as bright as a swan, the buoy or its distance is painted close to this point of
// the picture. That shows that the camera here is the one that the page used.
pub fn Frame.is_bright_near(self, x: F64, y: F64) -> Bool {
  at = @pixel(x, y)
  [0.0, 1.0, -1.0, 2.0, -2.0].any(across => {
    @tab.color_at(css("canvas"), at.x + across, at.y).r > 150
  })
}

// The strip of the window between two heights of the picture.
pub fn Frame.strip(self, from_y: F64, to_y: F64) -> BoundingBox {
  BoundingBox {
    x: 0.0,
    y: @pixel(0.0, from_y).y,
    width: @width,
    height: (to_y - from_y) * @camera.scale,
  }
}
