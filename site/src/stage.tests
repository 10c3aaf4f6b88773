// What's painted on the canvas, and how large, read back from its pixels. layout.tests says what
// belongs elsewhere. In the tests' usual window, a point (x, y) of the picture is drawn at
// (0.8 x, 0.8 y + 44), and in any other a Frame finds it.
import test_tabs { BrowserTab, css, wait }
import ./draw/orbit
import ./draw/scene { distance_top }
import ./frame { Frame, frame_at }
import ./player { leave, open_round, run_pip, small_window }
import ./rules/circuit
import ./rules/lakes { Lake }
import ./rules/place { Place }

with test_tabs

fn is_gold(tab: BrowserTab, x: F64, y: F64) -> Bool {
  color = tab.color_at(css("canvas"), x, y)
  color.r > 235 and color.g > 195 and 120 < color.b < 160
}

fn is_green(tab: BrowserTab, x: F64, y: F64) -> Bool {
  color = tab.color_at(css("canvas"), x, y)
  color.g > color.r + 40
}

// Little Tarn's sky is green too, but not this bright.
fn is_mint(tab: BrowserTab, x: F64, y: F64) -> Bool {
  color = tab.color_at(css("canvas"), x, y)
  color.g > color.r + 40 and color.g > 200
}

fn is_coral(tab: BrowserTab, x: F64, y: F64) -> Bool {
  color = tab.color_at(css("canvas"), x, y)
  color.r > 235 and 145 < color.g < 175 and 125 < color.b < 160
}

// What's painted on a gap at this tick, while the flock is over the lake.
fn gap_shows(tab: BrowserTab, tick: Int, place: Place) -> Text {
  at = orbit.of_place(F64(circuit.leader_position(tick)), place).at
  (x, y) = (0.8 * at.x, 0.8 * at.y + 44.0)
  sights = [
    ("cross", [-8.0, 8.0].all(down => is_coral(tab, x + 8.0, y + down))),
    ("warning", is_coral(tab, x + 30.0, y - 13.0)),
    ("green", [21.0, 22.0].any(down => is_mint(tab, x, y + down))),
    ("figure", List.filled_by(25, i => F64(i - 12)).any(across => is_mint(tab, x + across, y))),
  ]

  sights.filter(((_, is_seen)) => is_seen).map(((sight, _)) => sight).join(" ")
}

test "a gap is crossed out for the front swan, until a run could light it" {
  set_time_limit(3m)
  player = open_round(:tarn, window: small_window)
  tab = player.tab
  tab.press("5")
  wait(6400ms)
  tab.resize(1280, 800)
  wait(100ms)
  expect [Place.high_1, :high_2, :high_4, :low_1, :low_2].map(place => gap_shows(tab, 650, place))
    == ["cross", "cross", "cross", "green figure", ""]

  // The buoy is at Edda's 44 m.
  expect is_gold(tab, 685.0, 648.0)

  tab.resize(small_window.0, small_window.1)
  tab.press("1")
  player.send(1, :low_1)
  tab.press("5")
  tab.resize(1280, 800)
  wait(100ms)
  expect [Place.high_1, :high_2].map(place => gap_shows(tab, player.tick(), place))
    == ["green figure", "cross"]
}

test "a gap that would strand another swan has a warning, and keeps its figure" {
  set_time_limit(3m)
  player = open_round(:tarn, window: small_window)
  tab = player.tab
  tab.press("4")
  player.send(4, :high_1)
  tab.press("2")
  tab.resize(1280, 800)
  wait(100ms)
  places = [Place.low_1, :low_2, :low_3, :high_2, :high_4]
  expect places.map(place => gap_shows(tab, player.tick(), place))
    == ["warning green figure", "warning", "warning", "green figure", "green figure"]
}

test "the buoy is as far along as the swan has to run" {
  tab = open_round(:dawn).tab
  wait(100ms)
  expect is_gold(tab, 557.0, 648.0)

  // Magnus needs 48 m, where Pip needed 28.
  tab.press("escape")
  tab.click("All lakes")
  tab.click(css(".lake-tarn"))
  tab.click("Play Little Tarn")
  wait(100ms)
  expect is_gold(tab, 717.0, 648.0) and not is_gold(tab, 557.0, 648.0)
}

test "the start line is drawn, except in the mist" {
  lake = each(Lake.willow, Lake.mist)
  tab = open_round(lake).tab
  wait(100ms)

  // Each first swan weighs 8 kg, and falls 1111 cm behind the flock in a run to the leader's
  // height.
  expect is_gold(tab, 247.0, 376.0) == (lake == :willow)
}

test "the ring is as wide as the swan's reach, and only sheltered gaps are green" {
  tab = open_round(:dawn).tab
  run_pip(() => tab.key_down("space"))

  // Pip is at x = 965 and would climb to y = 383, with a reach of 66.
  expect is_gold(tab, 719.0, 350.0) and is_gold(tab, 772.0, 297.0)
  expect not is_gold(tab, 772.0, 290.0) and not is_gold(tab, 772.0, 304.0)

  // These are the bottom edges of the first two places on the low wing.
  expect is_green(tab, 773.0, 426.0) and not is_green(tab, 697.0, 455.0)
}

test "a figure is written in a sheltered gap, and none in a gap that saves nothing" {
  tab = open_round(:dawn).tab
  wait(7s)

  // These go across the middles of the first two places on the low wing.
  offsets = List.filled_by(25, i => F64(i - 12))
  expect offsets.any(x => is_green(tab, 773.0 + x, 405.0))
  expect not offsets.any(x => is_green(tab, 697.0 + x, 434.0))
}

test "a landmark's star is lit only if the flock reached it" {
  set_time_limit(3m)
  player = open_round(:dawn, window: small_window)
  tab = player.tab
  player.send_in_turn([:high_1, :high_2])
  tab.resize(1280, 800)
  leave(tab)
  wait(100ms)

  // The work is 1000 + 7 × 60 + 8 × 50 = 1820, of 2500. That's 1373 km, less one lap, plus two
  // clean joins, which is 183 km past the first landmark and 17 short of the second.
  expect tab.texts(css(".distance")) == ["1,383 km"]
  expect is_gold(tab, 294.0, 542.0) and not is_gold(tab, 838.0, 542.0)
}

// Whether any of the start line or the ring shows in the middle of a gap, where its figure or its
// cross is.
fn has_gold_in(tab: BrowserTab, tick: Int, place: Place) -> Bool {
  at = orbit.of_place(F64(circuit.leader_position(tick)), place).at
  offsets = List.filled_by(15, i => F64(2 * i - 14))
  offsets.any(across => offsets.any(down => {
    color = tab.color_at(css("canvas"), 0.8 * at.x + across, 0.8 * at.y + 44.0 + down)
    color.g > color.b + 20 and color.r > color.g
  }))
}

test "the start line passes behind a gap's figure, and behind a cross" {
  tab = open_round(:tarn).tab
  tab.press("5")
  wait(3800ms)

  // At tick 380, the first places are at x = 291, and Edda's line runs through the low one.
  // Its name is written across the high one.
  expect List.filled_by(12, i => 236.0 + F64(i)).any(x => is_gold(tab, x, 440.0))
  expect not has_gold_in(tab, 380, :low_1) and not has_gold_in(tab, 380, :high_1)
  expect gap_shows(tab, 380, :low_1) == "green figure" and gap_shows(tab, 380, :high_1) == "cross"
}

test "the ring passes behind a gap's figure" {
  tab = open_round(:dawn).tab
  run_pip(() => tab.key_down("space"))
  wait(200ms)

  // Pip is at x = 1010 and would climb to y = 347, so the dotted line under the ring runs through
  // the first low gap.
  expect is_gold(tab, 808.0, 268.8)
  expect not has_gold_in(tab, 648, :low_1) and gap_shows(tab, 648, :low_1) == "green figure"
}

test "the stamina bar is above the leader's wing" {
  tab = open_round(:dawn).tab
  wait(5s)

  // The leader is at (575, 415), and the bar is 74 higher.
  expect tab.color_at(css("canvas"), 460.0, 316.8).g > 240
}

test "the buoy's distance is painted in type of at least 10 pixels, on a screen of any density" {
  tab = open_round(:aurora, window: small_window).tab
  wait(2s)
  frame = frame_at(tab, (568, 320), pixel_ratio: each(1.0, 3.0))

  // Figures in type of 10 pixels are 7 high. Liv's buoy is at x = 740.
  top = frame.pixel(740.0, distance_top)
  lit_rows = List.filled_by(12, down => top.y + F64(down)).count(y => {
    List
      .filled_by(14, left => top.x - F64(left))
      .any(x => tab.color_at(css("canvas"), x, y).r > 150)
  })

  expect lit_rows >= 7
}

// The heights at which a figure is painted in a gap, to a third of a pixel. This stops short of the
// gap's rim, which is the same color.
fn figure_rows(frame: Frame, tick: Int, place: Place) -> List<F64> {
  at = orbit.of_place(F64(circuit.leader_position(tick)), place).at
  middle = frame.pixel(at.x, at.y)
  List.filled_by(29, down => middle.y + F64(down - 14) / 3.0).filter(y => {
    List
      .filled_by(9, across => middle.x + F64(across - 4))
      .any(x => frame.tab.color_at(css("canvas"), x, y).g > 200)
  })
}

test "the first gaps' figures are painted in type of 9 pixels as they cross the start line" {
  set_time_limit(2m)
  size = each((568, 320), (320, 568))
  tab = open_round(:aurora).tab
  tab.resize(size.0, size.1)
  wait(3100ms)
  frame = frame_at(tab, size, pixel_ratio: 3.0)
  (high, low) = (figure_rows(frame, 384, :high_1), figure_rows(frame, 384, :low_1))

  // Figures in type of 9 pixels are from 6 to 7 high.
  expect 18 <= high.size <= 21 and 18 <= low.size <= 21
  expect low[0] - high[high.size - 1] > 9.0
}

test "on an upright phone, the leader or the arrow is painted all through a lap" {
  set_time_limit(3m)
  tab = open_round(:aurora).tab
  tab.resize(390, 844)
  wait(2s)
  frame = frame_at(tab, (390, 844))
  var arrows = 0
  for step in 21..105 {
    // Twelve ticks pass in each frame.
    leader = orbit.of_place(F64(circuit.leader_position(12 * step)), :lead).at
    if leader.x > frame.camera.right() {
      expect frame.is_bright_near(frame.camera.right() - 22.0, max(leader.y, 220.0))
      arrows += 1
    } else {
      expect frame.is_bright_near(leader.x - 4.0, leader.y)
    }

    wait(100ms)
  }

  expect 30 < arrows < 54
}
