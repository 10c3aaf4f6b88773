// Where the page's words, figures and buttons lie, on each screen and in windows of every shape.
//
// A check belongs here if it compares their boxes with each other, with the window or with a strip
// of the picture. One that asks what's painted on the canvas belongs in stage.tests. One that sets
// the browser's font size, or needs the box of a painted thing in every frame, is a script in
// test/.
import random
import test_tabs { BoundingBox, BrowserTab, css, wait }
import ./commentary { longest_remark }
import ./draw/journey { leader_x }
import ./draw/scene { distance_top, start_x, waterline }
import ./frame { Frame, flight_frame_at, frame_at }
import ./migration { Migration }
import ./player {
  Pointer, choose, each_pointer, open_menu, open_round, remark, small_window, swan_button,
}
import ./rules/lakes { Lake }
import ./rules/pilot
import ./rules/place { Place }

with test_tabs

// Windows within README.md's limit: those on each side of a change of layout, some that once went
// wrong, and some at random.
fn windows() -> List<(Int, Int)> {
  widths = [320, 360, 441, 560, 561, 700, 701, 760, 761, 900, 901, 1100, 1101, 1920]
  var sizes = widths.flat_map(
    width => [320, 400, 441, 560, 561, 640, 641, 701, 1102].map(height => (width, height))
  )
  sizes.extend([(359, 640), (639, 360), (640, 360), (320, 844), (390, 701)])
  sizes.extend([(568, 320), (320, 568), (600, 580)])
  var rng = random.new(1)
  for _ in 0..40 { sizes.push((320 + rng.below(1000), 320 + rng.below(600))) }
  sizes.filter(((width, height)) => max(width, height) >= 560)
}

// These boxes are inside `outer`, and clear of each other.
fn expect_apart(outer: BoundingBox, boxes: [BoundingBox]) {
  for i, box in boxes {
    expect boxes[..i].filter(other => other.overlaps(box)) == []
    expect box.x >= outer.x and box.x + box.width <= outer.x + outer.width
    expect box.y >= outer.y and box.y + box.height <= outer.y + outer.height
  }
}

// What matches `words` is all shown, inside the window, and clear of the rest and of `scenery`.
fn expect_clear(tab: BrowserTab, words: Str, scenery: [BoundingBox] = []) {
  expect_apart(tab.bounding_box(css("canvas")), tab.bounding_boxes(css(words)) + scenery)
  expect not tab.overflows_horizontally(css(words))
}

// On a touch screen, no button has been shrunk to make it fit.
fn expect_big_enough(tab: BrowserTab, pointer: Pointer, buttons: Str) {
  if pointer == :mouse { return }
  expect tab.bounding_boxes(css(buttons)).all(button => min(button.width, button.height) >= 44.0)
}

// The menu.

test "in any window, all of the menu shows, with a record on every lake and the longest advice" {
  set_time_limit(6m)
  pointer = each_pointer()
  tab = open_menu(pointer: pointer)
  records = Lake.all.map(lake => "\"{lake.name}\": 1888").join(", ")
  tab.store(:local, "records", "\{\"kilometers\": \{{records}}}")
  wordiest = Lake.all.max_by(lake => lakes.advice(lake).size) else panic("there are no lakes")
  tab.click(css(".lake-{wordiest.name}"))
  expect tab.count(css(".lake .won")) == 18
  for (width, height) in windows() {
    tab.resize(width, height)
    expect_clear(tab, "h1, p, button")
    expect not tab.overflows_horizontally(css(".menu"))
    expect_big_enough(tab, pointer, "button")
  }
}

// A round.

// The lane's strip runs from a running swan's wingtips to the foot of the buoy's distance.
fn expect_clear_lane(frame: Frame) {
  lane = frame.strip(waterline - 85.0, distance_top + frame.camera.distance_size() + 2.0)
  expect_clear(frame.tab, "h1, .goals li, button, .figures div, [role=status]", scenery: [lane])
}

test "every lake opens with everything in view and the lane clear, in tight windows and on a phone" {
  set_time_limit(3m)
  tab = open_round(
    Lake.all[each(0..Lake.all.size)],
    window: small_window,
    pointer: each_pointer(),
  ).tab
  wait(2s)
  tightest = [(320, 560), (560, 320), (560, 560), (562, 561), (761, 561), (1101, 561)]
  for size in tightest[..] + [(360, 740), (740, 360)] {
    frame = frame_at(tab, size)
    expect frame.is_bright_near(start_x, waterline - 8.0)
    expect_clear_lane(frame)
    expect_clear(tab, "button, .figures, [role=status]")
  }
}

const small_windows = [(750, 600), (568, 320), (360, 560), (320, 568)]

test "nothing lies over the lane, the buoy, its distance or Pip, who has just passed it" {
  set_time_limit(2m)
  tab = open_round(:dawn).tab
  size = small_windows[each(0..4)]
  tab.resize(size.0, size.1)
  wait(1s)
  tab.key_down("space")
  wait(1600ms)

  // After 153 ticks Pip has run 32 m, and the camera trails by 34 units.
  frame = frame_at(tab, size, swan_x: 740.0 - 34.0)
  expect remark(tab) == "Keep holding, and let go when the ring is on a gap."
  expect_clear_lane(frame)
  expect frame.is_bright_near(738.0, waterline - 16.0)
  expect frame.is_bright_near(700.0, waterline + 12.0)
  middle = distance_top + frame.camera.distance_size() / 2.0
  expect [688.0, 696.0, 710.0].any(x => frame.is_bright_near(x, middle))
}

test "all the advice for Bruno can be read, and none of it lies over the lane or a swan" {
  set_time_limit(3m)
  player = open_round(:tarn, window: small_window)
  tab = player.tab
  player.send_in_turn([:low_1, :low_2, :high_1])
  wait(5s)
  expect remark(tab)
    == "Bruno returns to the lake. That gap is too high for so heavy a bird on this lake."
  for size in small_windows {
    frame = frame_at(tab, size, pixel_ratio: 3.0)
    expect frame.is_bright_near(start_x, waterline - 8.0)
    expect_clear_lane(frame)
  }
}

test "in any window, the longest remark leaves everything in view and the lane clear" {
  set_time_limit(12m)
  player = open_round(:mist, pointer: each_pointer())
  tab = player.tab
  first_dashboards = windows().map(((width, height)) => {
    tab.resize(width, height)
    tab.bounding_box(css(".dashboard"))
  })

  tab.resize(small_window.0, small_window.1)

  // Teal misses, so that the flock is still circling when Barnaby has joined.
  player.send_in_turn([:high_3, :low_4, :low_4, :high_2])
  wait(2s)
  for i, size in windows() {
    frame = frame_at(tab, size)
    expect remark(tab) == longest_remark and frame.is_bright_near(start_x, waterline - 8.0)
    expect_clear_lane(frame)

    // If the words had made the dashboard grow, the picture would have jumped.
    expect tab.bounding_box(css(".dashboard")) == first_dashboards[i]
  }
}

// The swans' buttons.

// The buttons are big enough, all their words are inside them, and the lane is clear of them.
fn expect_usable_roster(frame: Frame) -> List<BoundingBox> {
  expect_clear_lane(frame)
  buttons = frame.tab.bounding_boxes(css(".roster button"))
  expect buttons.all(button => button.width >= 32.0 and button.height >= 32.0)
  for words in frame.tab.bounding_boxes(css(".roster button > *, .roster small > *")) {
    expect_apart(buttons.first_where(button => button.overlaps(words)) else panic("astray"), [
      words,
    ])
  }

  buttons
}

test "in any window, all eight swans' buttons fit, and stay where they are as swans are called" {
  set_time_limit(16m)
  tab = open_round(:aurora, pointer: each_pointer()).tab
  sizes = windows() + [(1280, 720), (390, 844), (559, 800)]
  openings = sizes.map(((width, height)) => {
    tab.resize(width, height)
    tab.bounding_boxes(css(".roster button"))
  })

  tab.resize(small_window.0, small_window.1)
  wait(2s)
  for i, size in sizes {
    tab.press("{i % 8 + 1}")
    frame = frame_at(tab, size)
    expect frame.is_bright_near(start_x, waterline - 8.0)
    expect openings[i].size == 8 and expect_usable_roster(frame) == openings[i]
  }
}

test "a swan's button has room to say both that it's next and that it has no gap" {
  set_time_limit(3m)
  player = open_round(:aurora, window: small_window, pointer: each_pointer())
  tab = player.tab

  // Thor is too heavy for the two highest places, which are all that's left. He misses, and is
  // called again on his way back.
  for (number, place) in [
    (1, Place.high_1),
    (2, :low_1),
    (3, :high_2),
    (4, :low_2),
    (7, :low_3),
    (8, :low_4),
  ] {
    tab.press("{number}")
    player.send(number, place)
  }

  player.send(5, :high_3)
  tab.press("5")
  for size in [(560, 320), (320, 560), (560, 800), (1100, 600), (1101, 600)] {
    _ = expect_usable_roster(frame_at(tab, size))
    expect tab.texts(swan_button(5)) == ["5 Thor 13 kg next no gap"]
  }
}

// The pause screen.

test "the pause screen fits across the smallest windows, with its buttons whole and in view" {
  pointer = each_pointer()
  tab = open_round(:dawn, window: (320, 568), pointer: pointer).tab
  choose(tab, pointer, "Pause")
  wait(500ms)
  expect tab.texts(css("dialog button")) == ["Resume", "Start over", "All lakes"]
  for (width, height) in [(320, 568), (320, 560), (560, 320)] {
    tab.resize(width, height)
    expect_clear(tab, "dialog")
    expect_apart(tab.bounding_box(css("dialog")), tab.bounding_boxes(css("dialog :is(h2, button)")))
    expect_big_enough(tab, pointer, "dialog button")
  }
}

// The migration and its results.

// Nine swans, two landmarks, clean joins, a new best and three buttons make the fullest results.
const fullest_runs = [(387, 241), (1386, 245), (2457, 237)]

fn send_off_fullest(pointer: Pointer) -> BrowserTab {
  records = `{"kilometers": {"gale": 1100}}`
  player = open_round(:gale, window: small_window, pointer: pointer, records: records)
  for (start, held) in fullest_runs { player.run_at(start, held) }
  wait(1s)
  player.tab.set_frame_rate(10)
  player.tab.click("Set off now")
  player.tab
}

test "in any window, the migration's words are clear of the swans that land" {
  set_time_limit(6m)
  tab = send_off_fullest(each_pointer())
  (round, landing) =
    (pilot.after_runs(:gale, fullest_runs), Migration { kilometers: 1510, seconds: 9.9 })
  wait(9900ms)
  painted = flight_frame_at(tab, small_window, round, landing)
  expect painted.is_bright_near(leader_x, waterline + 37.0)
  for size in windows() {
    water = flight_frame_at(tab, size, round, landing).strip(waterline - 60.0, waterline + 130.0)
    expect_clear(tab, "h1, p, button", scenery: [water])
  }
}

test "in any window, all of the fullest results show" {
  set_time_limit(6m)
  pointer = each_pointer()
  tab = send_off_fullest(pointer)
  tab.click("Skip")
  expect tab.texts(css(".distance")) == ["1,510 km"]
  expect remark(tab).starts_with("The flock passed Gannet Rock, and came down")
  expect tab.has_text(css(".sums"), "laps of circling, plus 30 km for 3 clean joins.")
  expect tab.texts(css(".record")) == ["A new best! You had flown 1,100 km."]
  expect tab.texts(css(".results button")) == ["Next lake", "Try again", "All lakes"]
  for (width, height) in windows() {
    tab.resize(width, height)

    // The card scrolls if it has to, so what's on it has to be inside it too. The focus may have
    // scrolled it to a button.
    tab.scroll_by(css(".results"), 0.0, -1000.0)
    expect_clear(tab, "h1, main > header button, .results")
    parts = tab.bounding_boxes(css(".results :is(h2, .stars, p, li, button)"))
    expect_apart(tab.bounding_box(css(".results")), parts)
    expect_big_enough(tab, pointer, ".results button")
  }
}
