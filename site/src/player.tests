// Steps that the page tests share.
import test_tabs { BrowserTab, css, open_blank_tab, role, wait }
import ./rules/lakes { Lake }
import ./rules/pilot
import ./rules/place { Place }

// On a touch screen, Stet's look has larger buttons and type.
pub type Pointer = mouse | touch

pub fn open_menu(pointer: Pointer = :mouse) -> BrowserTab {
  tab = open_blank_tab()
  if pointer == :touch { tab.add_touch_screen() }
  tab.visit("/")
  tab.set_frame_rate(10)
  tab
}

// Opens the page at the very start of a round on Dawn Mere, where 90 ticks pass in a second.
pub fn start_playing() -> BrowserTab {
  tab = open_menu()
  wait(200ms)
  tab.click("Play Dawn Mere")
  tab
}

// Ends the round, and goes straight to its results.
pub fn leave(tab: BrowserTab) {
  tab.click("Set off now")
  tab.click("Skip")
}

pub fn hold_space(tab: BrowserTab, time: Duration) {
  tab.key_down("space")
  wait(time)
  tab.key_up("space")
}

// Lifts Pip off for the first place on the high wing. The climb takes 1.1 seconds.
pub fn start_climbing() -> BrowserTab {
  tab = start_playing()
  tab.resize(480, 270)
  wait(4300ms)
  hold_space(tab, 2700ms)
  wait(300ms)
  expect remark(tab) == "Pip is off the water…"
  tab
}

pub fn remark(tab: BrowserTab) -> Text { tab.texts(role(:status)).join("") }

// The laps left, the shared effort and the range.
pub fn figures(tab: BrowserTab) -> List<Text> { tab.texts(css(".figures dd")) }

// Fills the high wing on Dawn Mere with Pip, Alba and Otto. A lap takes 11.1 seconds, and each swan
// starts 0.4 seconds later in its lap than the last.
pub fn fill_high_wing(tab: BrowserTab) {
  for (pause, run) in [(4300ms, 2700ms), (8800ms, 3100ms), (8400ms, 3400ms)] {
    wait(pause)
    hold_space(tab, run)
  }

  wait(1200ms)
}

// Plays a lake from its start, sending its swans to these places.
pub fn send_swans(tab: BrowserTab, lake: Lake, places: [Place]) {
  var now = 0
  for i, place in places { send_swan(tab, lake, edit now, i + 1, place) }
}

// Sends the front swan, which has this number, to a place. `now` counts the round's ticks.
pub fn send_swan(tab: BrowserTab, lake: Lake, edit now: Int, number: Int, place: Place) {
  held = pilot.ticks_to_hold(lake.swans()[number - 1], place, lake.length)
  pause = frames(lake, pilot.ticks_to_wait(now, held, place))
  wait(100ms * pause)
  hold_space(tab, 100ms * frames(lake, held))
  wait(1200ms)
  now += (pause + frames(lake, held) + 12) * lake.pace / 10
}

// Waits for a tick of a round. `now` counts steps of 5 ms, which are shorter than any lake's tick.
// To save time, only the last few frames are that short.
pub fn wait_for(tab: BrowserTab, lake: Lake, edit now: Int, tick: Int) {
  then = tick * 200 / lake.pace + 1
  if then - now > 40 {
    wait(5ms * (-now).floor_mod(20))
    tab.set_frame_rate(10)
    wait(100ms * ((then - 1) / 20 - now.ceil_div(20)))
    now = 20 * ((then - 1) / 20)
  }

  tab.set_frame_rate(200)
  wait(5ms * (then - now))
  now = then
}

// Starts a run at this tick, and lets go `held` ticks later.
pub fn run_at(tab: BrowserTab, lake: Lake, edit now: Int, start: Int, held: Int) {
  wait_for(tab, lake, edit now, start)
  tab.key_down("space")
  wait_for(tab, lake, edit now, start + held)
  tab.key_up("space")
}

pub fn swan_button(number: Int) -> Text { css(".roster button:nth-child({number})") }

// The nearest whole number of frames, at ten a second.
fn frames(lake: Lake, ticks: Int) -> Int { (10 * ticks + lake.pace / 2) / lake.pace }

pub fn start_lake(lake: Lake, pointer: Pointer = :mouse) -> BrowserTab {
  tab = open_menu(pointer: pointer)
  tab.click(css(".lake-{lake.name}"))
  wait(200ms)
  tab.click("Play {lake.title}")
  tab
}
