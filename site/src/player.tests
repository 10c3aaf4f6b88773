// Steps that the page tests share.
import test_tabs { BrowserTab, css, open_blank_tab, role, wait }
import ./rules/lakes { Lake }
import ./rules/pilot
import ./rules/place { Place }

// On a touch screen, Stet's look has larger buttons and type.
pub type Pointer = mouse | touch

pub fn each_pointer() -> Pointer { each(Pointer.mouse, Pointer.touch) }

// A long test is quicker in this window, since there's less to paint.
pub const small_window = (568, 320)

// This is long enough for a climb on any lake.
pub const climb_time = 1200ms

// `records` is what the browser has saved. The page has ten frames a second.
pub fn open_menu(pointer: Pointer = :mouse, records: Str? = none) -> BrowserTab {
  tab = open_blank_tab()
  if pointer == :touch { tab.add_touch_screen() }
  if records is some(saved) { tab.store(:local, "records", saved) }
  tab.visit("/")
  tab.set_frame_rate(10)
  tab
}

// Plays a round by the page's clock, so its steps can be mixed with each other and with plain
// waits. It doesn't know about a pause, or about starting over.
pub type Player { pub readonly tab: BrowserTab, lake: Lake, opened: Moment }

// Opens the page at the very start of a round.
pub fn open_round(
  lake: Lake,
  window: (Int, Int)? = none,
  pointer: Pointer = :mouse,
  records: Str? = none,
) -> Player {
  tab = open_menu(pointer: pointer, records: records)
  if window is some((width, height)) { tab.resize(width, height) }
  button = css(".lake-{lake.name}")
  if tab.attribute(button, "aria-pressed") != "true" { choose(tab, pointer, button) }
  wait(200ms)
  choose(tab, pointer, "Play {lake.title}")
  Player { tab, lake, opened: Clock.now() }
}

pub fn choose(tab: BrowserTab, pointer: Pointer, button: Str) {
  match pointer {
    :mouse => tab.click(button)
    :touch => tab.tap(button)
  }
}

fn Player.milliseconds(self) -> Int { (Clock.now() - @opened).ms() }

// The tick that the round has come to.
pub fn Player.tick(self) -> Int { @milliseconds() * @lake.pace / 1000 }

// Waits for this very tick. That takes frames of 5 ms, which are shorter than any lake's tick, and
// the page keeps them afterward. To save time, only the last few are that short.
pub fn Player.wait_for(self, tick: Int) {
  goal = 5 * (tick * 200 / @lake.pace + 1)
  if goal - @milliseconds() > 200 {
    @wait_until(100 * @milliseconds().ceil_div(100))
    @tab.set_frame_rate(10)
    @wait_until(100 * ((goal - 1) / 100))
  }

  @tab.set_frame_rate(200)
  @wait_until(goal)
}

fn Player.wait_until(self, milliseconds: Int) { wait(1ms * (milliseconds - @milliseconds())) }

// Starts a run at this tick, and lets go `held` ticks later.
pub fn Player.run_at(self, start: Int, held: Int) {
  @wait_for(start)
  @tab.key_down("space")
  @wait_for(start + held)
  @tab.key_up("space")
}

// Sends the front swan, which has this number, toward a place, and waits out its climb. The run is
// timed only to the nearest tenth of a second, and starts `late` ticks after the best moment.
pub fn Player.send(self, number: Int, place: Place, late: Int = 0) {
  held = pilot.ticks_to_hold(@lake.swans()[number - 1], place, @lake.length)
  wait(@whole_frames(pilot.ticks_to_wait(@tick(), held, place) + late))
  hold_space(@tab, @whole_frames(held))
  wait(climb_time)
}

// Sends the lake's swans toward these places, in their opening order.
pub fn Player.send_in_turn(self, places: [Place]) {
  for i, place in places { @send(i + 1, place) }
}

fn Player.whole_frames(self, ticks: Int) -> Duration {
  100ms * ((10 * ticks + @lake.pace / 2) / @lake.pace)
}

pub fn hold_space(tab: BrowserTab, time: Duration) {
  tab.key_down("space")
  wait(time)
  tab.key_up("space")
}

// Pip's good run on Dawn Mere, where 90 ticks pass in a second. `press` starts it at tick 387, and
// this returns at tick 630, when it's time to let go. `waited` is how long the round has gone on.
pub fn run_pip(press: fn(), waited: Duration = 0s) {
  wait(4300ms - waited)
  time_to_let_go = Clock.now() + 2700ms
  press()
  wait(time_to_let_go - Clock.now())
}

// The whole of that run, with Space, and the climb.
pub fn send_pip(tab: BrowserTab, waited: Duration = 0s) {
  run_pip(() => tab.key_down("space"), waited: waited)
  tab.key_up("space")
  wait(climb_time)
}

pub const pip_joined = "Pip is first on the high wing, and saves 40%. A clean join, worth 10 km."

// Opens a round in which Pip has 0.8 seconds of that climb to go.
pub fn open_climb() -> BrowserTab {
  tab = open_round(:dawn, window: small_window).tab
  run_pip(() => tab.key_down("space"))
  tab.key_up("space")
  wait(300ms)
  expect remark(tab) == "Pip is off the water…"
  tab
}

// Ends the round, and goes straight to its results.
pub fn leave(tab: BrowserTab) {
  tab.click("Set off now")
  tab.click("Skip")
}

pub fn remark(tab: BrowserTab) -> Text { tab.texts(role(:status)).join("") }

// The laps left, the shared effort and the range.
pub fn figures(tab: BrowserTab) -> List<Text> { tab.texts(css(".figures dd")) }

pub fn swan_button(number: Int) -> Text { css(".roster button:nth-child({number})") }
