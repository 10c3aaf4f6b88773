// The state of the game, and everything that changes it.
import storage
import ./commentary
import ./draw/arrival { Arrival }
import ./migration { Migration, flight_time }
import ./rules/lakes { Lake }
import ./rules/records { Records }
import ./rules/round { Event }
import ./rules/swan { Swan }
import ./sound

// What's holding the button down. Only that can let go of it.
pub type Grip = key(Text) | pointer(Int)

pub type Phase = choosing | playing | migrating(Migration)

pub var phase = Phase.choosing
pub var is_paused = false
pub var lake = Lake.dawn
pub var round = Lake.dawn.new_round()
pub var remark = commentary.opening(:dawn)

// This clock moves the wings and the water.
pub var seconds = 0.0

// How much of the next tick has passed.
pub var part_tick = 0.0

pub var last_arrival: Arrival? = none

var grip: Grip? = none

// The record that the flock now migrating set out to beat.
pub var previous_best: Int? = none

live saved_records = storage.slot("records", Records {})
pub live records = @saved_records.value

pub live flight: Migration? = if @phase is :migrating(current) { current } else { none }

pub live is_under_way = @phase == :playing and not @is_paused

// Someone who comes back picks up at the first lake where they have no star.
task resume_progress {
  @lake = Lake.all.first_where(candidate => @records.stars(candidate) == 0) else :dawn
}

pub fn show_menu(chosen: Lake) {
  @lake = chosen
  @phase = :choosing
  @is_paused = false
}

pub fn start(chosen: Lake) {
  sound.wake()
  @lake = chosen
  @round = chosen.new_round()
  @part_tick = 0.0
  @last_arrival = none
  @remark = commentary.opening(chosen)
  @phase = :playing
  @is_paused = false
}

// The button can't be held through a pause, so that ends any run.
pub fn pause() {
  if @phase == :playing { call_off() }
  @is_paused = true
}

pub fn resume() { @is_paused = false }

// A key that's let go in another window is never reported, and the leader shouldn't tire unseen.
task pause_when_away {
  run while @is_under_way

  await Window.wait_for(["blur", "visibilitychange"])
  pause()
}

pub fn advance(elapsed: F64) {
  if @is_paused { return }
  @seconds += elapsed
  match @phase {
    :choosing => {}
    :playing => play(elapsed)
    :migrating(current) =>
      @phase = :migrating(Migration { ..current, seconds: current.seconds + elapsed })
  }
}

fn play(elapsed: F64) {
  @part_tick += elapsed * F64(@lake.pace)
  while @part_tick >= 1.0 {
    @part_tick -= 1.0
    tick()
  }

  if @round.is_over() { set_off() }
}

fn tick() {
  before = @round.formation
  event = @round.tick()
  if event is some(:joined(place, is_clean)) {
    @last_arrival = Arrival(before, @round, place, is_clean)
  }

  announce(event)
}

pub fn leave_early() {
  if not @is_under_way { return }
  @round.leave_early()
  if @round.is_over() { set_off() }
}

// The record is saved at once, so that leaving during the flight doesn't lose it.
fn set_off() {
  (from, kilometers) = (@lake, @round.range())
  @previous_best = @records.best(from)
  @saved_records.change(it => it.add(from, kilometers))
  @phase = :migrating(Migration { kilometers })
  if Window.matches_media("(prefers-reduced-motion: reduce)") { skip_flight() }
}

pub fn skip_flight() {
  if @flight is some(current) {
    @phase = :migrating(Migration { ..current, seconds: flight_time })
  }
}

pub fn call(swan: Swan) {
  if @is_under_way { @round.call(swan) }
}

pub fn hold(by: Grip) {
  if not @is_under_way { return }
  event = @round.hold()
  if event is not none { @grip = by }
  announce(event)
}

pub fn release(by: Grip) {
  if @is_under_way and @grip == by { announce(@round.release()) }
}

// The browser has taken a touch away, so the player didn't choose this moment to lift off.
pub fn lose_grip(by: Grip) {
  if @grip == by { call_off() }
}

fn call_off() {
  if @round.attempt is not :running(_) { return }
  @round.call_off()
  @remark = "The run was interrupted, so {@round.line[0].name} goes back to the start."
}

fn announce(happened: Event?) {
  event = happened else return
  sound.play(event)
  if commentary.remark(@round, event) is some(words) { @remark = words }
}
