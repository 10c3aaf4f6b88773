// A player for the tests, who works out when to press and when to let go.
import ./circuit
import ./lakes { Lake }
import ./place { Place }
import ./round { Event, Round }
import ./swan { Swan, run_after }

// For each lake, places for its swans that earn all three stars.
pub fn good_places(lake: Lake) -> List<Place> {
  match lake {
    :dawn => [:high_1, :high_2, :high_3]
    :willow => [:high_1, :low_4, :low_1, :low_2]
    :tarn => [:low_2, :high_2, :low_3, :high_1, :low_1]
    :gale => [:high_2, :high_1, :high_3, :low_1, :low_3, :low_4]
    :mist => [:low_1, :low_3, :low_2, :low_4]
    :aurora => [:high_2, :low_3, :high_1, :high_3, :low_4, :low_1, :high_4, :low_2]
  }
}

// How many ticks to hold the button, to climb as near to a place's height as the lake allows.
pub fn ticks_to_hold(swan: Swan, place: Place, lake_length: Int) -> Int {
  var ticks = 0
  while run_after(ticks + 6) <= lake_length
      and (swan.climb_after(run_after(ticks)) else 0) < place.spot().height {
    ticks += 1
  }

  ticks
}

// How many ticks to wait, from `now`, so that a run of `held` ticks ends just below a place.
pub fn ticks_to_wait(now: Int, held: Int, place: Place) -> Int {
  behind = circuit.behind_leader(now + held, run_after(held))
  (place.spot().behind - behind).floor_mod(circuit.lap_length) / circuit.flock_speed
}

// Lets this many ticks pass, and returns what happened.
pub fn wait(edit round: Round, ticks: Int) -> List<Event> {
  var events = List<Event>()
  for _ in 0..ticks {
    if round.tick() is some(event) { events.push(event) }
  }

  events
}

// Lets ticks pass until something holds, or the round is over.
pub fn wait_until(edit round: Round, is_done: fn(Round) -> Bool) {
  while not is_done(round) and not round.is_over() { _ = round.tick() }
}

pub fn finish_attempt(edit round: Round) { wait_until(edit round, now => now.attempt is :ready) }

// Starts a run at this tick of the round, and keeps holding for `held` ticks.
pub fn hold_at(edit round: Round, start: Int, held: Int) {
  pause = start - round.ticks
  _ = wait(edit round, pause)
  _ = round.hold()
  _ = wait(edit round, held)
}

// The same, but then lets go, and waits for the attempt to end.
pub fn run_at(edit round: Round, start: Int, held: Int) {
  hold_at(edit round, start, held)
  _ = round.release()
  finish_attempt(edit round)
}

// Sends the next swan to a place, pressing `late` ticks after the best moment.
pub fn send(edit round: Round, place: Place, late: Int = 0) {
  send_after(edit round, ticks_to_hold(round.line[0], place, round.lake_length), place, late: late)
}

// The same, with a run of `held` ticks.
pub fn send_after(edit round: Round, held: Int, place: Place, late: Int = 0) {
  run_at(edit round, round.ticks + ticks_to_wait(round.ticks, held, place) + late, held)
}

// Sends a swan toward each place in turn. The flock has to be circling for every one of them.
pub fn after_sending(take round: Round, places: [Place]) -> Round {
  for place in places {
    expect not round.is_over()
    send(edit round, place)
  }

  round
}

// Each run is the tick that it starts at, and how many it lasts.
pub fn after_runs(lake: Lake, runs: [(Int, Int)]) -> Round {
  var round = lake.new_round()
  for (start, held) in runs { run_at(edit round, start, held) }
  round
}

pub fn call(edit round: Round, name: Str) {
  round.call(round.line.first_where(swan => swan.name == name) else panic("{name} isn't waiting"))
}

// The swans in the line, from the front.
pub fn names(round: Round) -> Text { round.line.map(swan => swan.name).join(", ") }
