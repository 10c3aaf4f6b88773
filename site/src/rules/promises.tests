// These show that the claims' conditions come about in real play.
import ./lakes { Lake }
import ./pilot { names }

// Pip after a run of 243 ticks, which began this many ticks into the round.
fn pip_running(after: Int) -> Round {
  var round = Lake.dawn.new_round()
  pilot.hold_at(edit round, after, 243)
  round
}

// This many ticks, each of which comes after these presses.
fn fidget(presses: [Input], ticks: Int) -> List<Input> {
  List.filled(ticks, presses + [:tick]).flat_map(inputs => inputs)
}

test "on any lap, a swan gets its place however the player fidgets" {
  lap = each(0..7)
  presses = [Input.hold, :release, :call_off, :leave_early]
  round = let_go_for_a_place(pip_running(1000 * lap + 387), fidget(presses, 100))
  expect round.formation.members.last()?.place == :high_1 and names(round) == "Alba, Otto"
}

test "on any lap, a swan that misses is at the back of the line 380 ticks later" {
  lap = each(0..7)
  round = let_go_for_no_place(pip_running(1000 * lap), fidget([:hold, :release, :call_off], 380))
  expect round.attempt is :ready and round.ticks == 1000 * lap + 243 + 380
  expect names(round) == "Alba, Otto, Pip"
}

test "on any lap, a swan whose run is called off paddles back, and keeps its turn" {
  lap = each(0..7)
  var start = pip_running(1000 * lap)
  start.call_off()

  // The run was 25 × 218 = 5450 cm, and the way back takes 30 + 5450 / 35 = 185 ticks.
  round = paddle_back(start, 5450, fidget([:hold, :release, :call_off], 200))
  expect round.attempt is :ready and round.ticks == start.ticks + 185
  expect names(round) == "Pip, Alba, Otto"
}

test "a swan gets its place whoever is called during its climb" {
  swans = Lake.dawn.swans()
  presses = [Input.call(swans[1]), :call(swans[0]), :hold, :call(swans[2])]
  round = let_go_for_a_place(pip_running(387), fidget(presses, 100))
  expect round.formation.members.last() == Member { swan: swans[0], place: :high_1 }
  expect names(round) == "Otto, Alba"
}

test "a star that's out of reach stays so, as a swan joins and the laps go by" {
  inputs = [Input.release] + fidget([:call(Lake.dawn.swans()[2])], 2000)

  // At best the work is 1000 + 7 × 60 + 8 × 50 + 9 × 40 = 2180, of 3400. Two laps come off that.
  // Pip's join is clean, and the other two could be.
  expect play_on_without(1600, pip_running(387), inputs)
    == Outcome { is_lost: true, best_range: 1569, range: 1187 }
}

test "a clean join is announced once, however long the round goes on" {
  inputs = fidget([], 386) + [Input.hold] + fidget([], 245) + fidget([:release], 2000)
  opening = Lake.dawn.new_round()
  (round, announced) = play_from_opening(8800, 7, opening.formation, opening.line, inputs)
  expect announced == 1 and round.range() == 1197 - 20 + 10
}
