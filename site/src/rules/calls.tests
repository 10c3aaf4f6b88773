import ./lakes { Lake }
import ./pilot { finish_attempt, names }
import ./round { Round }

test "a swan that's called while the front one rests can run at once" {
  var round = Lake.tarn.new_round()
  pilot.call(edit round, "Edda")
  expect names(round) == "Edda, Magnus, Tansy, Bruno, Dot" and round.next is none
  pilot.call(edit round, "Bruno")
  pilot.call(edit round, "Bruno")
  expect names(round) == "Bruno, Edda, Magnus, Tansy, Dot"
  expect round.attempt is :ready and round.hold() == :started
}

type Ending = joins | too_soon | called_off | out_of_lake | misses

// Pip runs on Dawn Mere, and these swans are called just before the run ends.
fn after_run(ending: Ending, called: [Str]) -> Round {
  var round = Lake.dawn.new_round()
  start = if ending == :joins { 387 } else { 0 }
  pilot.hold_at(edit round, start, if ending == :too_soon { 60 } else { 243 })
  for name in called { pilot.call(edit round, name) }
  expect round.attempt is :running(_) and names(round) == "Pip, Alba, Otto"
  expect round.next?.name == called.last()
  match ending {
    :joins | :too_soon | :misses => _ = round.release()
    :called_off => round.call_off()
    :out_of_lake => {}
  }

  round
}

fn line_after(ending: Ending, called: [Str]) -> Text {
  var round = after_run(ending, called)
  finish_attempt(edit round)
  expect round.next is none
  names(round)
}

test line_after {
  :joins, ["Alba", "Otto"]       => "Otto, Alba"
  :too_soon, ["Alba", "Otto"]    => "Otto, Pip, Alba"
  :called_off, ["Alba", "Otto"]  => "Otto, Pip, Alba"
  :out_of_lake, ["Alba", "Otto"] => "Otto, Pip, Alba"
  :misses, ["Alba", "Otto"]      => "Otto, Alba, Pip"
  :joins, ["Otto", "Pip"]        => "Alba, Otto"
  :too_soon, ["Otto", "Pip"]     => "Pip, Alba, Otto"
  :misses, ["Otto", "Pip"]       => "Pip, Alba, Otto"
}

test "a swan that's called at any moment of its own miss has another go" {
  var round = after_run(:misses, ["Alba", "Otto"])
  _ = pilot.wait(edit round, each(0, 99, 100, 379))
  pilot.call(edit round, "Pip")
  finish_attempt(edit round)
  expect names(round) == "Pip, Alba, Otto"
}

test "calling a swan that has joined doesn't undo an earlier call" {
  var round = after_run(:joins, [])
  finish_attempt(edit round)
  _ = round.hold()
  pilot.call(edit round, "Otto")
  round.call(Lake.dawn.swans()[0])
  expect round.next?.name == "Otto"
}

test "nobody is called once the flock has left" {
  var round = Lake.dawn.new_round()
  round.leave_early()
  pilot.call(edit round, "Otto")
  expect names(round) == "Pip, Alba, Otto"
}
