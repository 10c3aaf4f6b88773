// When the flock stops circling, and what the page says then.
import test_tabs { css }
import ./commentary { farewell }
import ./player { open_round, remark, small_window }
import ./rules/circuit { lap_ticks }
import ./rules/lakes { Lake }
import ./rules/pilot { after_sending, names }
import ./rules/place { Place }
import ./rules/round { Round }
import ./rules/swan { run_after }

const no_reach = "No swan on the lake can reach a gap."

test "the flock sets off as Dot joins, since Edda can reach no gap" with test_tabs {
  set_time_limit(3m)
  player = open_round(:tarn, window: small_window)
  tab = player.tab
  player.send_in_turn([:low_1, :low_2, :low_3, :high_1])
  expect remark(tab) == no_reach
  tab.click("Skip")

  // That's 1,545 km, and three clean joins. Magnus was let go 1.8 m too low.
  expect tab.texts(css(".distance")) == ["1,575 km"] and tab.count(css(".results .won")) == 2
  expect tab.texts(css(".savings .left")) == ["Edda stayed behind"]
  tab.reload()
  expect tab.texts(css(".lake-tarn small")) == ["Best 1,575 km"]
}

test "the flock circles on for a swan that's behind one with no chance" {
  // Bruno misses, and so does Edda, who is sent too high.
  var round = after_sending(Lake.tarn.new_round(), [:low_1, :low_2, :high_1, :low_3, :high_2])
  expect names(round) == "Bruno, Edda"
  round = after_sending(round, [:high_1, :high_1])
  expect round.is_over() and farewell(round) == no_reach and names(round) == "Bruno"
}

// Northern Light with only Freya left, once Aino has taken this place. Every join is clean but
// Thor's, and any that's made from well below: Aino's in the highest place, and Freya's.
fn all_but_freya(ainos_place: Place) -> Round {
  places = [Place.low_1, :low_2, :low_3, :low_4, :high_1, :high_2, ainos_place]
  after_sending(Lake.aurora.new_round(), places)
}

test "the flock sets off as Aino joins, if she leaves Freya only the highest place" {
  round = all_but_freya(:high_3)
  expect round.is_over() and farewell(round) == no_reach
  expect names(round) == "Freya" and round.range() == 1730 + 60
}

test "the flock circles on for a narrow chance, which Freya takes" {
  var round = all_but_freya(:high_4)
  expect not round.is_over() and run_after(317) == 7300
  pilot.send_after(edit round, 317, :high_3)
  expect round.is_over()
    and farewell(round) == "Every swan has a place."
    and round.range() == 1822 + 50
}

test "the flock circles to the last for a chance that's never taken" {
  var round = all_but_freya(:high_4)
  pilot.wait_until(edit round, now => now.is_over())
  expect round.ticks == 10 * lap_ticks and round.range() == 1490 + 50
  expect farewell(round) == "Saga can circle no longer."
}

test "the lack of a gap is the reason given, even if the laps run out in the same tick" {
  // No lake of the six is long enough for a climb to end with the lap. On this one, Bruno takes
  // the only open place in the last tick.
  swans = Lake.tarn.swans()
  (bruno, dot) = (swans[2], swans[3])
  var flock = Lake.dawn.new_round().formation
  for place in [Place.low_1, :low_2, :low_3, :low_4, :high_1, :high_2, :high_3] {
    _ = flock.admit(dot, place.spot())
  }

  var round = Round(9700, 1, flock, [bruno, dot])
  pilot.run_at(edit round, 490, 410)
  expect round.is_leader_spent() and names(round) == "Dot" and farewell(round) == no_reach
}
