import ../rules/lakes { Lake }
import ../rules/pilot

test "the flourish gives the change in range with its sign" {
  start = Point { x: 0.0, y: 0.0 }
  expect [197, 0, -64].map(gain => Arrival { place: :low_1, tick: 0, gain, start }.words())
    == ["+197 km", "+0 km", "−64 km"]
}

test "a sheltered swan adds to the range, and one behind a gap takes from it, clean or not" {
  (late, bonus) = each((10, 0), (0, 10))
  var round = Lake.dawn.new_round()

  // The work goes from 1000 of 1000, to 1420 of 1700, to 2220 of 2500.
  for (place, gain) in [(Place.high_1, 197), (Place.low_3, -71)] {
    before = copy round
    pilot.send(edit round, place, late: late)
    is_clean = round.clean_joins > before.clean_joins
    expect Arrival(before.formation, round, place, is_clean).gain == gain + bonus
  }
}

test "the kilometers start close to the swan, wherever it joins" {
  set_time_limit(2m)
  for place in Place.all[1..] {
    // No swan's climb ends outside this stretch of the circuit.
    for position in 4400..=12_200 by circuit.flock_speed {
      tick = circuit.best_moment(position, place.spot().behind)
      offset = clear_start(place, tick) - place_at(tick, place)
      expect (offset.x * offset.x + offset.y * offset.y).sqrt() < 270.0
    }
  }
}
