import ./pilot

test "three stars can be won on every lake, with laps to spare and some slack in the timing" {
  lake = Lake.all[each(0..6)]
  late = each(-10, 0, 10)
  var round = lake.new_round()
  for place in pilot.good_places(lake) {
    pilot.send(edit round, place, late: late)
    expect round.formation.members.last()?.place == place
  }

  expect round.line.is_empty() and round.laps_left() > 2

  // No star depends on clean joins.
  expect lake.stars_for(round.range() - round.bonus()) == 3
}

test "no star is won without sending up a swan" {
  for lake in Lake.all { expect lake.stars_for(lake.new_round().range()) == 0 }
}

test "a landmark counts from its very kilometer" {
  expect [1199, 1200, 1399, 1400, 1489, 1490].map(km => Lake.dawn.stars_for(km))
    == [0, 1, 1, 2, 2, 3]
}

test "on Little Tarn, no run gets the heaviest swan to the high wing" {
  bruno = Swan { name: "Bruno", kilograms: 13 }
  highest = bruno.climb_after(Lake.tarn.length) else panic("Bruno can't fly")
  expect highest + bruno.reach() < Place.high_1.spot().height
}

test "the last lap is a whole chance, even for the last place and the longest run" {
  var round = Round(Lake.dawn.length, 1, Lake.dawn.formation(), named([("Bruno", 13)]))
  pilot.send(edit round, :high_4, late: 5)
  expect round.line.is_empty()
}

// The laps, the swans that are waiting, and the places that are taken at the start.
fn opening(lake: Lake) -> (Int, Int, List<Place>) {
  round = lake.new_round()
  (round.laps_left(), round.line.size, round.formation.members.map(member => member.place))
}

test opening {
  :dawn   => (7, 3, [:lead])
  :willow => (7, 4, [:lead, :high_2, :low_3])
  :tarn   => (8, 5, [:lead, :high_3, :low_4])
  :gale   => (9, 6, [:lead, :high_4, :low_2])
  :mist   => (8, 4, [:lead])
  :aurora => (10, 8, [:lead])
}

test "every lake has a place and a long enough run for each swan, and no two share a name" {
  lake = Lake.all[each(0..Lake.all.size)]
  round = lake.new_round()
  expect round.lake_length == lake.length and 7 <= round.laps <= 10
  expect round.line.all(swan => swan.run_needed() < lake.length)

  // The results tell the swans apart by name.
  swans = round.line + round.formation.members.map(member => member.swan)
  expect swans.size <= 9 and Set.of(swans.map(swan => swan.name)).size == swans.size
}

test "every lake has three landmarks, in the order that the flock reaches them" {
  lake = Lake.all[each(0..Lake.all.size)]
  expect lake.landmarks().map(landmark => lake.stars_for(landmark.kilometers)) == [1, 2, 3]
}
