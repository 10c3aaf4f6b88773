test "a landmark is ahead of the leader until the flock has flown that far" {
  seal_bay = Landmark { name: "Seal Bay", kilometers: 1490 }
  expect landmark_x(seal_bay, Migration { kilometers: 1490, seconds: 9.0 }) > leader_x
  expect landmark_x(seal_bay, Migration { kilometers: 1490, seconds: 10.0 }) == leader_x
  expect landmark_x(seal_bay, Migration { kilometers: 1489, seconds: 60.0 }) > leader_x
}

test "the flock sets off from just where it was circling" {
  place = Place.all[each(0..9)]
  expect in_flight(30_000.0, place, Migration { kilometers: 1200 })
    == orbit.of_place(30_000.0, place)
}
