test "the count starts at zero, never goes back, and ends at the flock's range" (kilometers: u16) {
  counts = List.filled_by(
    25,
    i => Migration { kilometers, seconds: F64(i) / 2.0 }.whole_kilometers_flown(),
  )
  expect counts[0] == 0 and counts == counts.sorted()
  expect counts[20] == kilometers and counts[24] == kilometers
}
