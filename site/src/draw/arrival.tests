test "the flourish gives the change in range with its sign" {
  expect [197, 0, -64].map(gain => Arrival { place: :low_1, tick: 0, gain }.words())
    == ["+197 km", "+0 km", "−64 km"]
}
