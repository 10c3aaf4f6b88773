fn seen(place: Place) -> (Int, Int, Str) { (place.spot().behind, place.spot().height, place.label) }

test seen {
  :lead   => (0, 3300, "the lead")
  :high_1 => (950, 3660, "first on the high wing")
  :high_2 => (1900, 4020, "second on the high wing")
  :high_3 => (2850, 4380, "third on the high wing")
  :high_4 => (3800, 4740, "last on the high wing")
  :low_1  => (950, 2940, "first on the low wing")
  :low_2  => (1900, 2580, "second on the low wing")
  :low_3  => (2850, 2220, "third on the low wing")
  :low_4  => (3800, 1860, "last on the low wing")
}

type Behind = Int where -1000 <= it <= 5000
type Height = Int where 1000 <= it <= 6000

test "distance is a straight line, in every direction" (
  place: Place,
  behind: Behind,
  height: Height,
) {
  line = F64(behind - place.spot().behind).hypot(F64(height - place.spot().height))
  expect F64(place.squared_distance(Spot { behind, height })).sqrt().is_near(line, 0.000001)
  for reach in [540, 600, 680] {
    expect place.is_within(reach, Spot { behind, height }) == (line < F64(reach) + 0.000001)
  }
}
