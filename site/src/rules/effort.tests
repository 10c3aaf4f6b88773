import ./swan { Kilograms, Swan }

// A 10 kg leader, followed by birds of these weights.
fn flock(followers: [(Place, Kilograms)]) -> Formation {
  var formation = Formation(Swan { name: "Greta", kilograms: 10 })
  for (place, kilograms) in followers {
    if not formation.is_taken(place) {
      _ = formation.admit(Swan { name: "", kilograms }, place.spot())
    }
  }

  formation
}

fn savings(formation: Formation) -> List<Int> {
  formation.members.map(member => saving(formation, member.place))
}

test "a leader alone saves nothing" {
  expect savings(flock([])) == [0]
  expect shared_effort(flock([])) == 100 and fresh_range(flock([])) == 1000
}

test "the saving grows along an unbroken line" {
  line = flock([(:low_1, 8), (:low_2, 8), (:low_3, 8), (:low_4, 8)])
  expect savings(line) == [0, 40, 50, 60, 70]
}

test "a bird behind a gap saves nothing, and the line starts again from it" {
  expect savings(flock([(:high_1, 8), (:high_3, 8), (:high_4, 8)])) == [0, 40, 0, 40]
}

test "the other wing gives no shelter" {
  expect savings(flock([(:high_1, 8), (:low_2, 8)])) == [0, 40, 0]
}

test "the range follows the effort, in which heavy birds count for more" {
  // The work is 1000 + 6 × 60 + 13 × 50 = 2010, of 2900.
  heavy_last = flock([(:low_1, 6), (:low_2, 13)])
  expect shared_effort(heavy_last) == 69 and fresh_range(heavy_last) == 1442

  // The work is 1000 + 13 × 60 + 6 × 50 = 2080, of 2900.
  heavy_first = flock([(:low_1, 13), (:low_2, 6)])
  expect shared_effort(heavy_first) == 72 and fresh_range(heavy_first) == 1394
}

test "each wing's savings match a walk from its front" (followers: List<(Place, Kilograms)>) {
  formation = flock(followers)
  for wing in [[Place.high_1, :high_2, :high_3, :high_4], [Place.low_1, :low_2, :low_3, :low_4]] {
    var expected = 40
    for place in wing {
      expect saving(formation, place) == expected
      expected = if not formation.is_taken(place) { 0 } else { max(40, expected + 10) }
    }
  }
}
