test "the narrowest chance counts, but not one that falls between two ticks" {
  freya = Swan { name: "Freya", kilograms: 11 }
  expect can_reach(freya, :high_3, 7300)

  // The next shorter run is 7275 cm. It leaves the place just her reach above her, so she would
  // have to be right under it, and the nearest tick is 11 cm out.
  expect not can_reach(freya, :high_3, 7299)
}

test "a swan that the lake is too short to fly from can reach nothing" {
  expect not can_reach(Swan { name: "Bruno", kilograms: 13 }, :low_4, each(0, 5199))
}

test "a place can be in reach with no chance of a clean join" {
  bruno = Swan { name: "Bruno", kilograms: 13 }
  expect can_reach(bruno, :low_1, 6600) and not can_join_cleanly(bruno, :low_1, 6600)
  expect can_join_cleanly(bruno, :low_2, 6600)

  // A run of 6825 cm ends 1.4 m under the place, and the next shorter one 1.6 m under it.
  expect can_join_cleanly(bruno, :low_1, 6825) and not can_join_cleanly(bruno, :low_1, 6824)
}
