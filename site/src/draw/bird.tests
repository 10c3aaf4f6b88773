test "no wing rises above the height that the stamina bar clears, at any heading or beat" {
  heaviest = Swan { name: "", kilograms: 13 }
  for turn in 0..72 {
    for step in 0..72 {
      beat = Wingbeat { phase: tau * F64(step) / 72.0 }
      for side in [-1.0, 1.0] {
        for point in wing_points(tau * F64(turn) / 72.0, side, beat) {
          // The whole bird bobs by this much as it beats.
          expect -(point.y + 2.0 * beat.phase.sin()) * size(heaviest) < wing_height
        }
      }
    }
  }
}
