// Which joins are clean, and what they're worth.
import ./lakes { Lake }
import ./pilot { after_runs, run_at }
import ./place { Place }
import ./round { Round }

fn followers(round: Round) -> List<Place> {
  round.formation.members[1..].map(member => member.place)
}

test "three good runs are all clean, and one that's ten ticks late gets its place but isn't" {
  (starts, clean_joins, range) =
    each(([386, 1419, 2451], 3, 1569), ([396, 1429, 2461], 0, 1539), ([386, 1429, 2451], 2, 1559))
  round = after_runs(:dawn, [(starts[0], 245), (starts[1], 279), (starts[2], 313)])
  expect followers(round) == [:high_1, :high_2, :high_3] and round.is_over()
  expect round.clean_joins == clean_joins and round.range() == range
}

test "a climb that ends 1.49 m from its place is clean, and one that's 1.75 m away isn't" {
  (start, range, stars) = each((392, 1207, 1), (380, 1197, 0))
  round = after_runs(:dawn, [(start, 245)])
  expect followers(round) == [:high_1] and round.range() == range
  expect Lake.dawn.stars_for(round.range()) == stars
}

test "exactly 1.5 m in a straight line is clean, and a tick more isn't" {
  (start, clean_joins) = each((387, 1), (388, 0))
  var round = Lake.dawn.new_round()
  pilot.call(edit round, "Otto")
  run_at(edit round, start, 283)
  expect followers(round) == [:high_1] and round.clean_joins == clean_joins
}

test "coming up right at a place that's taken is a miss, and counts for nothing" {
  round = after_runs(:dawn, [(386, 245), (1385, 261)])
  expect followers(round) == [:high_1] and round.clean_joins == 1
  expect round.laps_flown() == 2 and round.range() == 1207 - 20
}

test "a join is measured from the place that the swan takes, and not from a nearer bird" {
  round = after_runs(:dawn, [(386, 245), (1385, 256)])
  expect followers(round) == [:high_1, :low_1] and round.clean_joins == 1 and round.range() == 1315
}

test "the birds that are up when a round opens haven't joined cleanly" {
  for lake in Lake.all { expect lake.new_round().clean_joins == 0 }
}

test "the best that a heavy swan can do on a short lake needn't be clean" {
  var round = Lake.tarn.new_round()
  expect round.range() == 1000
  pilot.call(edit round, "Bruno")
  run_at(edit round, 383, 289)
  expect followers(round).last() == :low_1 and round.clean_joins == 0 and round.range() == 1145
}

test "a clean join adds its 10 km once, even if the swan saves nothing" {
  var round = after_runs(:dawn, [(454, 281)])
  expect followers(round) == [:high_3] and round.range() == 1010
  pilot.wait_until(edit round, now => now.is_over())
  expect round.range() == 1010 - 70
}
