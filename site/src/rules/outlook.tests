import ./lakes { Lake }
import ./pilot { after_sending }
import ./swan { Kilograms }

fn best_range(round: Round) -> Int { Outlook(Standing(round)).best_range(round) }

test "the best range is 1,530 km once Dot has taken Bruno's last gap" {
  var round = after_sending(Lake.tarn.new_round(), [:low_1, :low_2])
  pilot.call(edit round, "Dot")
  pilot.send(edit round, :low_3)

  // Those three joins were clean. Edda can reach the first high place, but not cleanly.
  expect best_range(round) == 1500 + 30
}

test "the best range depends on the place that Fern takes" {
  expect best_range(after_sending(Lake.willow.new_round(), [:high_4])) == 1612 + 40
  expect best_range(after_sending(Lake.willow.new_round(), [:high_3])) == 1739 + 40
}

test "a join that could have been clean, but isn't, takes 10 km off the best range" {
  (late, best) = each((0, 1589), (10, 1579))
  var round = Lake.dawn.new_round()
  expect best_range(round) == 1589
  pilot.send(edit round, :high_1, late: late)
  expect best_range(round) == best
}

test "an outlook serves from lap to lap, and a star is lost only once it's beyond the best range" {
  var round = Lake.dawn.new_round()
  outlook = Outlook(Standing(round))
  expect not outlook.is_lost(round, 1589) and outlook.is_lost(round, 1590)
  pilot.call(edit round, "Otto")
  _ = pilot.wait(edit round, 2000)
  expect not outlook.is_lost(round, 1569) and outlook.is_lost(round, 1570)
}

test "a star that needs the clean joins still to come isn't lost, and is won by them" {
  var round = after_sending(Lake.willow.new_round(), [:high_3])
  pilot.wait_until(edit round, now => now.laps_flown() == 4)
  for place in [Place.low_2, :high_1, :low_1] {
    expect Lake.willow.stars_for(best_range(round)) == 3
    pilot.send(edit round, place)
  }

  expect round.range() == 1739 - 60 + 40 and Lake.willow.stars_for(round.range()) == 3
}

// The slow way: the first swan tries each place in turn, and staying on the lake.
fn best_by_trial(flock: Formation, swans: [Swan], lake_length: Size) -> Int {
  swan = swans.first() else return effort.fresh_range(flock)
  var best = best_by_trial(flock, swans[1..], lake_length)
  for place in Place.all {
    if not flock.is_taken(place) and chance.can_reach(swan, place, lake_length) {
      var larger = copy flock
      _ = larger.admit(swan, place.spot())
      bonus = if chance.can_join_cleanly(swan, place, lake_length) { 10 } else { 0 }
      best = max(best, bonus + best_by_trial(larger, swans[1..], lake_length))
    }
  }

  best
}

test "every lake opens with the best range that trying every arrangement finds, and no star lost" {
  set_time_limit(3m)
  lake = Lake.all[each(0..Lake.all.size)]
  round = lake.new_round()
  expect best_range(round) == best_by_trial(round.formation, round.line, lake.length)
  expect lake.stars_for(best_range(round)) == 3
}

type LakeLength = Int where 2000 <= it <= 9000
type Weights = List<Kilograms> where it.size <= 4
type Followers = List<(Kilograms, Place)> where it.size <= 8

test "the best range is the best of every arrangement, for any flock and line" (
  length: LakeLength,
  leader: Kilograms,
  followers: Followers,
  weights: Weights,
) {
  var flock = Formation(Swan { name: "", kilograms: leader })
  for (kilograms, place) in followers {
    _ = flock.admit(Swan { name: "", kilograms }, place.spot())
  }

  line = weights.map(kilograms => Swan { name: "", kilograms })
  expect best_range(Round(length, 1, flock, line)) == best_by_trial(flock, line, length)
}

type Lateness = Int where -10 <= it <= 10

test "the best range never rises, and is never under the range, whoever is sent where" (
  lake: Lake,
  moves: List<(u8, Place, Lateness)>,
) {
  var round = lake.new_round()
  var best = best_range(round)
  for (pick, place, late) in moves {
    if round.is_over() { break }
    round.call(round.line[Int(pick) % round.line.size])
    pilot.send(edit round, place, late: late)
    expect round.range() <= best_range(round) <= best
    best = best_range(round)
  }
}
