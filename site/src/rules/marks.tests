import ./lakes { Lake }
import ./pilot
import ./swan { Kilograms }

fn marked(round: Round, mark: Mark) -> List<Place> {
  Place.all.filter(place => not round.formation.is_taken(place) and of(round, place) == mark)
}

test "a gap is crossed out if it's too high, or if a lower one would always be nearer" {
  var round = Lake.tarn.new_round()
  expect marked(round, :crossed_out) == [:high_1, :high_2, :high_4]
  pilot.call(edit round, "Edda")
  expect round.is_gap_for(round.line[0], :high_1)
  expect marked(round, :crossed_out) == [:high_1, :high_2, :high_4]

  pilot.call(edit round, "Magnus")
  pilot.send(edit round, :low_1)
  pilot.call(edit round, "Edda")
  expect marked(round, :crossed_out) == [:high_2, :high_4]
}

// The places that light up at some time, when a run is started at every moment that's near enough.
fn ever_lit(start: Round) -> Set<Place> {
  var lit = Set<Place>(), waiting = start
  _ = pilot.wait(edit waiting, 300)
  for _ in 300..600 {
    var round = copy waiting
    _ = round.hold()
    while round.attempt is :running(_) {
      if round.destination() is some(place) { lit.add(place) }
      _ = round.tick()
    }

    _ = waiting.tick()
  }

  lit
}

type LakeLength = Int where 4000 <= it <= 9000

test "a crossed-out gap never lights up, and some run lights any other" (
  length: LakeLength,
  kilograms: Kilograms,
  taken: (Place, Place, Place),
) {
  set_time_limit(2m)
  swan = Swan { name: "", kilograms }
  var flock = Formation(swan)
  for place in [taken.0, taken.1, taken.2] { _ = flock.admit(swan, place.spot()) }
  round = Round(length, 2, flock, [swan])
  lit = ever_lit(round)
  expect marked(round, :crossed_out)
    == Place.all.filter(place => not flock.is_taken(place) and not lit.has(place))
}

test "Tansy is warned off the low wing, which the three heavy swans need" {
  var round = Lake.tarn.new_round()
  pilot.call(edit round, "Dot")
  pilot.send(edit round, :high_1)
  pilot.call(edit round, "Tansy")
  expect marked(round, :warning) == [:low_1, :low_2, :low_3]
  expect marked(round, :plain) == [:high_2, :high_4]
}

test "every gap is crossed out for Bruno, once Dot has taken the last low one" {
  var round = pilot.after_sending(Lake.tarn.new_round(), [:low_1, :low_2])
  pilot.call(edit round, "Dot")
  expect of(round, :low_3) == :warning
  pilot.send(edit round, :low_3)
  expect round.line[0].name == "Bruno"
    and marked(round, :crossed_out) == [:high_1, :high_2, :high_4]
}

test "Dot is warned off the only gap that Edda can reach, and can still take it" {
  var round = pilot.after_sending(Lake.tarn.new_round(), [:low_1, :low_2, :low_3])
  expect marked(round, :warning) == [:high_1] and marked(round, :plain) == [:high_2, :high_4]
  pilot.send(edit round, :high_1)
  expect round.is_over() and round.range() == 1545 + 40 and round.clean_joins == 4
}

// The slow way to count: the first swan tries each place in turn, and staying on the lake.
fn most_by_trial(swans: [Swan], flock: Formation, lake_length: Size) -> Int {
  swan = swans.first() else return 0
  var most = most_by_trial(swans[1..], flock, lake_length)
  for place in Place.all {
    if not flock.is_taken(place) and chance.can_reach(swan, place, lake_length) {
      var larger = copy flock
      _ = larger.admit(swan, place.spot())
      most = max(most, 1 + most_by_trial(swans[1..], larger, lake_length))
    }
  }

  most
}

type Weights = List<Kilograms> where 1 <= it.size <= 5

test "a gap has a warning just if taking it lowers the count by more than one" (
  length: LakeLength,
  weights: Weights,
  taken: (Place, Place, Place, Place),
) {
  set_time_limit(2m)
  line = weights.map(kilograms => Swan { name: "", kilograms })
  var flock = Formation(line[0])
  for place in [taken.0, taken.1, taken.2, taken.3] { _ = flock.admit(line[0], place.spot()) }
  round = Round(length, 1, flock, line)
  count = most_by_trial(line, flock, length)
  for place in marked(round, :plain) + marked(round, :warning) {
    var larger = copy flock
    _ = larger.admit(line[0], place.spot())
    expect (of(round, place) == :warning) == (most_by_trial(line[1..], larger, length) < count - 1)
  }
}

test "a swan can reach all that a heavier one can, and all below any place that it can reach" {
  places = Place.all.sorted_by(place => place.spot().height)
  for length in 2000..=10_000 by 25 {
    var heavier_count = 0
    for kilograms in reverse 6..=13 {
      swan = Swan { name: "", kilograms }
      reached = places.filter(place => chance.can_reach(swan, place, length))
      expect reached == places[..reached.size] and reached.size >= heavier_count
      heavier_count = reached.size
    }
  }
}
