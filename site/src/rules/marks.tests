import ./lakes { Lake }
import ./pilot
import ./swan { Kilograms }

fn marked(round: Round, mark: Mark) -> List<Place> {
  Place.all.filter(place => not round.formation.is_taken(place) and of(round, place) == mark)
}

test "a gap is crossed out if it's too high, or if a lower one would always be nearer" {
  var round = Lake.tarn.new_round()
  expect marked(round, :crossed_out) == [:high_1, :high_2, :high_4]
  pilot.call(edit round, "Edda")
  expect round.is_gap_for(round.line[0], :high_1)
  expect marked(round, :crossed_out) == [:high_1, :high_2, :high_4]

  pilot.call(edit round, "Magnus")
  pilot.send(edit round, :low_1)
  pilot.call(edit round, "Edda")
  expect marked(round, :crossed_out) == [:high_2, :high_4]
}

// The places that light up at some time, when a run is started at every moment that's near enough.
fn ever_lit(start: Round) -> Set<Place> {
  var lit = Set<Place>(), waiting = start
  for _ in 0..300 { _ = waiting.tick() }
  for _ in 300..600 {
    var round = copy waiting
    _ = round.hold()
    while round.attempt is :running(_) {
      if round.destination() is some(place) { lit.add(place) }
      _ = round.tick()
    }

    _ = waiting.tick()
  }

  lit
}

type LakeLength = Int where 4000 <= it <= 9000

test "a crossed-out gap never lights up, and some run lights any other" (
  length: LakeLength,
  kilograms: Kilograms,
  taken: (Place, Place, Place),
) {
  set_time_limit(2m)
  swan = Swan { name: "", kilograms }
  var flock = Formation(swan)
  for place in [taken.0, taken.1, taken.2] { _ = flock.admit(swan, place.spot()) }
  round = Round(length, 2, flock, [swan])
  lit = ever_lit(round)
  expect marked(round, :crossed_out)
    == Place.all.filter(place => not flock.is_taken(place) and not lit.has(place))
}
