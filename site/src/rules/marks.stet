// What the player is told about each gap, on behalf of the swan at the front of the line.
import ./chance
import ./circuit { lap_ticks }
import ./formation { Formation }
import ./place { Place, Spot }
import ./round { Round }
import ./swan { Swan, run_after }

pub type Mark = plain | crossed_out | warning

// The mark on an open place.
pub fn of(round: Round, place: Place) -> Mark {
  require not round.line.is_empty()

  // A gap is crossed out just if no run at any moment would light it.
  claim (result == :crossed_out)
    == not has_lighting_run(round.formation, round.line[0], place, round.lake_length)

  // So one that's crossed out is never lit, either during a run or during the climb.
  claim if result == :crossed_out { round.destination() != place }

  if not can_light(round.formation, round.line[0], place, round.lake_length) { return :crossed_out }
  if strands_another(round, place) { :warning } else { :plain }
}

// Whether a run of `held` ticks fits in the lake, and lights a place if it ends at this moment.
spec fn is_lit(
  formation: Formation,
  swan: Swan,
  place: Place,
  lake_length: Size,
  held: Size,
  moment: Int,
) -> Bool {
  run = run_after(held)
  height = swan.climb_after(run) else return false
  aim = Spot { behind: circuit.behind_leader(moment, run), height }
  run <= lake_length and formation.place_for(swan, aim) == place
}

spec fn has_lighting_run(
  formation: Formation,
  swan: Swan,
  place: Place,
  lake_length: Size,
) -> Bool {
  any held: Size {
    any moment in 0..lap_ticks { is_lit(formation, swan, place, lake_length, held, moment) }
  }
}

// Only the best run needs trying. It ends right under the place, out of reach of every other rank,
// and no run ends nearer to the place's own wing.
fn can_light(formation: Formation, swan: Swan, place: Place, lake_length: Size) -> Bool {
  claim result == has_lighting_run(formation, swan, place, lake_length)

  aim = chance.best_aim(swan, place, lake_length) else return false
  formation.place_for(swan, aim) == place
}

// Whether the front swan's taking a place would leave room for fewer of the others than it could.
fn strands_another(round: Round, place: Place) -> Bool {
  open = Place.all.filter(other => not round.formation.is_taken(other))
  before = most_placed(round.line, open, round.lake_length)
  after = most_placed(round.line[1..], open.filter(other => other != place), round.lake_length)
  before - after > 1
}

// How many of these swans could all have places within their reach, one each. A swan can reach all
// that a heavier one can, and all below any place that it can reach. So it's never a mistake to
// give the lowest place to the heaviest swan that can get there.
fn most_placed(swans: [Swan], places: [Place], lake_length: Size) -> Int {
  lowest_first = places.sorted_by(place => place.spot().height)
  var placed = 0
  for swan in swans.sorted_by(swan => -swan.kilograms) {
    if lowest_first.get(placed) is some(place) and chance.can_reach(swan, place, lake_length) {
      placed += 1
    }
  }

  placed
}
