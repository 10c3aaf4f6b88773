// What the player is told about each gap, on behalf of the swan at the front of the line.
import ./chance
import ./circuit { lap_ticks }
import ./formation { Formation }
import ./place { Place, Spot }
import ./round { Round }
import ./swan { Swan, run_after }

pub type Mark = plain | crossed_out | warning

// The mark on an open place.
pub fn of(round: Round, place: Place) -> Mark {
  require not round.line.is_empty()

  // A gap is crossed out just if no run at any moment would light it.
  claim (result == :crossed_out)
    == not has_lighting_run(round.formation, round.line[0], place, round.lake_length)

  // So one that's crossed out is never lit, either during a run or during the climb.
  claim if result == :crossed_out { round.destination() != place }

  proof what_is_lit_has_a_run(round, place)
  if not can_light(round.formation, round.line[0], place, round.lake_length) { return :crossed_out }
  if strands_another(round, place) { :warning } else { :plain }
}

// Whether a run of `held` ticks fits in the lake, and lights a place if it ends at this moment.
spec fn is_lit(
  formation: Formation,
  swan: Swan,
  place: Place,
  lake_length: Size,
  held: Size,
  moment: Int,
) -> Bool {
  run = run_after(held)
  height = swan.climb_after(run) else return false
  aim = Spot { behind: circuit.behind_leader(moment, run), height }
  run <= lake_length and formation.place_for(swan, aim) == place
}

spec fn has_lighting_run(
  formation: Formation,
  swan: Swan,
  place: Place,
  lake_length: Size,
) -> Bool {
  any held: Size {
    any moment in 0..lap_ticks { is_lit(formation, swan, place, lake_length, held, moment) }
  }
}

// Only the best run needs trying. It ends right under the place, out of reach of every other rank,
// and no run ends nearer to the place's own wing.
fn can_light(formation: Formation, swan: Swan, place: Place, lake_length: Size) -> Bool {
  claim result == has_lighting_run(formation, swan, place, lake_length)

  lights = chance.best_aim(swan, place, lake_length) is some(aim)
    and formation.place_for(swan, aim) == place

  spec best = swan.ticks_to_climb(place.spot().height, lake_length)
  spec best_moment = circuit.best_moment(run_after(best), place.spot().behind)
  prove every held: Size {
    every moment in 0..lap_ticks {
      if is_lit(formation, swan, place, lake_length, held, moment) {
        is_lit(formation, swan, place, lake_length, best, best_moment)
      }
    }
  } by {
    the_best_run_lights_it_too(formation, swan, place, lake_length, held, moment)
  }

  lights
}

proof fn the_best_run_lights_it_too(
  formation: Formation,
  swan: Swan,
  place: Place,
  lake_length: Size,
  held: Size,
  moment: Int,
) {
  require 0 <= moment < lap_ticks and is_lit(formation, swan, place, lake_length, held, moment)

  spec best = swan.ticks_to_climb(place.spot().height, lake_length)
  spec best_moment = circuit.best_moment(run_after(best), place.spot().behind)
  claim is_lit(formation, swan, place, lake_length, best, best_moment)

  chance.no_run_beats_the_best(swan.reach(), swan, place, lake_length, held, moment)
  (run, best_run) = (run_after(held), run_after(best))
  height = swan.climb_after(run) else return
  best_height = swan.climb_after(best_run) else return
  aim = Spot { behind: circuit.behind_leader(moment, run), height }
  best_aim = Spot { behind: circuit.behind_leader(best_moment, best_run), height: best_height }
  prove best_run == 25 * (best - 25)

  // The best run ends right under the place, and at least as near to its height.
  prove -13 <= place.spot().behind - best_aim.behind <= 13
  prove min(height, place.spot().height) <= best_height <= place.spot().height
  reach_is_short(place.spot().height - height, place.spot().behind - aim.behind, swan.reach())
  prove formation.can_take(swan, best_aim, place)
  chosen = formation.place_for(swan, best_aim) else return
  no_rival_is_nearer(formation, swan, place, chosen, aim, best_aim)
}

proof fn no_rival_is_nearer(
  formation: Formation,
  swan: Swan,
  place: Place,
  chosen: Place,
  aim: Spot,
  best_aim: Spot,
) {
  require formation.is_best(swan, aim, place) and formation.is_best(swan, best_aim, chosen)
  require formation.can_take(swan, best_aim, place)
  require -13 <= place.spot().behind - best_aim.behind <= 13
  require best_aim.height >= 0
    and 0 <= aim.height <= 6000
    and aim.behind.abs() <= circuit.lap_length
  require min(aim.height, place.spot().height) <= best_aim.height <= place.spot().height
  claim chosen == place

  gap = chosen.spot()
  reach_is_short(gap.behind - best_aim.behind, gap.height - best_aim.height, swan.reach())
  prove chosen.rank == place.rank
  prove place.squared_distance(aim) <= chosen.squared_distance(aim)
}

proof fn reach_is_short(across: Int, up: Int, reach: Int) {
  require 0 <= reach <= 680 and across * across + up * up <= reach * reach
  claim -680 <= across <= 680
}

proof fn what_is_lit_has_a_run(now: Round, place: Place) {
  claim if now.destination() == place {
    has_lighting_run(now.formation, now.line[0], place, now.lake_length)
  }

  if now.destination() != place { return }
  round.a_liftoff_is_an_aim(now)
}

// Whether the front swan's taking a place would leave room for fewer of the others than it could.
fn strands_another(round: Round, place: Place) -> Bool {
  open = Place.all.filter(other => not round.formation.is_taken(other))
  before = most_placed(round.line, open, round.lake_length)
  after = most_placed(round.line[1..], open.filter(other => other != place), round.lake_length)
  before - after > 1
}

// How many of these swans could all have places within their reach, one each. A swan can reach all
// that a heavier one can, and all below any place that it can reach. So it's never a mistake to
// give the lowest place to the heaviest swan that can get there.
fn most_placed(swans: [Swan], places: [Place], lake_length: Size) -> Int {
  lowest_first = places.sorted_by(place => place.spot().height)
  var placed = 0
  for swan in swans.sorted_by(swan => -swan.kilograms) {
    if lowest_first.get(placed) is some(place) and chance.can_reach(swan, place, lake_length) {
      placed += 1
    }
  }

  placed
}
