// Whether a lake gives a swan any chance of a place.
import ./circuit { lap_ticks }
import ./place { Place, Spot, clean_radius }
import ./swan { Swan, run_after }

// Whether a run of `held` ticks fits in the lake, and brings the swan within `radius` of a place if
// it ends at this moment.
pub spec fn ends_within(
  radius: Int,
  swan: Swan,
  place: Place,
  lake_length: Size,
  held: Size,
  moment: Int,
) -> Bool {
  run = run_after(held)
  if run > lake_length { return false }
  height = swan.climb_after(run) else return false
  across = place.spot().behind - circuit.behind_leader(moment, run)
  up = place.spot().height - height
  across * across + up * up <= radius * radius
}

// Whether some run that fits in the lake leads to this spot, if it ends at the right moment.
pub spec fn is_aim(swan: Swan, lake_length: Size, aim: Spot) -> Bool {
  any held: Size {
    any moment in 0..lap_ticks { leads_to(swan, lake_length, held, moment, aim) }
  }
}

pub spec fn leads_to(swan: Swan, lake_length: Size, held: Size, moment: Int, aim: Spot) -> Bool {
  run = run_after(held)
  run <= lake_length
    and swan.climb_after(run) == aim.height
    and circuit.behind_leader(moment, run) == aim.behind
}

pub proof fn an_aim_is_a_chance(swan: Swan, place: Place, lake_length: Size, aim: Spot) {
  require is_aim(swan, lake_length, aim)
  claim if place.is_within(swan.reach(), aim) { has_chance(swan, place, lake_length) }
  claim if place.is_within(150, aim) { has_clean_chance(swan, place, lake_length) }
}

// Any run counts, at any moment of a lap, however narrow the chance is.
spec fn has_chance_within(radius: Int, swan: Swan, place: Place, lake_length: Size) -> Bool {
  any held: Size {
    any moment in 0..lap_ticks { ends_within(radius, swan, place, lake_length, held, moment) }
  }
}

pub spec fn has_chance(swan: Swan, place: Place, lake_length: Size) -> Bool {
  has_chance_within(swan.reach(), swan, place, lake_length)
}

// A join is clean within 1.5 m.
pub spec fn has_clean_chance(swan: Swan, place: Place, lake_length: Size) -> Bool {
  has_chance_within(150, swan, place, lake_length)
}

pub fn can_reach(swan: Swan, place: Place, lake_length: Size) -> Bool {
  claim result == has_chance(swan, place, lake_length)

  can_end_within(swan.reach(), swan, place, lake_length)
}

pub fn can_join_cleanly(swan: Swan, place: Place, lake_length: Size) -> Bool {
  claim result == has_clean_chance(swan, place, lake_length)

  can_end_within(clean_radius, swan, place, lake_length)
}

// Where the best run for a place ends up at its best moment, or none if the swan can't fly here.
pub fn best_aim(swan: Swan, place: Place, lake_length: Size) -> Spot? {
  run = run_after(swan.ticks_to_climb(place.spot().height, lake_length))
  moment = circuit.best_moment(run, place.spot().behind)
  Spot { behind: circuit.behind_leader(moment, run), height: try swan.climb_after(run) }
}

// Only the best run needs trying, at its best moment.
fn can_end_within(radius: Int, swan: Swan, place: Place, lake_length: Size) -> Bool {
  // The best moment can be 13 cm out, which is half of what the flock flies in a tick.
  proved require 13 <= radius <= swan.reach()
  claim result == has_chance_within(radius, swan, place, lake_length)

  spec best = swan.ticks_to_climb(place.spot().height, lake_length)
  spec best_moment = circuit.best_moment(run_after(best), place.spot().behind)
  prove every held: Size {
    every moment in 0..lap_ticks {
      if ends_within(radius, swan, place, lake_length, held, moment) {
        ends_within(radius, swan, place, lake_length, best, best_moment)
      }
    }
  } by {
    no_run_beats_the_best(radius, swan, place, lake_length, held, moment)
  }

  best_aim(swan, place, lake_length) is some(aim) and place.is_within(radius, aim)
}

pub proof fn no_run_beats_the_best(
  radius: Int,
  swan: Swan,
  place: Place,
  lake_length: Size,
  held: Size,
  moment: Int,
) {
  require 13 <= radius <= swan.reach()
  require 0 <= moment < lap_ticks and ends_within(radius, swan, place, lake_length, held, moment)

  spec best = swan.ticks_to_climb(place.spot().height, lake_length)
  spec best_moment = circuit.best_moment(run_after(best), place.spot().behind)
  claim ends_within(radius, swan, place, lake_length, best, best_moment)

  gap = place.spot()
  (run, best_run) = (run_after(held), run_after(best))
  prove held >= 50
  height = swan.climb_after(run) else return
  best_height = swan.climb_after(best_run) else return
  across = gap.behind - circuit.behind_leader(moment, run)
  best_across = gap.behind - circuit.behind_leader(best_moment, best_run)
  (up, best_up) = (gap.height - height, gap.height - best_height)

  // The flock moves 27 cm in a tick, so the best moment is at most half of that out.
  prove -13 <= best_across <= 13
  if run == best_run {
    // The same run climbs just as high, so only the moment can differ.
    prove best_across.abs() <= across.abs()
  } else {
    // Each tick of a run climbs 20 cm higher, which outweighs those 13 cm.
    prove best_up == 0 or 0 < best_up <= up - 20
  }

  proof is_nearer(across, up, best_across, best_up, radius)
}

proof fn is_nearer(across: Int, up: Int, best_across: Int, best_up: Int, reach: Int) {
  require across * across + up * up <= reach * reach and reach >= 13 and -13 <= best_across <= 13
  require best_up == 0
    or 0 < best_up <= up - 20
    or best_up == up and best_across.abs() <= across.abs()
  claim best_across * best_across + best_up * best_up <= reach * reach
}
