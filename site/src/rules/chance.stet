// Whether a lake gives a swan any chance of a place.
import ./circuit { lap_ticks }
import ./place { Place, Spot }
import ./swan { Swan, run_after }

// Whether a run of `held` ticks fits in the lake, and brings a place within the swan's reach if it
// ends at this moment.
pub spec fn is_reached(swan: Swan, place: Place, lake_length: Size, held: Size, moment: Int) -> Bool {
  run = run_after(held)
  run <= lake_length
    and swan.climb_after(run) is some(height)
    and place.is_within(swan.reach(), Spot { behind: circuit.behind_leader(moment, run), height })
}

// Any run counts, at any moment of a lap, however narrow the chance is.
pub spec fn has_chance(swan: Swan, place: Place, lake_length: Size) -> Bool {
  any held: Size {
    any moment in 0..lap_ticks { is_reached(swan, place, lake_length, held, moment) }
  }
}
