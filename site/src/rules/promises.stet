// What becomes of a swan over a whole attempt, whatever the player does in the meantime. Nothing
// here is part of the page: these functions are only here for their claims.
import ./chance
import ./circuit
import ./effort
import ./formation { Formation, Member }
import ./outlook { Outlook, Standing }
import ./place { Spot }
import ./prospect { is_in_prospect }
import ./round { Round, climb_ticks, glide_ticks, paddle_ticks }
import ./swan { Swan, run_after }

// Everything that can happen to a round.
pub type Input = hold | release | call_off | call(Swan) | leave_early | tick

fn apply(edit round: Round, input: Input) {
  match input {
    :hold => _ = round.hold()
    :release => _ = round.release()
    :call_off => round.call_off()
    :call(swan) => round.call(swan)
    :leave_early => round.leave_early()
    :tick => _ = round.tick()
  }
}

fn ticks_in(inputs: [Input]) -> Int { inputs.count(input => input == :tick) }

// Whether nobody is called during the attempt that `start` is in.
spec fn has_no_calls(start: Round, inputs: [Input]) -> Bool {
  start.next is none and every input in inputs { input is not :call(_) }
}

spec fn is_close(dot: Spot, middle: Spot) -> Bool {
  (across, up) = (middle.behind - dot.behind, middle.height - dot.height)
  across * across + up * up <= 150 * 150
}

// A swan that's let go while a place is shown has that place after a second, whoever is called.
pub fn let_go_for_a_place(start: Round, inputs: [Input]) -> Round {
  require start.attempt is :running(_) and start.destination() is not none
  require ticks_in(inputs) >= climb_ticks
  claim start.destination() is some(place)
    and result.formation.members
      == start.formation.members + [Member { swan: start.line[0], place }]
  claim is_permutation(result.line, start.line[1..]) and result.ticks == start.ticks + climb_ticks
  claim if has_no_calls(start, inputs) { result.line == start.line[1..] }

  // The join counts as clean just if the dot in the ring was within 1.5 m of the place at that
  // moment.
  claim start.liftoff() is some(liftoff)
    and start.destination() is some(place)
    and result.clean_joins
      == start.clean_joins + if is_close(liftoff.aim, place.spot()) { 1 } else { 0 }

  var round = start
  _ = round.release()
  for at, input in inputs {
    invariant round.attempt is :climbing(_, ticks)
      and ticks == ticks_in(inputs[..at])
      and round.ticks == start.ticks + ticks
    invariant round.attempt is :climbing(liftoff, _) and start.liftoff() == liftoff
    invariant round.destination() == start.destination() and round.clean_joins == start.clean_joins
    invariant identical(round.formation, start.formation) and round.line == start.line
    invariant if has_no_calls(start, inputs) { round.next is none }

    apply(edit round, input)
    if round.attempt is :ready { break }
  }

  round
}

// One that flies with no place shown lands again, unless the flock leaves first. With no calls,
// it's at the back of the line.
pub fn let_go_for_no_place(start: Round, inputs: [Input]) -> Round {
  require start.liftoff() is not none and start.destination() is none
  require ticks_in(inputs) >= climb_ticks + glide_ticks
  claim identical(result.formation, start.formation) and result.clean_joins == start.clean_joins
  claim if result.attempt is :ready {
    is_permutation(result.line, start.line)
      and result.ticks == start.ticks + climb_ticks + glide_ticks
  } else {
    result.is_over() and result.line == start.line
  }

  claim if result.attempt is :ready and has_no_calls(start, inputs) {
    result.line == start.line[1..] + start.line[..1]
  }

  var round = start
  _ = round.release()
  for at, input in inputs {
    invariant round.is_over() or round.ticks == start.ticks + ticks_in(inputs[..at])
    invariant round.is_over() or match round.attempt {
      :climbing(_, ticks) => round.ticks == start.ticks + ticks and round.destination() is none
      :gliding_back(_, ticks) =>
        round.ticks == start.ticks + climb_ticks + ticks and ticks < glide_ticks
      else => false
    }

    invariant round.attempt is not :ready and round.line == start.line
    invariant if has_no_calls(start, inputs) { round.next is none }

    apply(edit round, input)
    if round.attempt is :ready { break }
  }

  round
}

// One that never left the water gets back to the start. With no calls, it's still at the front.
pub fn paddle_back(start: Round, run: Size, inputs: [Input]) -> Round {
  require start.attempt == :paddling_back(run, 0)
  require ticks_in(inputs) >= paddle_ticks(run)
  claim result.attempt is :ready or result.is_over()
  claim identical(result.formation, start.formation) and is_permutation(result.line, start.line)
  claim if has_no_calls(start, inputs) { result.line == start.line }

  var round = start
  for at, input in inputs {
    invariant round.is_over()
      or round.attempt is :paddling_back(length, ticks)
        and length == run
        and ticks == ticks_in(inputs[..at])
        and ticks < paddle_ticks(run)
    invariant if has_no_calls(start, inputs) { round.next is none }

    apply(edit round, input)
    if round.attempt is :ready { break }
  }

  round
}

// Plays a round from its opening, and returns it with how many joins were announced as clean.
pub fn play_from_opening(
  lake_length: Size,
  laps: u8,
  flock: Formation,
  line: List<Swan>,
  inputs: [Input],
) -> (Round, Int) {
  spec end = result.0

  // Each of them is worth exactly 10 km, so with none, only the shared effort and the laps count.
  claim end.range() == effort.fresh_range(end.formation) - 10 * end.laps_flown() + 10 * result.1

  // No swan is rewarded twice, and nor is one that missed or was already up.
  claim 0 <= result.1 <= end.formation.members.size - flock.members.size

  var round = Round(lake_length, laps, flock, line), announced = 0
  for input in inputs {
    invariant round.clean_joins == announced

    // Each announcement comes with a new member of the flock.
    invariant announced <= round.formation.members.size - flock.members.size

    if input != :tick {
      apply(edit round, input)
    } else if round.tick() is some(:joined(_, true)) {
      announced += 1
    }
  }

  (round, announced)
}

// The flock never gives up on a swan that could still join it, by any run and on any lap.
pub proof fn nobody_is_given_up_on(round: Round, swan: Swan, held: Size, moment: u32, aim: Spot) {
  spec run = run_after(held)

  require round.line.has(swan) and run <= round.lake_length
  require swan.climb_after(run) == aim.height and aim.behind == circuit.behind_leader(moment, run)
  require round.formation.place_for(swan, aim) is not none

  claim round.can_anyone_join()

  place = round.formation.place_for(swan, aim) else return
  prove chance.ends_within(
    swan.reach(),
    swan,
    place,
    round.lake_length,
    held,
    moment % circuit.lap_ticks,
  )
}

pub data Outcome { is_lost: Bool, best_range: Int, range: Int }

// A star that's lost stays lost, and is never won, whatever happens afterward.
pub fn play_on_without(star: u32, start: Round, inputs: [Input]) -> Outcome {
  require Outlook(Standing(start)).is_lost(start, star)
  claim result.is_lost and star > result.best_range and star > result.range

  needed = Int(star) + 10 * start.laps_flown()
  var round = start
  for input in inputs {
    invariant round.ticks >= start.ticks and not is_in_prospect(round, needed)

    apply_without(needed, edit round, input)
  }

  outlook = Outlook(Standing(round))
  Outcome {
    is_lost: outlook.is_lost(round, star),
    best_range: outlook.best_range(round),
    range: round.range(),
  }
}

fn apply_without(kilometers: Size, edit round: Round, input: Input) {
  proved require not is_in_prospect(round, kilometers)
  claim not is_in_prospect(round, kilometers) and round.ticks >= old round.ticks

  spec before = round
  if input != :tick {
    apply(edit round, input)
    proof prospect.order_opens_nothing(before, round, kilometers)
  } else if round.tick() is some(:joined(place, _)) {
    proof if before.attempt is :climbing(liftoff, _) {
      chance.an_aim_is_a_chance(before.line[0], place, before.lake_length, liftoff.aim)
    }

    proof prospect.a_newcomer_opens_nothing(before, round, place, kilometers)
  } else {
    // If nobody has joined, only the order of the line can have changed.
    proof prospect.order_opens_nothing(before, round, kilometers)
  }
}
