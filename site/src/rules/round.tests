import ./pilot { hold_at, wait }
import ./swan { Kilograms }

const greta = Swan { name: "Greta", kilograms: 10 }
const pip = Swan { name: "Pip", kilograms: 6 }
const bruno = Swan { name: "Bruno", kilograms: 13 }

fn two_swans() -> Round { Round(7000, 3, Formation(greta), [pip, bruno]) }

// Starts a run `after` ticks from now, and returns what comes of letting go.
fn Round.run(edit self, after: Int, held: Int) -> Event? {
  hold_at(edit self, @ticks + after, held)
  @release()
}

test "a well-timed run joins the flock after a second's climb" {
  var round = two_swans()

  // The run is 25 × 204 = 5100 cm, and the leader is at 16400 + 27 × 617 - 27000 = 6059.
  expect round.run(388, 229) == :lifted_off
  expect round.attempt
    == :climbing(Liftoff { run: 5100, aim: Spot { behind: 959, height: 3660 } }, 0)
  expect wait(edit round, 99) == [] and wait(edit round, 1) == [:joined(:high_1, true)]
  expect round.line == [bruno] and round.attempt == :ready
}

test "a later start goes further back, and a shorter run goes lower" {
  var round = two_swans()
  _ = round.run(426, 175)
  expect wait(edit round, 100) == [:joined(:low_2, true)]
}

test "a swan that finds no place lands at the back of the line" {
  var round = two_swans()
  _ = round.run(0, 229)
  expect wait(edit round, 380) is [:found_no_place(_), :splashed_down]
  expect round.line == [bruno, pip] and round.formation.members.size == 1
}

test "a run that's too short doesn't fly, and the same swan tries again" {
  var round = two_swans()
  expect round.run(0, 120) == :let_go_too_soon
  expect round.hold() is none
  expect wait(edit round, 100) == [] and round.line == [pip, bruno]
  expect round.run(0, 121) == :lifted_off
}

test "a swan that's held too long runs out of lake, and letting go then does nothing" {
  var round = two_swans()
  _ = round.hold()
  expect wait(edit round, 305) == [] and wait(edit round, 1) == [:ran_out_of_lake]
  expect round.release() is none
}

test "the leader leaves after its last lap, and each lap has cost 10 km" {
  var round = two_swans()
  _ = wait(edit round, 2999)
  expect not round.is_over() and round.laps_left() == 1 and round.range() == 980
  _ = wait(edit round, 500)
  expect round.is_over() and round.laps_left() == 0 and round.range() == 970
  expect round.hold() is none
}

test "the flock can leave early, but not while a swan is on its way" {
  var round = two_swans()
  _ = round.run(388, 229)
  round.leave_early()
  expect not round.is_over()
  _ = wait(edit round, 100)
  round.leave_early()
  expect round.is_over() and round.line == [bruno]
}

// On a lake of 97 m, Bruno is let go within reach of the last place on the high wing.
fn long_run(laps: u8, after: Int) -> Round {
  var round = Round(9700, laps, Formation(greta), [bruno])
  hold_at(edit round, after, 410)
  round
}

test "a gap isn't shown if the leader will have left before the swan can climb to it" {
  var round = long_run(1, each(491, 494))
  expect round.destination() is none
  expect round.release() == :lifted_off and round.destination() is none
  expect wait(edit round, 100) == [] and round.is_leader_spent() and round.line == [bruno]
}

test "that gap is shown and taken if the climb ends on the last tick, or another lap is left" {
  (laps, after) = each((1, 490), (2, 494))
  var round = long_run(u8(laps), after)
  expect round.destination() == :high_4
  _ = round.release()
  expect wait(edit round, 100) == [:joined(:high_4, false)]
}

type Step = hold | release | call_off | call(is_pip: Bool) | wait(u8) | wait_for_flock

test "no swan is lost or doubled, whatever the player does" (steps: List<Step>) {
  var round = Round(7000, 9, Formation(greta), [pip, bruno])
  for step in steps {
    match step {
      :hold => _ = round.hold()
      :release => _ = round.release()
      :call_off => round.call_off()
      :call(is_pip) => round.call(if is_pip { pip } else { bruno })
      :wait(ticks) => _ = wait(edit round, ticks)
      :wait_for_flock => _ = round.run((400 - round.ticks).floor_mod(lap_ticks), 240)
    }

    names =
      round.formation.members.map(member => member.swan.name) + round.line.map(swan => swan.name)
    expect names.sorted() == ["Bruno", "Greta", "Pip"]
  }
}

// Whether a gap would ever light up for a swan. This tries every run, at every moment of a lap at
// which the flock is anywhere near.
fn could_join(swan: Swan, flock: Formation, lake_length: Int) -> Bool {
  for held in 0..500 {
    run = run_after(held)
    if run > lake_length { break }
    height = swan.climb_after(run) else continue
    for moment in 0..lap_ticks {
      behind = circuit.behind_leader(moment, run)
      if -1000 < behind < 5000 and flock.place_for(swan, Spot { behind, height }) is not none {
        return true
      }
    }
  }

  false
}

type LakeLength = Int where 2000 <= it <= 9000

test "the flock circles, at 10 km a lap, just if some swan could still join it" (
  length: LakeLength,
  weights: (Kilograms, Kilograms),
  open: (Place, Place),
) {
  var flock = Formation(greta)
  for place in Place.all[1..] {
    if place != open.0 and place != open.1 { _ = flock.admit(pip, place.spot()) }
  }

  line = [weights.0, weights.1].map(kilograms => Swan { name: "", kilograms })
  has_hope = line.any(swan => could_join(swan, flock, length))
  var round = Round(length, 3, flock, line)
  fresh = round.range()
  _ = wait(edit round, lap_ticks)
  expect round.is_over() == not has_hope
  expect round.range() == if has_hope { fresh - 10 } else { fresh }
}
