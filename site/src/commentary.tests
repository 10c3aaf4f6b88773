import ./rules/circuit
import ./rules/formation { Formation }
import ./rules/pilot { after_runs, after_sending }
import ./rules/round { climb_ticks }
import ./rules/swan { Kilograms, Swan, run_after }

fn on_joining(lake: Lake, place: Place, is_clean: Bool = false) -> Text? {
  remark(after_sending(lake.new_round(), [place]), :joined(place, is_clean))
}

test "a welcome says what the swan saves, and whom it shelters" {
  expect on_joining(:dawn, :low_1) == "Pip is first on the low wing, and saves 40%."
  expect on_joining(:dawn, :low_2)
    == "Pip is second on the low wing, but saves nothing behind a gap."
  expect on_joining(:willow, :high_1)
    == "Fern is first on the high wing, and saves 40%. Hazel is sheltered now."
}

test "a welcome ends with the clean join, after all the rest" {
  expect on_joining(:dawn, :high_3, is_clean: true)
    == "Pip is third on the high wing, but saves nothing behind a gap. A clean join, worth 10 km."
  expect on_joining(:willow, :high_1, is_clean: true)
    == "Fern is first on the high wing, and saves 40%. Hazel is sheltered now. A clean join, worth 10 km."
}

test "advice after a miss points toward the nearest gap" {
  round = Lake.dawn.new_round()
  expect advice(round, Spot { behind: -2000, height: 3600 }).ends_with("start later.")
  expect advice(round, Spot { behind: 6000, height: 4000 }).ends_with("start sooner.")
  expect advice(round, Spot { behind: 950, height: 4900 }).ends_with("let go sooner.")
  expect advice(round, Spot { behind: 950, height: 1600 }).ends_with("hold for longer.")
}

test "a bird that can't climb to a gap isn't told to hold for longer" {
  round = after_sending(Lake.tarn.new_round(), [:low_2, :low_1])
  expect round.line[0].name == "Bruno"
  expect advice(round, Spot { behind: 950, height: 2600 }).starts_with("That gap is too high")
}

// Presses as soon as a run of this many ticks will end this far behind the leader, and returns
// what's said at the top of the climb.
fn on_missing(take round: Round, held: Int, behind: Int) -> Text? {
  pilot.wait_until(edit round, now => {
    (circuit.behind_leader(now.ticks + held, run_after(held)) - behind).abs() <= 13
  })

  pilot.hold_at(edit round, round.ticks, held)
  _ = round.release()
  _ = pilot.wait(edit round, climb_ticks - 1)
  event = try round.tick()
  remark(round, event)
}

test "a bird that has used the whole lake isn't told to hold for longer" {
  round = after_sending(Lake.aurora.new_round(), [:high_1])
  expect run_after(321) == round.lake_length
  expect on_missing(round, 321, 2300)
    == "Bjorn returns to the lake. The gap had gone by, so start sooner."
}

test "a bird that can't climb to any gap isn't told to change its timing" {
  // Bruno misses the high wing, while the others fill the low one. Edda misses too, so the flock
  // circles on for her.
  round = after_sending(Lake.tarn.new_round(), [:low_2, :low_1, :high_1, :low_3, :high_2])
  expect on_missing(round, 280, each(-3000, 7000))
    == "Bruno returns to the lake. Every open gap is too high for so heavy a bird."
}

// The height of each climb that a swan can really make on a lake, from the lowest.
fn climbs(swan: Swan, lake: Lake) -> List<Int> {
  runs = List.filled_by(500, ticks => run_after(ticks)).filter(run => run <= lake.length)
  runs.filter_map(run => swan.climb_after(run))
}

// `gaps` are the open places that some run would get the swan to.
fn is_sound(words: Str, round: Round, spot: Spot, gaps: [Place], highest: Int) -> Bool {
  if gaps.is_empty() { return words.starts_with("Every open gap is too high") }
  if words.starts_with("That gap is too high") {
    return round.formation.nearest_open(spot) is some(nearest) and not gaps.has(nearest)
  }

  gaps.map(place => place.spot()).any(gap => {
    words.ends_with("start sooner.") and gap.behind < spot.behind
      or words.ends_with("start later.") and gap.behind > spot.behind
      or words.ends_with("let go sooner.") and gap.height < spot.height
      or words.ends_with("hold for longer.") and min(gap.height, highest) > spot.height
  })
}

test "advice is always something that the swan can do, toward a gap that it can get" (
  lake: Lake,
  kilograms: Kilograms,
  taken: List<Place>,
) {
  swan = Swan { name: "", kilograms }
  var formation = Formation(swan)
  for place in taken {
    if formation.members.size < 8 { _ = formation.admit(swan, place.spot()) }
  }

  round = Round(lake.length, lake.laps, formation, [swan])
  heights = climbs(swan, lake)
  highest = heights[heights.size - 1]
  gaps = Place.all.filter(place => heights.any(height => {
    formation.place_for(swan, Spot { ..place.spot(), height }) == place
  }))

  for height in heights.reversed().chunks(20).map(chunk => chunk[0]) {
    for behind in -1500..6000 by 75 {
      spot = Spot { behind, height }
      if formation.place_for(swan, spot) is none {
        expect is_sound(advice(round, spot), round, spot, gaps, highest)
      }
    }
  }
}

test "the verdict names the last landmark reached, and the next" {
  expect verdict(:dawn, 1199) == "The flock came down 1 km short of Heron Marsh."
  expect verdict(:dawn, 1400)
    == "The flock passed Tern Sands, and came down 90 km short of Seal Bay."
  expect verdict(:dawn, 1490) == "The flock flew all the way to Seal Bay."
}

test "the sum ends with the clean joins, if there are any" {
  expect sums(after_runs(:dawn, [(380, 245)])) == "A shared effort of 84% is good for 1,197 km."
  expect sums(after_runs(:dawn, [(392, 245)]))
    == "A shared effort of 84% is good for 1,197 km, plus 10 km for 1 clean join."
  expect sums(after_runs(:dawn, [(396, 245), (1429, 279), (2461, 313)]))
    == "A shared effort of 64% is good for 1,559 km, less 20 km for 2 laps of circling."
  expect sums(after_runs(:dawn, [(386, 245), (1419, 279), (2451, 313)]))
    == "A shared effort of 64% is good for 1,559 km, less 20 km for 2 laps of circling, plus 30 km for 3 clean joins."
}

// layout.tests tries the dashboard with this one.
pub const longest_remark = "Barnaby is second on the high wing, but saves nothing behind a gap. Sedge is sheltered now. A clean join, worth 10 km."

test "no remark is longer than the one that the layout is tried with" {
  lake = Lake.all[each(0..Lake.all.size)]
  expect opening(lake).size <= longest_remark.size
  flying = lake.new_round().formation.members[1..].map(member => member.swan)
  for swan in lake.swans() {
    for follower in (lake.swans() + flying).filter(other => other != swan) {
      for behind in Place.all[3..] {
        place = behind.ahead() else panic("only the lead has nothing ahead")
        var flock = Formation(swan)
        _ = flock.admit(follower, behind.spot())
        _ = flock.admit(swan, place.spot())
        round = Round(lake.length, lake.laps, flock, [swan])
        miss = Event.found_no_place(Spot { ..behind.spot(), height: 1500 })
        for event in [miss, :joined(place, true), :started, :let_go_too_soon, :ran_out_of_lake] {
          expect (remark(round, event) else "").size <= longest_remark.size
        }
      }
    }
  }
}
