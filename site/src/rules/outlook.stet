// The best range that a flock could still have, which says what stars are lost.
//
// Eight swans can fill eight places in over a million ways, so they aren't all tried. The places
// are settled one at a time, and of the plans that leave the same choices, only the best is kept.
import ./chance
import ./effort
import ./formation { Formation }
import ./place { Place }
import ./round { Round }
import ./swan { Swan }

// Down one wing and then the other, so that each bird's saving is known when its place is settled.
const order = [Place.high_1, :high_2, :high_3, :high_4, :low_1, :low_2, :low_3, :low_4]

const lightest = 6

// How many swans there are of each weight, from the lightest. Nothing else about them matters here.
pub type Tally = [Int; 8]

pub fn tally(line: [Swan]) -> Tally {
  var counts = [0; 8]
  for swan in line { counts[swan.kilograms - lightest] += 1 }
  counts
}

// The places that are settled so far. They leave these swans waiting, they have this many birds in
// an unbroken line ahead of the next place, and their birds weigh this much.
data Plan { waiting: Tally, line_ahead: Int, weight: Int }

// The best range of a fresh flock, if all, some or none of the waiting swans took open places
// within their reach, one each.
pub fn best_fresh_range(formation: Formation, waiting: Tally, lake_length: Size) -> Int {
  leader = formation.leader().kilograms
  var plans = Map<Plan, Int>()
  plans[Plan { waiting, line_ahead: 1, weight: leader }] = 100 * leader
  for place in order { plans = settle(formation, place, lake_length, plans) }
  var best = 0
  for plan, work in plans {
    best = max(best, effort.lone_kilometers * 100 * plan.weight / work)
  }

  best
}

// Each plan comes with the least work that its birds can do.
fn settle(
  formation: Formation,
  place: Place,
  lake_length: Size,
  plans: Map<Plan, Int>,
) -> Map<Plan, Int> {
  held = formation.members.first_where(member => member.place == place)?.swan.kilograms else 0
  takers = List.filled_by(
    8,
    i => held == 0
      and chance.can_reach(Swan { name: "", kilograms: lightest + i }, place, lake_length),
  )
  var longer = Map<Plan, Int>()
  for plan, work in plans {
    keep(edit longer, place, plan, work, held)
    for i in 0..8 {
      if takers[i] and plan.waiting[i] > 0 {
        var fewer = copy plan
        fewer.waiting[i] -= 1
        keep(edit longer, place, fewer, work, lightest + i)
      }
    }
  }

  longer
}

fn keep(edit plans: Map<Plan, Int>, place: Place, plan: Plan, work: Int, kilograms: Int) {
  line_ahead = if place.rank == 4 { 1 } else if kilograms > 0 { plan.line_ahead + 1 } else { 0 }
  more_work = work + kilograms * (100 - effort.saving_behind(plan.line_ahead))
  edit least =
    plans.get_or_insert(Plan { ..plan, line_ahead, weight: plan.weight + kilograms }, more_work)
  least = min(least, more_work)
}

// The laps flown so far are taken off, and none to come.
pub fn best_range(round: Round) -> Int {
  round.less_laps(best_fresh_range(round.formation, tally(round.line), round.lake_length))
}
