// The best range that a flock could still have, which says what stars are lost.
//
// Eight swans can fill eight places in over a million ways, so they aren't all tried. The places
// are settled one at a time, and of the plans that leave the same choices, only the best is kept.
import ./chance
import ./effort
import ./formation { Formation }
import ./place { Place }
import ./prospect {
  Setting, Sketch, can_fly, is_as_good, is_clean_for, is_open_to, is_step, load, with_load,
  with_newcomer, with_swan,
}
import ./round { Round, kilometers_a_clean_join }
import ./swan { Swan, heaviest, lightest }

// Down one wing and then the other, so that each bird's saving is known when its place is settled.
pub const order = [Place.high_1, :high_2, :high_3, :high_4, :low_1, :low_2, :low_3, :low_4]

// A swan weighs a whole number of kilograms, so there are this many weights.
pub const weight_count = heaviest - lightest + 1

// How many swans there are of each weight, from the lightest. Nothing else about them matters here.
pub type Tally = [Int; weight_count]

fn tally(line: [Swan]) -> Tally {
  claim every i in 0..weight_count {
    result[i] == line.count(swan => swan.kilograms == lightest + i)
  }

  var counts = [0; weight_count]
  for i in 0..weight_count {
    counts[i] = line.count(swan => swan.kilograms == lightest + i)
  }

  counts
}

// All that the search depends on. This changes only when a swan joins.
pub data Standing { formation: Formation, waiting: Tally, lake_length: Size, clean_joins: Size }

pub fn Standing.new(round: Round) -> Standing {
  Standing {
    formation: round.formation,
    waiting: tally(round.line),
    lake_length: round.lake_length,
    clean_joins: round.clean_joins,
  }
}

// What the search found. That takes a few milliseconds, so the page keeps an Outlook for as long as
// the round has the same standing.
pub type Outlook { standing: Standing, best_fresh_range: Int }
  claim is_best_fresh_range(@standing, @best_fresh_range)

pub fn Outlook.new(standing: Standing) -> Outlook {
  Outlook { standing, best_fresh_range: search(standing) }
}

// The laps flown so far are taken off, and none to come.
pub fn Outlook.best_range(self, round: Round) -> Int {
  require @standing == Standing(round)
  claim every kilometers: Size {
    prospect.is_in_prospect(round, kilometers) == (kilometers - 10 * round.laps_flown() <= result)
  }

  // So a star that the flock would win by setting off now is never struck out.
  claim result >= round.range()

  spec own = effort.fresh_range(round.formation) + 10 * round.clean_joins
  proof prospect.its_own_range_is_in_prospect(
    prospect.setting_of(round),
    @standing.waiting,
    round.clean_joins,
    own,
  )
  prove effort.fresh_range(round.formation) <= 100_000
  prove 0 <= own <= 100_000 + 10 * round.ticks
  round.less_laps(@best_fresh_range)
}

// Whether a star at this distance is lost.
pub fn Outlook.is_lost(self, round: Round, kilometers: Int) -> Bool {
  require @standing == Standing(round)
  claim if 0 <= kilometers <= u32.max_value() {
    result == not prospect.is_in_prospect(round, kilometers + 10 * round.laps_flown())
  }

  kilometers > @best_range(round)
}

// The places that are settled so far. They leave these swans waiting, they have this many birds in
// an unbroken line ahead of the next place, and their birds weigh this much. `clean_joins` counts
// those that are made already, and those that the newcomers could make.
data Plan { waiting: Tally, line_ahead: Int, weight: Size, clean_joins: Size }

// Each plan comes with the least work that its birds can do.
type Plans = Map<Plan, Work>
type Work = Int where it > 0

// The best range of a fresh flock, if all, some or none of the waiting swans took open places
// within their reach, one each, and did so cleanly wherever they can.
fn search(standing: Standing) -> Int {
  claim is_best_fresh_range(standing, result)

  Standing { formation, waiting, lake_length, clean_joins } = standing
  spec setting = Setting { formation, lake_length }
  spec first = prospect.first_sketch(formation, waiting, clean_joins)
  leader = kilograms_in(formation, :lead)
  var plans = Map<Plan, Work>()
  plans[Plan { waiting, line_ahead: 1, weight: leader, clean_joins }] = 100 * leader
  for at, place in order {
    invariant every kilometers: Size {
      any_can_fly(setting, at, plans, kilometers) == can_fly(setting, 0, first, kilometers)
    }

    longer = settle(formation, place, lake_length, plans)
    prove every kilometers: Size {
      any_can_fly(setting, at + 1, longer, kilometers)
        == any_can_fly(setting, at, plans, kilometers)
    } by {
      settling_keeps_the_best(setting, at, plans, longer, kilometers)
    }

    plans = longer
  }

  best = longest_range(plans)
  prove every kilometers: Size {
    any_can_fly(setting, order.size, plans, kilometers) == (kilometers <= best)
  } by {
    finished_plans_fly_their_range(setting, plans, best, kilometers)
  }

  best
}

spec fn is_best_fresh_range(standing: Standing, best: Int) -> Bool {
  Standing { formation, waiting, lake_length, clean_joins } = standing
  first = prospect.first_sketch(formation, waiting, clean_joins)
  every kilometers: Size {
    can_fly(Setting { formation, lake_length }, 0, first, kilometers) == (kilometers <= best)
  }
}

fn kilograms_in(formation: Formation, place: Place) -> Int {
  claim result == load(formation.members, place)

  formation.members.sum(member => if member.place == place { member.swan.kilograms } else { 0 })
}

spec fn range(plan: Plan, work: Work) -> Int {
  100_000 * plan.weight / work + 10 * plan.clean_joins
}

fn longest_range(plans: Plans) -> Int {
  claim every plan, work in plans { range(plan, work) <= result }
  claim any plan, work in plans { range(plan, work) == result }

  ranges = plans.map((plan, work) => {
    effort.lone_kilometers * 100 * plan.weight / work + kilometers_a_clean_join * plan.clean_joins
  })

  ranges.max() else panic("leaving every swan on the lake is always a plan")
}

fn settle(formation: Formation, place: Place, lake_length: Size, plans: Plans) -> Plans {
  spec setting = Setting { formation, lake_length }
  claim are_steps(setting, place, plans, result)
  claim every plan, work in plans { covers_steps(setting, place, sketch(plan, work), result) }

  held = kilograms_in(formation, place)
  swans = List.filled_by(weight_count, i => Swan { name: "", kilograms: lightest + i })
  takers = swans.map(swan => held == 0 and chance.can_reach(swan, place, lake_length))
  clean = swans.map(swan => chance.can_join_cleanly(swan, place, lake_length))
  prove every i in 0..weight_count { takers[i] == is_open_to(setting, place, i) }
  prove every i in 0..weight_count { clean[i] == is_clean_for(setting, place, i) }
  var longer = Map<Plan, Work>()
  for plan, work in plans {
    invariant every done, its_work in plans {
      _rest.has(done) or covers_steps(setting, place, sketch(done, its_work), longer)
    }

    extend(edit longer, plan, work, place, held, takers, clean)
  }

  longer
}

// Adds each way that a plan can go on: with the place as it is, or with a newcomer in it. For each
// weight, `takers` says whether it can take the place, and `clean` whether it can do so cleanly.
fn extend(
  edit longer: Plans,
  plan: Plan,
  work: Work,
  place: Place,
  held: Int,
  takers: [Bool],
  clean: [Bool],
) {
  require takers.size == weight_count and clean.size == weight_count

  spec from = sketch(plan, work)
  claim is_no_worse(longer, old longer) and covers(longer, with_load(from, place, held))
  claim every i in 0..weight_count {
    if takers[i] and plan.waiting[i] > 0 { covers(longer, with_swan(from, place, i, clean[i])) }
  }

  claim every next, its_work in longer {
    (old longer).get(next) == its_work
      or sketch(next, its_work) == with_load(from, place, held)
      or any i in 0..weight_count {
        takers[i]
          and plan.waiting[i] > 0
          and sketch(next, its_work) == with_swan(from, place, i, clean[i])
      }
  }

  keep(edit longer, plan, work, place, held)
  for i in 0..weight_count {
    if takers[i] and plan.waiting[i] > 0 {
      var fewer = copy plan
      fewer.waiting[i] -= 1
      if clean[i] { fewer.clean_joins += 1 }
      keep(edit longer, fewer, work, place, lightest + i)
    }
  }
}

// Adds the plan that puts this many kilograms in a place, unless there's one like it that does less
// work.
fn keep(edit plans: Plans, plan: Plan, work: Work, place: Place, kilograms: Int) {
  spec added = with_load(sketch(plan, work), place, kilograms)
  claim is_no_worse(plans, old plans) and covers(plans, added)
  claim every next, its_work in plans {
    (old plans).get(next) == its_work or sketch(next, its_work) == added
  }

  line_ahead = if place.rank == 4 { 1 } else if kilograms > 0 { plan.line_ahead + 1 } else { 0 }
  longer = Plan { ..plan, line_ahead, weight: plan.weight + kilograms }
  more_work = work + kilograms * (100 - effort.saving_behind(plan.line_ahead))
  edit least = plans.get_or_insert(longer, more_work)
  least = min(least, more_work)
}

// The rest of this file says why keeping only the best of like plans loses nothing.

spec fn sketch(plan: Plan, work: Work) -> Sketch {
  Sketch {
    waiting: plan.waiting[..],
    line_ahead: plan.line_ahead,
    weight: plan.weight,
    work,
    clean_joins: plan.clean_joins,
  }
}

spec fn any_can_fly(setting: Setting, at: Int, plans: Plans, kilometers: Int) -> Bool {
  any plan, work in plans { can_fly(setting, at, sketch(plan, work), kilometers) }
}

spec fn is_no_worse(plans: Plans, others: Plans) -> Bool {
  every other: Sketch {
    if covers(others, other) { covers(plans, other) }
  }
}

spec fn covers(plans: Plans, other: Sketch) -> Bool {
  any plan, work in plans { is_as_good(sketch(plan, work), other) }
}

// Whether every way of settling a place has a plan that's as good.
spec fn covers_steps(setting: Setting, place: Place, from: Sketch, longer: Plans) -> Bool {
  covers(longer, with_load(from, place, load(setting.formation.members, place)))
    and every i in 0..from.waiting.size {
      if is_open_to(setting, place, i) and from.waiting[i] > 0 {
        covers(longer, with_newcomer(setting, from, place, i))
      }
    }
}

// Whether each of the longer plans is a way of settling a place.
spec fn are_steps(setting: Setting, place: Place, plans: Plans, longer: Plans) -> Bool {
  every next, its_work in longer {
    any plan, work in plans {
      is_step(setting, place, sketch(plan, work), sketch(next, its_work))
    }
  }
}

proof fn settling_keeps_the_best(
  setting: Setting,
  at: Int,
  plans: Plans,
  longer: Plans,
  kilometers: Size,
) {
  require 0 <= at < order.size and are_steps(setting, order[at], plans, longer)
  require every plan, work in plans { covers_steps(setting, order[at], sketch(plan, work), longer) }

  claim any_can_fly(setting, at + 1, longer, kilometers)
    == any_can_fly(setting, at, plans, kilometers)

  prove every plan, work in plans {
    if can_fly(setting, at, sketch(plan, work), kilometers) {
      any_can_fly(setting, at + 1, longer, kilometers)
    }
  } by {
    some_step_flies_as_far(setting, at, sketch(plan, work), longer, kilometers)
  }

  prove every next, its_work in longer {
    every plan, work in plans {
      if is_step(setting, order[at], sketch(plan, work), sketch(next, its_work))
          and can_fly(setting, at + 1, sketch(next, its_work), kilometers) {
        can_fly(setting, at, sketch(plan, work), kilometers)
      }
    }
  } by {
    prospect.a_step_is_a_choice(setting, at, sketch(plan, work), sketch(next, its_work), kilometers)
  }
}

proof fn some_step_flies_as_far(
  setting: Setting,
  at: Int,
  from: Sketch,
  longer: Plans,
  kilometers: Size,
) {
  require 0 <= at < order.size and covers_steps(setting, order[at], from, longer)
  require can_fly(setting, at, from, kilometers)
  claim any_can_fly(setting, at + 1, longer, kilometers)

  prospect.some_choice_flies(setting, at, from, kilometers)
  place = order[at]
  a_cover_flies_as_far(
    setting,
    at + 1,
    longer,
    with_load(from, place, load(setting.formation.members, place)),
    kilometers,
  )

  // The same goes for each newcomer that could take the place.
  prove every i in 0..from.waiting.size {
    if is_open_to(setting, place, i)
        and from.waiting[i] > 0
        and can_fly(setting, at + 1, with_newcomer(setting, from, place, i), kilometers) {
      any_can_fly(setting, at + 1, longer, kilometers)
    }
  } by {
    a_cover_flies_as_far(
      setting,
      at + 1,
      longer,
      with_newcomer(setting, from, place, i),
      kilometers,
    )
  }
}

proof fn a_cover_flies_as_far(
  setting: Setting,
  at: Int,
  plans: Plans,
  other: Sketch,
  kilometers: Size,
) {
  require 0 <= at <= order.size and covers(plans, other)
  claim if can_fly(setting, at, other, kilometers) { any_can_fly(setting, at, plans, kilometers) }

  prove every plan, work in plans {
    if is_as_good(sketch(plan, work), other) and can_fly(setting, at, other, kilometers) {
      can_fly(setting, at, sketch(plan, work), kilometers)
    }
  } by {
    prospect.as_good_flies_as_far(setting, at, sketch(plan, work), other, kilometers)
  }
}

proof fn finished_plans_fly_their_range(
  setting: Setting,
  plans: Plans,
  best: Int,
  kilometers: Size,
) {
  require every plan, work in plans { range(plan, work) <= best }
  require any plan, work in plans { range(plan, work) == best }
  claim any_can_fly(setting, order.size, plans, kilometers) == (kilometers <= best)
}
