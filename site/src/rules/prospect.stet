// What it means for a range to be still in prospect, and why one that isn't can't come back.
// outlook.stet works the same thing out quickly. Nothing here is part of the page.
import ./chance
import ./effort
import ./formation { Formation, Member }
import ./outlook { order, weight_count }
import ./place { Place }
import ./round { Round }
import ./swan { Swan, lightest }

// The kilograms that fly in a place.
pub spec fn load(members: [Member], place: Place) -> Int {
  members.sum(member => if member.place == place { member.swan.kilograms } else { 0 })
}

// A flock whose first few places are settled. They leave this many swans of each weight waiting,
// and this many birds in an unbroken line ahead of the next place.
pub spec data Sketch {
  waiting: List<Int>,
  line_ahead: Int,
  weight: Int,
  work: Int,
  clean_joins: Int,
}

pub spec fn first_sketch(formation: Formation, waiting: [Int], clean_joins: Int) -> Sketch {
  leader = load(formation.members, :lead)
  Sketch { waiting, line_ahead: 1, weight: leader, work: 100 * leader, clean_joins }
}

// The sketch once this many kilograms fly in its next place.
pub spec fn with_load(sketch: Sketch, place: Place, kilograms: Int) -> Sketch {
  saving = if sketch.line_ahead == 0 { 0 } else { 30 + 10 * sketch.line_ahead }
  Sketch {
    ..sketch,
    line_ahead: if place.rank == 4 { 1 } else if kilograms > 0 { sketch.line_ahead + 1 } else { 0 },
    weight: sketch.weight + kilograms,
    work: sketch.work + kilograms * (100 - saving),
  }
}

// The same, for a waiting swan of the `i`th weight.
pub spec fn with_swan(sketch: Sketch, place: Place, i: Int, is_clean: Bool) -> Sketch {
  var waiting = sketch.waiting
  waiting[i] -= 1
  clean_joins = sketch.clean_joins + if is_clean { 1 } else { 0 }
  with_load(Sketch { ..sketch, waiting, clean_joins }, place, lightest + i)
}

// A newcomer is taken to join cleanly if it has any chance to.
pub spec fn with_newcomer(setting: Setting, sketch: Sketch, place: Place, i: Int) -> Sketch {
  with_swan(sketch, place, i, is_clean_for(setting, place, i))
}

pub spec fn is_clean_for(setting: Setting, place: Place, i: Int) -> Bool {
  opaque

  0 <= i < weight_count
    and chance.has_clean_chance(
      Swan { name: "", kilograms: lightest + i },
      place,
      setting.lake_length,
    )
}

// What stays the same while the places are settled.
pub spec data Setting { formation: Formation, lake_length: Size }

// Whether a place is open, and a swan of the `i`th weight has a chance of it.
pub spec fn is_open_to(setting: Setting, place: Place, i: Int) -> Bool {
  0 <= i < weight_count
    and load(setting.formation.members, place) == 0
    and chance.has_chance(Swan { name: "", kilograms: lightest + i }, place, setting.lake_length)
}

// Whether a finished flock's shared effort is good for the distance that its clean joins leave.
spec fn flies(sketch: Sketch, kilometers: Int) -> Bool {
  rest = kilometers - 10 * sketch.clean_joins
  rest <= 0 or rest * sketch.work <= 100_000 * sketch.weight
}

// Whether the flock could fly this far, if each place from `at` on were either left as it is or
// taken by a waiting swan that can reach it.
pub spec fn can_fly(setting: Setting, at: Int, sketch: Sketch, kilometers: Int) -> Bool {
  decreases order.size - at

  if not (0 <= at < order.size) { return flies(sketch, kilometers) }
  place = order[at]
  can_fly(
    setting,
    at + 1,
    with_load(sketch, place, load(setting.formation.members, place)),
    kilometers,
  )
    or any i in 0..sketch.waiting.size {
      is_open_to(setting, place, i)
        and sketch.waiting[i] > 0
        and can_fly(setting, at + 1, with_newcomer(setting, sketch, place, i), kilometers)
    }
}

// Whether one sketch is a way of settling another's next place.
pub spec fn is_step(setting: Setting, place: Place, from: Sketch, to: Sketch) -> Bool {
  to == with_load(from, place, load(setting.formation.members, place))
    or any i in 0..from.waiting.size {
      is_open_to(setting, place, i)
        and from.waiting[i] > 0
        and to == with_newcomer(setting, from, place, i)
    }
}

pub proof fn a_step_is_a_choice(
  setting: Setting,
  at: Int,
  from: Sketch,
  to: Sketch,
  kilometers: Int,
) {
  require 0 <= at < order.size and is_step(setting, order[at], from, to)
  require can_fly(setting, at + 1, to, kilometers)
  claim can_fly(setting, at, from, kilometers)
}

pub proof fn some_choice_flies(setting: Setting, at: Int, from: Sketch, kilometers: Int) {
  require 0 <= at < order.size and can_fly(setting, at, from, kilometers)

  spec place = order[at]
  claim can_fly(
    setting,
    at + 1,
    with_load(from, place, load(setting.formation.members, place)),
    kilometers,
  )
    or any i in 0..from.waiting.size {
      is_open_to(setting, place, i)
        and from.waiting[i] > 0
        and can_fly(setting, at + 1, with_newcomer(setting, from, place, i), kilometers)
    }

  prove can_fly(setting, at, from, kilometers) by {
    unfold can_fly(setting, at, from, kilometers) 1
  }
}

// Whether one sketch has all of another's swans waiting, does no more work for the same weight, and
// has at least as many clean joins.
pub spec fn is_as_good(sketch: Sketch, other: Sketch) -> Bool {
  sketch.line_ahead == other.line_ahead
    and sketch.weight == other.weight
    and sketch.weight >= 0
    and sketch.clean_joins >= other.clean_joins
    and sketch.work <= other.work
    and sketch.waiting.size == weight_count
    and other.waiting.size == weight_count
    and every i in 0..weight_count { sketch.waiting[i] >= other.waiting[i] }
}

pub proof fn as_good_flies_as_far(
  setting: Setting,
  at: Int,
  better: Sketch,
  worse: Sketch,
  kilometers: Int,
) {
  require 0 <= at <= order.size and is_as_good(better, worse) and kilometers >= 0
  require can_fly(setting, at, worse, kilometers)
  claim can_fly(setting, at, better, kilometers)

  decreases order.size - at

  if at == order.size { return }
  place = order[at]
  held = load(setting.formation.members, place)
  if can_fly(setting, at + 1, with_load(worse, place, held), kilometers) {
    as_good_flies_as_far(
      setting,
      at + 1,
      with_load(better, place, held),
      with_load(worse, place, held),
      kilometers,
    )
    return
  }

  prove every i in 0..weight_count {
    if can_fly(setting, at + 1, with_newcomer(setting, worse, place, i), kilometers) {
      can_fly(setting, at + 1, with_newcomer(setting, better, place, i), kilometers)
    }
  } by {
    as_good_flies_as_far(
      setting,
      at + 1,
      with_newcomer(setting, better, place, i),
      with_newcomer(setting, worse, place, i),
      kilometers,
    )
  }
}

// Whatever a flock could do once a swan of the `joiner`th weight has taken the `taken`th place, it
// could do before.
pub proof fn joining_opens_nothing(
  before: Setting,
  after: Setting,
  taken: Int,
  joiner: Int,
  at: Int,
  early: Sketch,
  late: Sketch,
  kilometers: Int,
) {
  require after.lake_length == before.lake_length
  require 0 <= at <= order.size
    and 0 <= taken < order.size
    and is_open_to(before, order[taken], joiner)
  require every place: Place {
    load(after.formation.members, place)
      == if place == order[taken] {
        lightest + joiner
      } else {
        load(before.formation.members, place)
      }
  }

  // Until the swan's place is settled, `early` may be behind by the clean join that it can make
  // there.
  spec owed = if at <= taken and is_clean_for(before, order[taken], joiner) { 1 } else { 0 }

  require is_as_good(Sketch { ..early, clean_joins: early.clean_joins + owed }, late)
  require kilometers >= 0 and late.waiting[joiner] >= 0
  require at > taken or early.waiting[joiner] > late.waiting[joiner]
  require can_fly(after, at, late, kilometers)

  claim can_fly(before, at, early, kilometers)

  decreases order.size - at

  if at == order.size { return }
  place = order[at]
  held = load(after.formation.members, place)
  if can_fly(after, at + 1, with_load(late, place, held), kilometers) {
    next = if at == taken {
      with_newcomer(before, early, place, joiner)
    } else {
      with_load(early, place, held)
    }

    joining_opens_nothing(
      before,
      after,
      taken,
      joiner,
      at + 1,
      next,
      with_load(late, place, held),
      kilometers,
    )
    a_step_is_a_choice(before, at, early, next, kilometers)
    return
  }

  prove every i in 0..weight_count {
    if at != taken
        and late.waiting[i] > 0
        and can_fly(after, at + 1, with_newcomer(after, late, place, i), kilometers) {
      can_fly(before, at + 1, with_newcomer(before, early, place, i), kilometers)
    }
  } by {
    joining_opens_nothing(
      before,
      after,
      taken,
      joiner,
      at + 1,
      with_newcomer(before, early, place, i),
      with_newcomer(after, late, place, i),
      kilometers,
    )
  }
}

// How many swans there are of each weight.
pub spec fn counts(line: [Swan]) -> List<Int> {
  List.filled_by(weight_count, i => line.count(swan => swan.kilograms == lightest + i))
}

pub spec fn setting_of(round: Round) -> Setting {
  Setting { formation: round.formation, lake_length: round.lake_length }
}

// Whether a round's flock could fly this far, before any laps are taken off.
pub spec fn is_in_prospect(round: Round, kilometers: Int) -> Bool {
  can_fly(
    setting_of(round),
    0,
    first_sketch(round.formation, counts(round.line), round.clean_joins),
    kilometers,
  )
}

pub proof fn order_opens_nothing(before: Round, after: Round, kilometers: Int) {
  require identical(after.formation, before.formation) and is_permutation(after.line, before.line)
  require after.lake_length == before.lake_length and after.clean_joins == before.clean_joins
  claim is_in_prospect(after, kilometers) == is_in_prospect(before, kilometers)

  prove counts(after.line) == counts(before.line)
}

pub proof fn a_newcomer_opens_nothing(before: Round, after: Round, place: Place, kilometers: Int) {
  require before.line.size > 0 and is_permutation(after.line, before.line[1..])
  require after.formation.members
    == before.formation.members + [Member { swan: before.line[0], place }]
  require after.lake_length == before.lake_length and kilometers >= 0
  require not before.formation.is_taken(place)
    and chance.has_chance(before.line[0], place, before.lake_length)
  require after.clean_joins == before.clean_joins
    or after.clean_joins == before.clean_joins + 1
      and chance.has_clean_chance(before.line[0], place, before.lake_length)
  claim if is_in_prospect(after, kilometers) { is_in_prospect(before, kilometers) }

  if not is_in_prospect(after, kilometers) { return }
  joiner = before.line[0].kilograms - lightest
  only_a_taken_place_has_a_load(before.formation.members, place)
  early = first_sketch(before.formation, counts(before.line), before.clean_joins)
  late = first_sketch(after.formation, counts(after.line), after.clean_joins)
  prove every i in 0..weight_count {
    early.waiting[i] == late.waiting[i] + if i == joiner { 1 } else { 0 }
  }

  joining_opens_nothing(
    setting_of(before),
    setting_of(after),
    position(place),
    joiner,
    0,
    early,
    late,
    kilometers,
  )
}

// The sketch in which the first `at` places are left as they are.
spec fn as_it_is(formation: Formation, first: Sketch, at: Int) -> Sketch {
  if not (0 < at <= order.size) { return first }
  with_load(
    as_it_is(formation, first, at - 1),
    order[at - 1],
    load(formation.members, order[at - 1]),
  )
}

// A flock can always fly as it is.
pub proof fn its_own_range_is_in_prospect(
  setting: Setting,
  waiting: [Int],
  clean_joins: Int,
  kilometers: Int,
) {
  require 0 <= kilometers <= effort.fresh_range(setting.formation) + 10 * clean_joins

  spec first = first_sketch(setting.formation, waiting, clean_joins)
  claim can_fly(setting, 0, first, kilometers)

  the_sums_agree(setting.formation, waiting, clean_joins)
  leaving_places_is_a_choice(setting, first, order.size, kilometers)
}

proof fn leaving_places_is_a_choice(setting: Setting, first: Sketch, at: Int, kilometers: Int) {
  require 0 <= at <= order.size
    and can_fly(setting, at, as_it_is(setting.formation, first, at), kilometers)
  claim can_fly(setting, 0, first, kilometers)

  if at > 0 {
    leaving_places_is_a_choice(setting, first, at - 1, kilometers)
  }
}

// The sums over the first `at` places and the lead.
spec fn weight_up_to(members: [Member], at: Int) -> Int {
  members.sum(member => if position(member.place) < at { member.swan.kilograms } else { 0 })
}

spec fn work_up_to(formation: Formation, members: [Member], at: Int) -> Int {
  members.sum(member => if position(member.place) < at {
    member.swan.kilograms * (100 - effort.saving(formation, member.place))
  } else {
    0
  })
}

// Where a place comes in the order of settling.
pub spec fn position(place: Place) -> Int {
  claim if place == :lead {
    result == -1
  } else {
    0 <= result < order.size and order[result] == place
  }

  place.rank - 1 + if place.side < 0 { 4 } else { 0 }
}

proof fn one_more_place(formation: Formation, members: [Member], place: Place) {
  claim weight_up_to(members, position(place) + 1)
    == weight_up_to(members, position(place)) + load(members, place)
  claim work_up_to(formation, members, position(place) + 1)
    == work_up_to(formation, members, position(place))
      + load(members, place) * (100 - effort.saving(formation, place))

  if members.size > 0 {
    one_more_place(formation, members[..members.size - 1], place)
  }
}

pub proof fn only_a_taken_place_has_a_load(members: [Member], place: Place) {
  claim load(members, place) >= 0
  claim (load(members, place) > 0) == members.any(member => member.place == place)
}

proof fn sums_so_far(formation: Formation, waiting: [Int], clean_joins: Int, at: Int) {
  require 0 <= at <= order.size

  spec sketch = as_it_is(formation, first_sketch(formation, waiting, clean_joins), at)
  claim sketch.weight == weight_up_to(formation.members, at)
    and sketch.work == work_up_to(formation, formation.members, at)
    and sketch.clean_joins == clean_joins
  claim at == order.size or sketch.line_ahead == effort.line_ahead(formation, order[at])

  if at == 0 { return }

  sums_so_far(formation, waiting, clean_joins, at - 1)
  one_more_place(formation, formation.members, order[at - 1])
}

proof fn the_sums_agree(formation: Formation, waiting: [Int], clean_joins: Int) {
  spec sketch = as_it_is(formation, first_sketch(formation, waiting, clean_joins), order.size)
  claim sketch.weight == effort.weight(formation) and sketch.work == effort.work(formation)
  claim sketch.clean_joins == clean_joins

  sums_so_far(formation, waiting, clean_joins, order.size)
}
