// What it means for a range to be still in prospect, and why one that isn't can't come back.
// outlook.stet works the same thing out quickly. Nothing here is part of the page.
import ./chance
import ./effort
import ./formation { Formation, Member }
import ./outlook { lightest, order }
import ./place { Place }
import ./round { Round }
import ./swan { Swan }

// The kilograms that fly in a place.
pub spec fn load(members: [Member], place: Place) -> Int {
  members.sum(member => if member.place == place { member.swan.kilograms } else { 0 })
}

// A flock whose first few places are settled. They leave this many swans of each weight waiting,
// and this many birds in an unbroken line ahead of the next place.
pub spec data Sketch { waiting: List<Int>, line_ahead: Int, weight: Int, work: Int }

pub spec fn first_sketch(formation: Formation, waiting: [Int]) -> Sketch {
  leader = load(formation.members, :lead)
  Sketch { waiting, line_ahead: 1, weight: leader, work: 100 * leader }
}

// The sketch once this many kilograms fly in its next place.
pub spec fn with_load(sketch: Sketch, place: Place, kilograms: Int) -> Sketch {
  saving = if sketch.line_ahead == 0 { 0 } else { 30 + 10 * sketch.line_ahead }
  Sketch {
    waiting: sketch.waiting,
    line_ahead: if place.rank == 4 { 1 } else if kilograms > 0 { sketch.line_ahead + 1 } else { 0 },
    weight: sketch.weight + kilograms,
    work: sketch.work + kilograms * (100 - saving),
  }
}

// The same, for a waiting swan of the `i`th weight.
pub spec fn with_newcomer(sketch: Sketch, place: Place, i: Int) -> Sketch {
  var waiting = sketch.waiting
  waiting[i] -= 1
  with_load(Sketch { ..sketch, waiting }, place, lightest + i)
}

// What stays the same while the places are settled.
pub spec data Setting { formation: Formation, lake_length: Size }

// Whether a place is open, and a swan of the `i`th weight has a chance of it.
pub spec fn is_open_to(setting: Setting, place: Place, i: Int) -> Bool {
  0 <= i < 8
    and load(setting.formation.members, place) == 0
    and chance.has_chance(Swan { name: "", kilograms: lightest + i }, place, setting.lake_length)
}

// Whether the flock could fly this far, if each place from `at` on were either left as it is or
// taken by a waiting swan that can reach it.
pub spec fn can_fly(setting: Setting, at: Int, sketch: Sketch, kilometers: Int) -> Bool {
  decreases 8 - at

  if not (0 <= at < 8) { return kilometers * sketch.work <= 100_000 * sketch.weight }
  place = order[at]
  can_fly(
    setting,
    at + 1,
    with_load(sketch, place, load(setting.formation.members, place)),
    kilometers,
  )
    or any i in 0..sketch.waiting.size {
      is_open_to(setting, place, i)
        and sketch.waiting[i] > 0
        and can_fly(setting, at + 1, with_newcomer(sketch, place, i), kilometers)
    }
}

// Whether one sketch is a way of settling another's next place.
pub spec fn is_step(setting: Setting, place: Place, from: Sketch, to: Sketch) -> Bool {
  to == with_load(from, place, load(setting.formation.members, place))
    or any i in 0..from.waiting.size {
      is_open_to(setting, place, i) and from.waiting[i] > 0 and to == with_newcomer(from, place, i)
    }
}

pub proof fn a_step_is_a_choice(
  setting: Setting,
  at: Int,
  from: Sketch,
  to: Sketch,
  kilometers: Int,
) {
  require 0 <= at < 8 and is_step(setting, order[at], from, to)
  require can_fly(setting, at + 1, to, kilometers)
  claim can_fly(setting, at, from, kilometers)
}

pub proof fn some_choice_flies(setting: Setting, at: Int, from: Sketch, kilometers: Int) {
  require 0 <= at < 8 and can_fly(setting, at, from, kilometers)

  spec place = order[at]
  claim can_fly(
    setting,
    at + 1,
    with_load(from, place, load(setting.formation.members, place)),
    kilometers,
  )
    or any i in 0..from.waiting.size {
      is_open_to(setting, place, i)
        and from.waiting[i] > 0
        and can_fly(setting, at + 1, with_newcomer(from, place, i), kilometers)
    }
}

// Whether one sketch has all of another's swans waiting, and does no more work for the same weight.
pub spec fn is_as_good(sketch: Sketch, other: Sketch) -> Bool {
  sketch.line_ahead == other.line_ahead
    and sketch.weight == other.weight
    and sketch.work <= other.work
    and sketch.waiting.size == 8
    and other.waiting.size == 8
    and every i in 0..8 { sketch.waiting[i] >= other.waiting[i] }
}

pub proof fn as_good_flies_as_far(
  setting: Setting,
  at: Int,
  better: Sketch,
  worse: Sketch,
  kilometers: Int,
) {
  require 0 <= at <= 8 and is_as_good(better, worse) and kilometers >= 0
  require can_fly(setting, at, worse, kilometers)
  claim can_fly(setting, at, better, kilometers)

  decreases 8 - at

  if at == 8 { return }
  place = order[at]
  held = load(setting.formation.members, place)
  if can_fly(setting, at + 1, with_load(worse, place, held), kilometers) {
    as_good_flies_as_far(
      setting,
      at + 1,
      with_load(better, place, held),
      with_load(worse, place, held),
      kilometers,
    )
    return
  }

  prove every i in 0..8 {
    if can_fly(setting, at + 1, with_newcomer(worse, place, i), kilometers) {
      can_fly(setting, at + 1, with_newcomer(better, place, i), kilometers)
    }
  } by {
    as_good_flies_as_far(
      setting,
      at + 1,
      with_newcomer(better, place, i),
      with_newcomer(worse, place, i),
      kilometers,
    )
  }
}

// Whatever a flock could do once a swan of the `joiner`th weight has taken the `taken`th place, it
// could do before.
pub proof fn joining_opens_nothing(
  before: Setting,
  after: Setting,
  taken: Int,
  joiner: Int,
  at: Int,
  early: Sketch,
  late: Sketch,
  kilometers: Int,
) {
  require after.lake_length == before.lake_length
  require 0 <= at <= 8 and 0 <= taken < 8 and is_open_to(before, order[taken], joiner)
  require every place: Place {
    load(after.formation.members, place)
      == if place == order[taken] {
        lightest + joiner
      } else {
        load(before.formation.members, place)
      }
  }

  require is_as_good(early, late) and kilometers >= 0 and late.waiting[joiner] >= 0
  require at > taken or early.waiting[joiner] > late.waiting[joiner]
  require can_fly(after, at, late, kilometers)
  claim can_fly(before, at, early, kilometers)

  decreases 8 - at

  if at == 8 { return }
  place = order[at]
  held = load(after.formation.members, place)
  if can_fly(after, at + 1, with_load(late, place, held), kilometers) {
    next = if at == taken {
      with_newcomer(early, place, joiner)
    } else {
      with_load(early, place, held)
    }

    joining_opens_nothing(
      before,
      after,
      taken,
      joiner,
      at + 1,
      next,
      with_load(late, place, held),
      kilometers,
    )
    a_step_is_a_choice(before, at, early, next, kilometers)
    return
  }

  prove every i in 0..8 {
    if at != taken
        and late.waiting[i] > 0
        and can_fly(after, at + 1, with_newcomer(late, place, i), kilometers) {
      can_fly(before, at + 1, with_newcomer(early, place, i), kilometers)
    }
  } by {
    joining_opens_nothing(
      before,
      after,
      taken,
      joiner,
      at + 1,
      with_newcomer(early, place, i),
      with_newcomer(late, place, i),
      kilometers,
    )
  }
}

// How many swans there are of each weight.
pub spec fn counts(line: [Swan]) -> List<Int> {
  List.filled_by(8, i => line.count(swan => swan.kilograms == lightest + i))
}

pub spec fn setting_of(round: Round) -> Setting {
  Setting { formation: round.formation, lake_length: round.lake_length }
}

// Whether a round's flock could fly this far, before any laps are taken off.
pub spec fn is_in_prospect(round: Round, kilometers: Int) -> Bool {
  can_fly(setting_of(round), 0, first_sketch(round.formation, counts(round.line)), kilometers)
}

pub proof fn order_opens_nothing(before: Round, after: Round, kilometers: Int) {
  require identical(after.formation, before.formation) and is_permutation(after.line, before.line)
  require after.lake_length == before.lake_length
  claim is_in_prospect(after, kilometers) == is_in_prospect(before, kilometers)

  prove counts(after.line) == counts(before.line)
}

pub proof fn a_newcomer_opens_nothing(before: Round, after: Round, place: Place, kilometers: Int) {
  require before.line.size > 0 and is_permutation(after.line, before.line[1..])
  require after.formation.members
    == before.formation.members + [Member { swan: before.line[0], place }]
  require after.lake_length == before.lake_length and kilometers >= 0
  require not before.formation.is_taken(place)
    and chance.has_chance(before.line[0], place, before.lake_length)
  claim if is_in_prospect(after, kilometers) { is_in_prospect(before, kilometers) }

  if not is_in_prospect(after, kilometers) { return }
  joiner = before.line[0].kilograms - lightest
  only_a_taken_place_has_a_load(before.formation.members, place)
  early = first_sketch(before.formation, counts(before.line))
  late = first_sketch(after.formation, counts(after.line))
  prove every i in 0..8 {
    early.waiting[i] == late.waiting[i] + if i == joiner { 1 } else { 0 }
  }

  joining_opens_nothing(
    setting_of(before),
    setting_of(after),
    position(place),
    joiner,
    0,
    early,
    late,
    kilometers,
  )
}

// The sketch in which the first `at` places are left as they are.
spec fn as_it_is(formation: Formation, waiting: [Int], at: Int) -> Sketch {
  if not (0 < at <= 8) { return first_sketch(formation, waiting) }
  with_load(
    as_it_is(formation, waiting, at - 1),
    order[at - 1],
    load(formation.members, order[at - 1]),
  )
}

// A flock can always fly as it is.
pub proof fn its_own_range_is_in_prospect(setting: Setting, waiting: [Int], kilometers: Int) {
  require 0 <= kilometers <= effort.fresh_range(setting.formation)
  claim can_fly(setting, 0, first_sketch(setting.formation, waiting), kilometers)

  the_sums_agree(setting.formation, waiting)
  leaving_places_is_a_choice(setting, waiting, 8, kilometers)
}

proof fn leaving_places_is_a_choice(setting: Setting, waiting: [Int], at: Int, kilometers: Int) {
  require 0 <= at <= 8
    and can_fly(setting, at, as_it_is(setting.formation, waiting, at), kilometers)
  claim can_fly(setting, 0, first_sketch(setting.formation, waiting), kilometers)

  if at > 0 {
    leaving_places_is_a_choice(setting, waiting, at - 1, kilometers)
  }
}

// The sums over the first `at` places and the lead.
spec fn weight_up_to(members: [Member], at: Int) -> Int {
  members.sum(member => if position(member.place) < at { member.swan.kilograms } else { 0 })
}

spec fn work_up_to(formation: Formation, members: [Member], at: Int) -> Int {
  members.sum(member => if position(member.place) < at {
    member.swan.kilograms * (100 - effort.saving(formation, member.place))
  } else {
    0
  })
}

// Where a place comes in the order of settling.
pub spec fn position(place: Place) -> Int {
  claim if place == :lead { result == -1 } else { 0 <= result < 8 and order[result] == place }

  place.rank - 1 + if place.side < 0 { 4 } else { 0 }
}

proof fn one_more_place(formation: Formation, members: [Member], place: Place) {
  claim weight_up_to(members, position(place) + 1)
    == weight_up_to(members, position(place)) + load(members, place)
  claim work_up_to(formation, members, position(place) + 1)
    == work_up_to(formation, members, position(place))
      + load(members, place) * (100 - effort.saving(formation, place))

  if members.size > 0 {
    one_more_place(formation, members[..members.size - 1], place)
  }
}

pub proof fn only_a_taken_place_has_a_load(members: [Member], place: Place) {
  claim load(members, place) >= 0
  claim (load(members, place) > 0) == members.any(member => member.place == place)
}

proof fn sums_so_far(formation: Formation, waiting: [Int], at: Int) {
  require 0 <= at <= 8

  spec sketch = as_it_is(formation, waiting, at)
  claim sketch.weight == weight_up_to(formation.members, at)
    and sketch.work == work_up_to(formation, formation.members, at)
  claim at == 8 or sketch.line_ahead == effort.line_ahead(formation, order[at])

  if at == 0 { return }

  sums_so_far(formation, waiting, at - 1)
  one_more_place(formation, formation.members, order[at - 1])
  only_a_taken_place_has_a_load(formation.members, order[at - 1])
}

proof fn the_sums_agree(formation: Formation, waiting: [Int]) {
  spec sketch = as_it_is(formation, waiting, 8)
  claim sketch.weight == effort.weight(formation) and sketch.work == effort.work(formation)

  sums_so_far(formation, waiting, 8)
}
