// What the page says about each thing that happens.
import ./rules/effort
import ./rules/lakes { Lake }
import ./rules/place { Place, Spot }
import ./rules/round { Event, Round, kilometers_a_clean_join, kilometers_a_lap }

// The low wing also crosses the line on its way back, so the direction matters.
pub const start_cue = "crosses the start line from the left"

pub fn opening(lake: Lake) -> Text {
  if lake != :dawn { return lakes.advice(lake) }
  "Hold the button or Space just as a green gap {start_cue}."
}

// Why the flock has stopped circling.
pub fn farewell(round: Round) -> Text {
  if round.line.is_empty() { return "Every swan has a place." }
  if not round.can_anyone_join() { return "No swan on the lake can reach a gap." }
  if round.is_leader_spent() {
    "{round.formation.leader().name} can circle no longer."
  } else {
    "The flock sets off early."
  }
}

// `round` is as the event has left it. If this is none, the last remark still stands.
pub fn remark(round: Round, event: Event) -> Text? {
  match event {
    :started => "Keep holding, and let go when the ring is on a gap."
    :lifted_off => "{round.line[0].name} is off the water…"
    :let_go_too_soon => "Too short a run. {round.line[0].name} needs {round.line[0].run_needed() / 100} m of lake to fly."
    :ran_out_of_lake => "{round.line[0].name} ran out of lake. Let go before the reeds."
    :joined(place, false) => welcome(round, place)
    :joined(place, true) =>
      "{welcome(round, place)} A clean join, worth {kilometers_a_clean_join} km."
    :found_no_place(spot) => "{round.line[0].name} returns to the lake. {advice(round, spot)}"
    :splashed_down => none
  }
}

fn welcome(round: Round, place: Place) -> Text {
  formation = round.formation
  name = formation.members[formation.members.size - 1].swan.name
  saving = effort.saving(formation, place)
  arrival = if saving > 0 {
    "{name} is {place.label}, and saves {saving}%."
  } else {
    "{name} is {place.label}, but saves nothing behind a gap."
  }

  follower =
    formation.members.first_where(member => member.place.ahead() == place) else return arrival
  "{arrival} {follower.swan.name} is sheltered now."
}

// Takes the nearest gap that the swan can climb to as the one to aim for, and names the larger
// mistake.
fn advice(round: Round, spot: Spot) -> Str {
  swan = round.line[0]
  highest = swan.climb_after(round.lake_length) else panic("this swan has just flown")
  nearest = round.formation.nearest_open(spot) else return "The flock is full."
  low_enough = Place.all.filter(place => round.is_gap_for(swan, place))
  gap = low_enough.min_by(place => place.squared_distance(spot))?.spot()
    else return "Every open gap is too high for so heavy a bird."

  // A swan that came up right under a gap was surely meant for that one.
  is_under_nearest =
    (spot.behind - nearest.spot().behind).abs() <= nearest.spot().height - spot.height
  if is_under_nearest and not low_enough.has(nearest) {
    return "That gap is too high for so heavy a bird on this lake."
  }

  // It's no mistake to stay below a height that the lake is too short for.
  (late, high) = (spot.behind - gap.behind, spot.height - min(gap.height, highest))
  if late.abs() > high.abs() {
    return if late > 0 {
      "The gap had gone by, so start sooner."
    } else {
      "The gap hadn't come yet, so start later."
    }
  }

  if high > 0 {
    "That was above the gap, so let go sooner."
  } else {
    "That was below the gap, so hold for longer."
  }
}

// The last landmark that the flock reached, and how far short of the next it came down.
pub fn verdict(lake: Lake, kilometers: Int) -> Text {
  reached = lake.landmarks().last_where(landmark => landmark.kilometers <= kilometers)
  missed = lake.landmarks().first_where(landmark => landmark.kilometers > kilometers)
  next = missed else return "The flock flew all the way to {reached?.name else "its home"}."
  shortfall = "came down {next.kilometers - kilometers} km short of {next.name}"
  if reached is some(last) {
    "The flock passed {last.name}, and {shortfall}."
  } else {
    "The flock {shortfall}."
  }
}

// How the distance comes about.
pub fn sums(round: Round) -> Text {
  fresh = effort.fresh_range(round.formation)
  var words = "A shared effort of {effort.shared_effort(round.formation)}% is good for {fresh.with_commas()} km"
  (laps, joins) = (round.laps_flown(), round.clean_joins)
  if laps > 0 {
    words += ", less {kilometers_a_lap * laps} km for {laps.with_noun("lap", "laps")} of circling"
  }

  if joins > 0 {
    words += ", plus {round.bonus()} km for {joins.with_noun("clean join", "clean joins")}"
  }

  "{words}."
}

// The picture in words, for someone who can't see it.
pub fn describe(round: Round) -> Text {
  flying = round.formation.members.map(member => {
    if member.place == :lead {
      "{member.swan.name} leads."
    } else {
      "{member.swan.name} is {member.place.label}."
    }
  })

  "{flying.join(" ")} {round.line.size.with_noun("swan has", "swans have")} no place."
}
