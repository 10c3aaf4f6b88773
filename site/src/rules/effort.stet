// What each bird saves, and how far that lets the flock fly.
import ./formation { Formation, Member }
import ./place { Place }

// How far a swan can migrate with no shelter at all.
pub const lone_kilometers = 1000

// How many birds fly in an unbroken line ahead of a place.
pub fn line_ahead(formation: Formation, place: Place) -> Int {
  claim 0 <= result <= place.rank
  claim (result > 0) == (place.ahead() is some(ahead) and formation.is_taken(ahead))

  decreases place.rank

  ahead = place.ahead() else return 0
  if formation.is_taken(ahead) { 1 + line_ahead(formation, ahead) } else { 0 }
}

// Whether one place is somewhere ahead of another on its wing. The lead is ahead on both.
spec fn is_ahead(front: Place, back: Place) -> Bool {
  front.rank < back.rank and (front == :lead or front.side == back.side)
}

// The birds ahead of a place that have no gap between them and it.
spec fn sheltering_birds(formation: Formation, place: Place) -> Int {
  Place.all.count(front => {
    is_ahead(front, place) and formation.is_taken(front) and every between: Place {
      if is_ahead(front, between) and is_ahead(between, place) { formation.is_taken(between) }
    }
  })
}

// The percentage of its effort that a bird saves in this place. It's 40 behind one bird, and the
// rising air builds by 10 for each further bird in the line.
pub fn saving(formation: Formation, place: Place) -> Int {
  // A bird saves energy when another is flying in the place just ahead of it, and only then.
  claim if place.ahead() is some(ahead) and formation.is_taken(ahead) {
    40 <= result <= 70
  } else {
    result == 0
  }

  spec birds = sheltering_birds(formation, place)
  claim result == if birds == 0 { 0 } else { 40 + 10 * (birds - 1) }

  saving_behind(line_ahead(formation, place))
}

// The saving behind an unbroken line of this many birds.
pub fn saving_behind(birds: Int) -> Int {
  if birds == 0 { 0 } else { 30 + 10 * birds }
}

// A heavy bird works harder, so its shelter counts for more.
fn effort(formation: Formation, member: Member) -> Int {
  member.swan.kilograms * (100 - saving(formation, member.place))
}

fn effort_alone(member: Member) -> Int { member.swan.kilograms * 100 }

// The work that the birds do together, and the work that they would do if each flew alone.
fn totals(formation: Formation) -> (Int, Int) {
  (formation.members.sum(member => effort(formation, member)), formation.members.sum(effort_alone))
}

// The shared effort is the birds' average effort, weighted by their kilograms: `work / weight`.
pub spec fn work(formation: Formation) -> Int {
  formation.members.sum(member => member.swan.kilograms * (100 - saving(formation, member.place)))
}

pub spec fn weight(formation: Formation) -> Int {
  formation.members.sum(member => member.swan.kilograms)
}

// The flock's work as a percentage of flying alone, to the nearest whole number.
pub fn shared_effort(formation: Formation) -> Int {
  claim result == (2 * work(formation) + weight(formation)) / (2 * weight(formation))

  (together, alone) = totals(formation)
  (100 * together + alone / 2) / alone
}

// How many kilometers the flock could fly if it were fresh. The birds swap places on the way, so
// they share the work, and half the effort goes twice as far.
pub fn fresh_range(formation: Formation) -> Int {
  // That's 1,000 km divided by the shared effort, before the effort is rounded.
  claim result == 1000 * 100 * weight(formation) / work(formation)

  // No arrangement is worse than flying alone.
  claim result >= lone_kilometers

  // Numbers alone gain nothing: without shelter, a flock flies just as far as one swan.
  claim if formation.members.all(member => saving(formation, member.place) == 0) {
    result == lone_kilometers
  }

  (together, alone) = totals(formation)
  lone_kilometers * alone / together
}

// A newcomer never makes another bird's work harder.
pub proof fn more_birds_never_save_less(before: Formation, after: Formation, place: Place) {
  require every taken: Place {
    if before.is_taken(taken) { after.is_taken(taken) }
  }

  claim line_ahead(before, place) <= line_ahead(after, place)
  claim saving(before, place) <= saving(after, place)

  decreases place.rank

  if place.ahead() is some(ahead) { more_birds_never_save_less(before, after, ahead) }
}

// What a bird would save in an open place is just what it does save once it has joined there.
pub proof fn a_gap_keeps_its_word(before: Formation, after: Formation, newcomer: Member) {
  require after.members == before.members + [newcomer]
  claim saving(after, newcomer.place) == saving(before, newcomer.place)
}
