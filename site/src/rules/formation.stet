// Who flies where, and which place a newcomer takes.
import ./place { Place, Spot }
import ./swan { Swan }

pub data Member { swan: Swan, place: Place }

pub type Formation { pub readonly members: List<Member> }
  // The first member leads.
  claim @members.size > 0 and @members[0].place == :lead
  // Each place holds one swan.
  claim every later in 0..@members.size {
    every earlier in 0..later { @members[earlier].place != @members[later].place }
  }

pub fn Formation.new(leader: Swan) -> Formation {
  claim result.members == [Member { swan: leader, place: :lead }]

  Formation { members: [Member { swan: leader, place: :lead }] }
}

pub fn Formation.leader(self) -> Swan { @members[0].swan }

pub fn Formation.is_taken(self, place: Place) -> Bool {
  @members.any(member => member.place == place)
}

// Whether a swan at this spot would choose one place over another. It takes the nearer, and a tie
// goes to the place that's further forward, and then to the higher.
spec fn is_preferred(place: Place, other: Place, spot: Spot) -> Bool {
  (distance, other_distance) = (place.squared_distance(spot), other.squared_distance(spot))
  if distance != other_distance { return distance < other_distance }
  if place.spot().behind != other.spot().behind { return place.spot().behind < other.spot().behind }
  place.spot().height > other.spot().height
}

// The open place that's nearest to a spot, however far that is. A tie is settled by the order of
// the table of places.
pub fn Formation.nearest_open(self, spot: Spot) -> Place? {
  claim (result is none) == (every place: Place { @is_taken(place) })
  claim if result is some(nearest) {
    not @is_taken(nearest) and every other: Place {
      other == nearest or @is_taken(other) or is_preferred(nearest, other, spot)
    }
  }

  Place.all.filter(place => not @is_taken(place)).min_by(place => place.squared_distance(spot))
}

// Whether a swan at this spot could take this place.
pub spec fn Formation.can_take(self, swan: Swan, spot: Spot, place: Place) -> Bool {
  not @is_taken(place) and place.is_within(swan.reach(), spot)
}

// Whether this is the nearest open place that a swan at this spot can reach, and wins any tie.
pub spec fn Formation.is_best(self, swan: Swan, spot: Spot, place: Place) -> Bool {
  @can_take(swan, spot, place) and every other: Place {
    if other != place and @can_take(swan, spot, other) { is_preferred(place, other, spot) }
  }
}

// The place that a swan would take from this spot, or none if it would return to the lake.
pub fn Formation.place_for(self, swan: Swan, spot: Spot) -> Place? {
  claim match result {
    some(place) => @is_best(swan, spot, place)
    none => every place: Place { not @can_take(swan, spot, place) }
  }

  nearest = try @nearest_open(spot)
  if nearest.is_within(swan.reach(), spot) { nearest } else { none }
}

// Lets in a swan that has climbed to this spot, if there's a place for it. This is the only way
// that a formation changes.
pub fn Formation.admit(edit self, swan: Swan, spot: Spot) -> Place? {
  claim result == old @place_for(swan, spot)

  // Nobody is ever moved or pushed out to make room.
  claim match result {
    some(place) => @members == old @members + [Member { swan, place }]
    none => identical(self, old self)
  }

  place = try @place_for(swan, spot)
  @members.push(Member { swan, place })
  place
}
