// The nine places of the V, and where each one is.

// A point in the air that travels with the flock: how far it is behind the leader, and how high
// it is above the water.
pub data Spot { behind: Int, height: Int }

pub const leader_height = 3300

// Each rank flies this much further back than the one before, and this much further out.
const rank_gap = 950
const wing_spread = 360

// A swan joins cleanly if its climb ends no further than this from the place that it takes.
pub const clean_radius = 150

pub table Place | rank: Int | side: Int | label: Str {
  lead          | 0         | 0         | "the lead"
  high_1        | 1         | 1         | "first on the high wing"
  low_1         | 1         | -1        | "first on the low wing"
  high_2        | 2         | 1         | "second on the high wing"
  low_2         | 2         | -1        | "second on the low wing"
  high_3        | 3         | 1         | "third on the high wing"
  low_3         | 3         | -1        | "third on the low wing"
  high_4        | 4         | 1         | "last on the high wing"
  low_4         | 4         | -1        | "last on the low wing"
}

// The place just ahead of this one.
pub fn Place.ahead(self) -> Place? {
  claim (result is none) == (self == :lead)
  claim if result is some(ahead) {
    ahead.rank == @rank - 1 and (ahead == :lead or ahead.side == @side)
  }

  match self {
    :lead => none
    :high_1 | :low_1 => :lead
    :high_2 => :high_1
    :high_3 => :high_2
    :high_4 => :high_3
    :low_2 => :low_1
    :low_3 => :low_2
    :low_4 => :low_3
  }
}

pub fn Place.spot(self) -> Spot {
  Spot { behind: @rank * rank_gap, height: leader_height + @side * @rank * wing_spread }
}

// Distances are compared by their squares, which keeps them whole numbers.
pub fn Place.squared_distance(self, from: Spot) -> Int {
  across = @spot().behind - from.behind
  up = @spot().height - from.height
  across * across + up * up
}

pub fn Place.is_within(self, reach: Int, from: Spot) -> Bool {
  @squared_distance(from) <= reach * reach
}
