// The loop that the flock flies. A position on it is measured from the point above the start of
// the swans' run, so that over the lake it can be compared with the length of a run.

// This is in centimeters a tick, and a little faster than a swan can run.
pub const flock_speed = 27

pub const lap_ticks = 1000
pub const lap_length = flock_speed * lap_ticks

// A lap begins and ends on the far side, well after the last chance to join.
const lap_start = 16_400

pub fn leader_position(ticks: Int) -> Int { lap_start + flock_speed * ticks }

// How far a position is behind the leader, the short way around. It's negative if the leader has
// yet to pass it.
pub fn behind_leader(ticks: Int, position: Int) -> Int {
  claim -lap_length / 2 <= result < lap_length / 2
  claim (leader_position(ticks) - position - result) % lap_length == 0

  (leader_position(ticks) - position + lap_length / 2).floor_mod(lap_length) - lap_length / 2
}

// The moment of a lap at which a position is most nearly this far behind the leader.
pub fn best_moment(position: Int, behind: Int) -> Int {
  (position + behind - lap_start + flock_speed / 2).floor_mod(lap_length) / flock_speed
}
