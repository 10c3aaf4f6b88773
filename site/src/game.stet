// The state of the game, and everything that changes it.
import ./rules/lakes { Lake }

pub var lake = Lake.dawn
pub var round = Lake.dawn.new_round()

// This clock moves the wings and the water.
pub var seconds = 0.0

// How much of the next tick has passed.
pub var part_tick = 0.0

pub fn advance(elapsed: F64) {
  @seconds += elapsed
  @part_tick += elapsed * F64(@lake.pace)
  while @part_tick >= 1.0 {
    @part_tick -= 1.0
    _ = @round.tick()
  }
}
