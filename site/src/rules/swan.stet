// A swan, and what its weight means for its run over the water.
//
// All the rules count in whole centimeters and in ticks of a hundredth of a second, so that they
// are exact and can be proved.

pub const lightest = 6
pub const heaviest = 13
pub type Kilograms = Int where lightest <= it <= heaviest

pub data Swan { name: Text, kilograms: Kilograms }

// A swan speeds up for half a second, and then holds this many centimeters a tick.
const top_speed = 25
const ticks_to_top_speed = 50

// A running swan's feet strike the water this far apart.
pub const stride = 300

// The shortest run that flies at all climbs this high.
const lowest_climb = 1500

// How much water the swan has to cover before it can fly.
pub fn Swan.run_needed(self) -> Int { 400 * @kilograms }

// How far the swan can swerve at the top of its climb. A light bird is nimbler.
pub fn Swan.reach(self) -> Int { 800 - 20 * @kilograms }

// How high the swan climbs after a run of this length, or none if that's too short to fly.
pub fn Swan.climb_after(self, run: Int) -> Int? {
  claim (result is none) == (run < @run_needed())

  // It takes 4 m of lake for each kilogram to climb 15 m, and each further 5 cm climbs 4 cm higher.
  claim if result is some(height) { height == 1500 + 4 * ((run - 400 * @kilograms) / 5) }

  if run < @run_needed() { return none }
  extra_run = run - @run_needed()
  lowest_climb + extra_run / 5 * 4
}

// How much water any swan has covered after running for this many ticks.
pub fn run_after(ticks: Int) -> Int {
  if ticks < ticks_to_top_speed { return top_speed * ticks * ticks / (2 * ticks_to_top_speed) }
  top_speed * (ticks - ticks_to_top_speed / 2)
}

// How long to run, to climb as near to this height as a lake allows without going above it.
pub fn Swan.ticks_to_climb(self, height: Int, lake_length: Int) -> Int {
  run = min(@run_needed() + (height - lowest_climb) / 4 * 5, lake_length)
  run / top_speed + ticks_to_top_speed / 2
}

pub proof fn heavy_birds_need_more_lake(light: Swan, heavy: Swan, run: Int) {
  require light.kilograms < heavy.kilograms
  claim light.run_needed() < heavy.run_needed()

  // From the same run, the lighter bird flies too, and climbs higher.
  claim if heavy.climb_after(run) is some(low) {
    light.climb_after(run) is some(high) and high > low
  }
}

pub proof fn a_longer_run_never_climbs_lower(swan: Swan, short: Int, long: Int) {
  require short <= long
  claim if swan.climb_after(short) is some(low) {
    swan.climb_after(long) is some(high) and high >= low
  }
}
