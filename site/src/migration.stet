// The finished flock's flight, as it plays out on the screen. The rules have already settled how
// far it goes.
import ./draw/scene { ease }

// These are in seconds.
const gathering_time = 2.2
const landing_time = 1.8
pub const flight_time = 10.0

pub data Migration { kilometers: Int, seconds: F64 = 0.0 }

pub fn Migration.has_landed(self) -> Bool { @seconds >= flight_time }

// The flock starts slowly, and slows again as it tires.
pub fn Migration.flown(self) -> F64 { F64(@kilometers) * ease(@seconds / flight_time) }

pub fn Migration.whole_kilometers_flown(self) -> Int {
  @flown().floor().to_int_clamped(0, 1_000_000)
}

// How far the birds are, from 0 to 1, through leaving the circuit and through coming down.
pub fn Migration.gathered(self) -> F64 { ease(@seconds / gathering_time) }
pub fn Migration.descended(self) -> F64 { ease(1.0 - (flight_time - @seconds) / landing_time) }
