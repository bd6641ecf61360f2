// The drill counts time and power in tenths, as whole numbers. A ramp of 3 MW a second is then
// exactly 3 units of power a tick, so no rule depends on rounding.

// Tenths of a second. A moment is the number of ticks since the trip.
pub type Ticks = Int

// Tenths of a megawatt.
pub type Power = Int

pub fn seconds(count: Int) -> Ticks { count * 10 }

pub fn megawatts(count: Int) -> Power { count * 10 }
