// The drill counts time and power in tenths, as whole numbers. A ramp of 3 MW a second is then
// exactly 3 units of power a tick, so no rule depends on rounding.

// Tenths of a second. A moment is the number of ticks since the trip.
pub type Ticks = Int

// Tenths of a megawatt.
pub type Power = Int

// Other claims are written with these two, so a slip here would otherwise change them unnoticed.
pub fn seconds(count: Int) -> Ticks {
  claim result == 10 * count

  count * 10
}

pub fn megawatts(count: Int) -> Power {
  claim result == 10 * count

  count * 10
}

// As in "2:05", rounded down.
pub fn clock(time: Ticks) -> Text { "{time / 600}:{(time / 10 % 60).zero_pad(2)}" }

// As in "2:05.4".
pub fn exact_clock(time: Ticks) -> Text { "{clock(time)}.{time % 10}" }

// A countdown rounds up, so that it and the clock add up, until its last ten seconds.
pub fn countdown(time: Ticks) -> Text {
  if time < seconds(10) { exact_clock(time) } else { clock(time + 9) }
}

pub fn seconds_text(time: Ticks) -> Text { "{time / 10}.{time % 10} s" }

// This rounds down, so that a loss never looks covered before it is.
pub fn whole_megawatts(power: Power) -> Int {
  claim if power >= 0 { result * 10 <= power < (result + 1) * 10 }

  power / 10
}

pub fn dollars(amount: Int) -> Text { "${amount.with_commas()}" }

expect [0, 599, 1254].map(exact_clock) == ["0:00.0", "0:59.9", "2:05.4"]
expect [0, 99, 100, 101, 591].map(countdown) == ["0:00.0", "0:09.9", "0:10", "0:11", "1:00"]
expect whole_megawatts(4799) == 479
