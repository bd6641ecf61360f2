// How real time is turned into the drill's ticks.
import ./stopwatch { Reading }

const tick_length = 100ms

// After a longer gap than this the computer was asleep, and the trainee shouldn't pay for that.
const longest_gap = 3s

// Each tick is due at a fixed moment, so that late timers don't add up to a slow clock.
pub type Pace { pub readonly next_due: Duration }

pub type Waking = ticks_due(Int) | stalled

pub fn Pace.new(now: Reading) -> Pace {
  claim result.next_due == now + 100ms

  Pace { next_due: now + tick_length }
}

// What the timer has to do on waking at this moment.
pub fn Pace.wake(edit self, now: Reading) -> Waking {
  claim (result is :stalled) == (now - old @next_due > 3s)

  // She's charged a tick for each tenth of a second that has passed, and for none that hasn't.
  claim if result is :ticks_due(count) {
    count >= 0
      and @next_due == old @next_due + count * 100ms
      and now < @next_due
      and (count == 0 or @next_due - 100ms <= now)
  }

  // No stall, however long, costs her more than 3.1 seconds.
  claim if result is :ticks_due(count) { count <= 31 }

  lateness = now - @next_due
  if lateness > longest_gap { return :stalled }
  count = if lateness < 0s { 0 } else { lateness / tick_length + 1 }
  @next_due += count * tick_length
  :ticks_due(count)
}
