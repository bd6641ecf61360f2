// How real time is turned into the drill's ticks.
import ./drill { Action, Drill, has_same_calls }
import ./journal { Activity, total_for }
import ./stopwatch { Reading }

const tick_length = 100ms

// After a longer gap than this the computer was asleep, and the trainee shouldn't pay for that.
const longest_gap = 3s

pub const fast_speed = 10

// Each tick is due at a fixed moment, so that late timers don't add up to a slow clock.
pub type Pace {
  pub readonly next_due: Duration,
  // What the last pause left to run of the tick that it interrupted.
  rest_of_tick: Duration = tick_length,
}

type Waking = ticks_due(Int) | stalled

pub fn Pace.new(now: Reading) -> Pace {
  claim result.next_due == now + 100ms

  Pace { next_due: now + tick_length }
}

// What the timer has to do on waking at this moment.
fn Pace.wake(edit self, now: Reading) -> Waking {
  claim (result is :stalled) == (now - old @next_due > 3s)

  // She's charged a tick for each tenth of a second that has passed, and for none that hasn't.
  claim if result is :ticks_due(count) {
    count >= 0
      and @next_due == old @next_due + count * 100ms
      and now < @next_due
      and (count == 0 or @next_due - 100ms <= now)
  }

  // No stall, however long, costs her more than 3.1 seconds.
  claim if result is :ticks_due(count) { count <= 31 }

  lateness = now - @next_due
  if lateness > longest_gap { return :stalled }
  count = if lateness < 0s { 0 } else { lateness / tick_length + 1 }
  @next_due += count * tick_length
  :ticks_due(count)
}

// Carries out her action at this moment, and stops or starts the timer with the drill.
pub fn Pace.act(edit self, edit drill: Drill, action: Action, now: Reading) {
  // A pause holds a tick where it stood, and the resume goes on from there.
  claim match ((old drill).is_running(), drill.is_running()) {
    (true, false) => if now <= old @next_due { @rest_of_tick == old @next_due - now }
    (false, true) => @next_due == now + old @rest_of_tick
    else => identical(self, old self)
  }

  was_running = drill.is_running()
  drill.act(action)
  if drill.is_running() == was_running { return }
  if was_running { @stop(now) } else { @next_due = now + @rest_of_tick }
}

// An overdue tick comes as soon as she resumes, unless a stall made it late.
fn Pace.stop(edit self, now: Reading) {
  @rest_of_tick = if now - @next_due > longest_gap { tick_length } else { max(@next_due - now, 0s) }
}

// Brings the drill up to this moment.
pub fn Pace.catch_up(edit self, edit drill: Drill, edit is_fast: Bool, now: Reading) {
  spec before = old drill
  spec has_stalled = now - old @next_due > 3s

  // A stall pauses the drill where it stood, and the timer pauses it for nothing else.
  claim if has_stalled {
    drill.now == before.now and not drill.is_running() and not is_fast
  }

  claim if not has_stalled { drill.is_paused == before.is_paused }

  // It never ends the drill, or takes a step for her.
  claim drill.stage == before.stage and has_same_calls(drill.orders, before.orders)

  // It leaves no tick overdue, and takes none early.
  claim if not has_stalled {
    now < @next_due and (@next_due == old @next_due or @next_due - 100ms <= now)
  }

  // At the usual speed, the clock keeps step with real time.
  claim if before.is_running() and not old is_fast {
    @next_due == old @next_due + (drill.now - before.now) * 100ms
  }

  // Even in a fast-forward, only waiting for the plants goes faster than that.
  claim charges_at_most((@next_due - old @next_due) / 100ms, before, drill)

  match @wake(now) {
    :ticks_due(count) => for done in 0..count {
      invariant if before.is_running() and not old is_fast {
        not is_fast and drill.now == before.now + done
      }

      // Each tick of real time costs at most one tick of anything but waiting.
      invariant charges_at_most(done, before, drill)

      advance(edit drill, edit is_fast)
    }
    :stalled => {
      drill.act(:pause)
      @stop(now)
      is_fast = false
    }
  }
}

spec fn charges_at_most(ticks: Int, earlier: Drill, later: Drill) -> Bool {
  every it: Activity {
    it == :waiting
      or total_for(later.journal.spans, it) <= total_for(earlier.journal.spans, it) + ticks
  }
}

// Only time in which she has nothing to do can be hurried.
pub fn can_hurry(drill: Drill) -> Bool { drill.is_running() and drill.activity() == :waiting }

// Real time returns at the very tick that the loss is covered or a plant fails, so that her
// reaction is timed fairly.
fn advance(edit drill: Drill, edit is_fast: Bool) {
  claim drill.is_paused == (old drill).is_paused and drill.stage == (old drill).stage
  claim has_same_calls(drill.orders, (old drill).orders)
  claim if (old drill).is_running() and not old is_fast {
    not is_fast and drill.now == (old drill).now + 1
  }

  claim charges_at_most(1, old drill, drill)

  // A fast-forward stops at the very tick of a failure.
  claim if drill.failure() is some(failure) and (old drill).failure() is none {
    not is_fast and drill.journal.time_of(:failed(failure)) == drill.now
  }

  failure = drill.failure()
  for done in 0..fast_speed {
    invariant is_fast == old is_fast and drill.failure() == failure
    invariant if done == 0 { identical(drill, old drill) } else { is_fast and can_hurry(drill) }
    invariant charges_at_most(1, old drill, drill)

    drill.tick()
    if not can_hurry(drill) or drill.failure() != failure { is_fast = false }
    if not is_fast { return }
  }
}
