import test_tabs { css, wait }
import ./readings { clocks, state_of }
import ./trainee { enter_loss }

port Hand {
  move_on(time: Duration)
}

// It moves only by hand. To move it while none of the page's timers run is to stall the browser.
shared type FakeStopwatch { reading: Duration = 0s }

FakeStopwatch is Stopwatch {
  fn now(self) -> stopwatch.Reading { @reading }
}

FakeStopwatch is Hand {
  fn move_on(edit self, time: Duration) { @reading += time }
}

with test_tabs, Stopwatch, Hand = FakeStopwatch {}

// The page next gets to run after this long.
fn stall(time: Duration) {
  Hand.move_on(time)
  wait(100ms)
}

fn run_smoothly(time: Duration) {
  for _ in 0..time / 100ms { stall(100ms) }
}

// A tick is due 100 ms into the stall, so after 3.1 s it's just 3 s late.
test "a short stall is made up for, and doesn't pause the drill" {
  tab = trainee.start()
  run_smoothly(21s)
  stall(3.1s)
  expect state_of(tab, "aldermoor") == "0:05.9, left to call" and tab.is_visible("Pause")
}

test "a longer stall pauses the drill, and costs her no time" {
  tab = trainee.start()
  run_smoothly(21s)
  stall(each(3101ms, 8h, 10_000h))
  run_smoothly(1s)
  expect state_of(tab, "aldermoor") == "0:09.0, left to call"
  tab.click("Resume")
  run_smoothly(1s)
  expect state_of(tab, "aldermoor") == "0:08.0, left to call"
}

test "a pause that gets in ahead of a late timer costs her a tick at most, and isn't repeated" {
  (delay, time_left) = each((150ms, "0:07.9"), (2s, "0:07.9"), (8h, "0:08.0"))
  tab = trainee.start()
  run_smoothly(21s)
  Hand.move_on(delay)
  tab.click("Pause")
  tab.click("Resume")
  run_smoothly(1s)
  expect state_of(tab, "aldermoor") == "{time_left}, left to call"
}

test "timers that are always a little late neither slow the clock nor add up to a stall" {
  tab = trainee.start()
  for _ in 0..150 { stall(170ms) }
  expect state_of(tab, "aldermoor") == "0:04.5, left to call" and tab.is_visible("Pause")
}

test "a stall in a fast-forward costs her no time either, and ends it" {
  set_time_limit(120s)
  tab = trainee.start()
  enter_loss(tab, "480")
  for plant in ["Aldermoor", "Brackwater", "Corran"] {
    tab.click("Call {plant}")
    run_smoothly(4s)
    tab.click("That's correct")
  }

  tab.click("Fast-forward")
  run_smoothly(1s)
  stall(1m)
  tab.click("Resume")
  run_smoothly(1s)
  expect clocks(tab) == ["0:23", "2:37"]
}
