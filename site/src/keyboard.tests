import test_tabs { css, wait }
import ./readings { clocks, results, state_of }
import ./trainee { bad_line, enter_loss, start }

with test_tabs

test "a whole drill can be run from the keyboard" {
  set_time_limit(120s)
  tab = start(seed: bad_line)
  tab.press("p")
  wait(1m)
  tab.press("p")
  tab.type("Loss in MW", "480")
  tab.press("enter")

  // The F comes while the line is busy, and the R before there's any power.
  for key in ["a", "n", "y", "b", "f", "n", "y", "c", "y", "r"] {
    tab.press(key)
    wait(4s)
  }

  wait(111s)
  tab.press("r")
  expect results(tab) == ["2:31.0", "13.0 s", "$15,600", "2 of 2"]
}

test "holding a key down doesn't confirm a readback unread" {
  tab = start()
  enter_loss(tab, "480")
  tab.press("a")
  tab.key_down("y")
  wait(4s)
  tab.key_repeat("y")
  expect state_of(tab, "aldermoor") == "0 MW, readback not confirmed"
}

test "the clock can't be restarted behind the question about ending" {
  tab = start()
  tab.click("End drill")
  tab.press("p")
  wait(5s)
  tab.click("Carry on")
  expect clocks(tab) == ["0:00", "3:00"]
}
