// Step 2 once enough is confirmed, but the power will be late.
import test_tabs { BrowserTab, css, wait }
import ./readings { choosing_and_waiting, results, step_shown }
import ./trainee { enter_loss, order_by_keys, start }

with test_tabs

// Returns 12 seconds after the first call.
fn call_the_cheapest_from(time: Duration) -> BrowserTab {
  tab = start()
  wait(time)
  enter_loss(tab, "480")
  order_by_keys(tab, "a b c")
  tab
}

test "with the deadline out of reach, step 2 is done and the time is the plants'" {
  set_time_limit(240s)
  tab = call_the_cheapest_from(2m)
  expect step_shown(tab) == "Declare recovery" and tab.is_visible("deadline out of reach")
  expect tab.is_visible("480 MW is confirmed, which covers the loss, but after the deadline.")
  expect tab.is_visible("Fast-forward") and tab.is_enabled("Call Fennick")
  wait(138s)
  tab.press("r")
  expect results(tab)[..2] == ["4:30.0", "120.0 s"]
  expect choosing_and_waiting(tab) == ["0.0 s", "138.0 s"]
}

test "step 2 asks for another plant until the last tick at which one would do" {
  set_time_limit(240s)
  tab = call_the_cheapest_from(40s)
  wait(112.2s)
  expect step_shown(tab) == "Call reserves" and tab.is_visible("20 MW short")
  expect tab.has_text(css(".procedure"), "Call another plant.")
  wait(100ms)
  expect step_shown(tab) == "Declare recovery"
  wait(25.7s)
  tab.press("r")
  expect results(tab)[0] == "3:10.0"
  expect choosing_and_waiting(tab) == ["112.3 s", "25.7 s"]
}

test "a call on the line doesn't make step 2 ask for one that's no use" {
  set_time_limit(240s)
  (from, advice) =
    each((40s, "by the deadline. Finish this call."), (2m, "but after the deadline."))
  tab = call_the_cheapest_from(from)
  tab.click("Call Fennick")
  expect step_shown(tab) == "Check each readback" and tab.has_text(css(".procedure"), advice)
}
