import test_tabs { css, wait }
import ./readings { state_of }
import ./trainee { enter_loss, start }

with test_tabs

test "each reserve counts down to its own last call, and then expires" {
  set_time_limit(120s)
  tab = start()
  expect tab.texts(css(".state strong")) == ["0:30", "0:45", "1:05", "1:35", "2:05", "2:40"]
  wait(30s)
  expect tab.texts(css(".state strong")) == ["0:00.0", "0:15", "0:35", "1:05", "1:35", "2:10"]
  expect tab.texts(css(".urgent .letter")) == ["A"]
  wait(100ms)
  expect state_of(tab, "aldermoor") == "Expired, 159 MW in time"
  wait(59.9s)
  expect state_of(tab, "aldermoor") == "Expired, 40 MW in time"
  expect state_of(tab, "brackwater") == "Expired, 45 MW in time"
  wait(20s)
  expect state_of(tab, "aldermoor") == "Expired, nothing in time"
}

test "a call needs a confirmed loss, a running clock and a free line" {
  set_time_limit(120s)
  tab = start()
  expect tab.is_disabled("Call Corran")
  enter_loss(tab, "480")
  tab.click("Pause")
  expect tab.is_disabled("Call Corran")
  tab.click("Resume")
  tab.click("Call Corran")
  wait(2m)
  expect state_of(tab, "corran") == "0 MW, readback not confirmed"
  expect tab.is_disabled("Call Fennick")
}

test "a row gives its reserve's price and limits" {
  expect start().texts(css(".reserve.dunmere .about > *"))
    == ["D", "Dunmere $12,000", "150 MW · 55 s delay · 5 MW/s"]
}
