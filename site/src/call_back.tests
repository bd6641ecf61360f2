// Calling a plant back, through the page.
import test_tabs { BrowserTab, css, wait }
import ./readings { by_deadline, costs, findings, log_lines, points, results, state_of, step_shown }
import ./trainee { fall_short, miss_aldermoor, reload_and_resume }

with test_tabs

test "a call back in the start delay costs neither money nor time" {
  set_time_limit(120s)
  tab = miss_aldermoor()
  expect tab.has_text(css(".missed"), "Call it back") and by_deadline(tab) == "106 MW"
  tab.click("Call back Aldermoor")
  wait(3.9s)
  expect tab.is_disabled("That's correct") and tab.is_disabled("Call back Aldermoor")
  wait(100ms)
  expect tab.texts(css("q"))
    == ["Aldermoor, I say again, raise to 160 MW.", "Understood, raising to 160 MW."]
  expect tab.is_visible(css(".missed")) and by_deadline(tab) == "106 MW"

  tab.click("That's correct")
  expect tab.count(css(".missed")) == 0 and by_deadline(tab) == "160 MW"
  expect costs(tab) == ["$3,200", "$15,600"]
  tab.press("a")
  expect step_shown(tab) == "Call reserves" and tab.count(css(".aldermoor button")) == 0

  wait(61.9s)
  expect state_of(tab, "aldermoor") == "0 MW, ramps in 0:00.1"
  wait(100ms)
  expect state_of(tab, "aldermoor") == "0 MW, ramping"
  wait(79.9s)
  expect state_of(tab, "aldermoor") == "159 MW, ramping"
  wait(100ms)
  expect state_of(tab, "aldermoor") == "160 MW, steady"
}

test "the best total counts on a call back until that would be too late" {
  set_time_limit(120s)
  tab = fall_short()
  expect costs(tab) == ["$15,600", "$15,600"]
  wait(106.9s)
  expect state_of(tab, "aldermoor") == "105 MW, ramping"
  wait(100ms)
  expect state_of(tab, "aldermoor") == "106 MW, steady"
  wait(21s)
  expect costs(tab) == ["$15,600", "$15,600"]
  wait(100ms)
  expect costs(tab) == ["$15,600", "$41,600"]
}

test "the lane outlines what a call back would give, and the chart has it once it's confirmed" {
  set_time_limit(120s)
  tab = miss_aldermoor()
  wait(131s)
  if_prompt = "750,0 1280,1060 1440,1060 1710,1600 2000,1600 2000,0"
  expect points(tab, ".reserve.aldermoor .possible") == if_prompt
  tab.press("a")
  wait(2s)
  expect points(tab, ".reserve.aldermoor .possible") == if_prompt

  wait(8s)
  put_right = "750,0 1280,1060 1500,1060 1770,1600 2000,1600 2000,0"
  expect points(tab, ".reserve.aldermoor .possible") == put_right
  expect points(tab, ".layer .due") == "750,0 1280,1060 2000,1060 2000,0"
  tab.press("y")
  expect points(tab, ".layer .due") == put_right and points(tab, ".reserve .due") == put_right
  expect tab.count(css(".aldermoor .possible")) == 0
}

test "a late call back saves the deadline, and the record has it, even across reloads" {
  set_time_limit(240s)
  is_interrupted = each(false, true)
  tab = fall_short()
  wait(118s)
  if is_interrupted {
    for key in ["p", "a", "p"] { tab.press(key) }
    expect step_shown(tab) == "Call reserves"
  }

  wait(1s)
  tab.press("a")
  wait(2s)
  if is_interrupted { reload_and_resume(tab) }
  wait(2s)
  expect tab.texts(css(".heard q")) == ["Understood, raising to 160 MW."]
  wait(6s)
  tab.press("y")
  expect state_of(tab, "aldermoor") == "106 MW, ramping"
  wait(5s)
  expect state_of(tab, "aldermoor") == "116 MW, ramping"
  wait(5s)
  if is_interrupted { reload_and_resume(tab) }
  wait(16.9s)
  tab.press("r")
  wait(100ms)
  tab.press("r")

  expect tab.texts(css("h1")) == ["Recovered in time"]
  expect results(tab) == ["2:57.0", "130.0 s", "$15,600", "1 of 2"]
  expect tab.texts(css(".totals .figure"))
    == ["5.0 s", "119.0 s", "12.0 s", "6.0 s", "8.0 s", "27.0 s", "0.0 s"]
  expect tab.texts(css(".calls tbody tr:first-child > *"))[2..]
    == ["0:05.0", "25.0 s early", "160 of 160 MW", "$3,200"]
  expect findings(tab) == [
    "You missed Aldermoor reading back 106 MW for 160. You put it right at 2:30.0.",
    "You caught Brackwater reading back 80 MW for 180.",
    "No recovery in time could have cost less.",
  ]
  expect log_lines(tab).filter(line => line.contains("Aldermoor"))[3..] == [
    "2:20.0 Aldermoor called back for 160 MW",
    "2:24.0 Aldermoor read back 160 MW",
    "2:30.0 Aldermoor confirmed at 160 MW",
  ]
}
