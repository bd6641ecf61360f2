// A plant that fails, through the page.
import test_tabs { BrowserTab, css, wait }
import ./readings {
  best_total, by_deadline, calls_column, choosing_and_waiting, clocks, findings, log_lines, page,
  points, results, state_of, step_shown,
}
import ./trainee { fall_short, fast_forward, order_by_keys, reload_and_resume, start_at_step_2 }

with test_tabs

// She tries a tenth of a second too early, as well.
fn declare_after(tab: BrowserTab, time: Duration) {
  wait(time - 100ms)
  expect tab.is_disabled("Declare recovery")
  wait(100ms)
  tab.press("r")
}

fn alerts(tab: BrowserTab) -> List<Text> { tab.texts(css(".procedure [role=alert]")) }

fn is_fast(tab: BrowserTab) -> Bool { tab.is_visible(css("[aria-pressed=true]")) }

const praise = "You met the deadline despite the failure, for no more than a prompt response costs."

fn shapes(tab: BrowserTab, reserve: Str) -> List<Text?> {
  [".layer", ".reserve"].map(it => points(tab, "{it}.{reserve} .due"))
}

test "until a plant fails, the desk is that of the same drill without a failure" {
  set_time_limit(240s)
  desks = ["", "B0"].map(failure => {
    tab = start_at_step_2(failure: failure)
    order_by_keys(tab, "a b c")
    fast_forward(tab, 66s)
    wait(900ms)
    desk = (page(tab), shapes(tab, "brackwater"))
    tab.close()
    desk
  })

  expect desks[0] == desks[1] and desks[0].0.contains("ramps in 0:00.1")
}

test "a failed start stops the fast-forward, and reopens step 2" {
  set_time_limit(240s)
  tab = start_at_step_2(failure: "B0")
  order_by_keys(tab, "a b c")
  tab.click("Fast-forward")
  wait(6.6s)
  expect is_fast(tab) and alerts(tab).is_empty()
  wait(100ms)
  expect not is_fast(tab) and clocks(tab) == ["1:24", "1:36"]
  expect alerts(tab) == ["Brackwater failed to start."]
  expect tab.has_text(css("[aria-current=step]"), "You need 180 MW more")
  expect by_deadline(tab) == "300 MW" and best_total(tab) == "$48,000"
  expect state_of(tab, "brackwater") == "0 MW, failed to start"
  expect shapes(tab, "brackwater")[1] == "840,0 840,0 2000,0 2000,0"
  tab.press("b")
  expect step_shown(tab) == "Call reserves" and tab.count(css(".brackwater button")) == 0

  wait(6s)
  order_by_keys(tab, "d e")
  fast_forward(tab, 51s)
  expect alerts(tab) == ["Brackwater failed to start."]
  declare_after(tab, 300ms)
  expect results(tab) == ["2:29.3", "11.0 s", "$48,000", "–"]
  expect choosing_and_waiting(tab) == ["6.0 s", "118.3 s"]
  expect calls_column(tab, 5)[1] == "0 of 180 MW"
  expect tab.is_visible("prompt response: $48,000")
    and tab.texts(css(".findings .good")) == [praise]
  expect findings(tab) == [
    "Brackwater failed to start at 1:24.0. Your next call began 6.0 s after the failure.",
    praise,
  ]
  expect log_lines(tab).has("1:24.0 Brackwater failed to start")
}

test "a plant sticks partway, at the same moment across pauses and reloads" {
  set_time_limit(240s)
  is_interrupted = each(false, true)
  tab = start_at_step_2(failure: "C60")
  order_by_keys(tab, "a b c")
  fast_forward(tab, 43s)
  if is_interrupted { reload_and_resume(tab) }
  fast_forward(tab, 47s)
  wait(900ms)
  if is_interrupted {
    tab.click("Pause")
    wait(1m)
    tab.click("Resume")
  }

  expect state_of(tab, "corran") == "59 MW, ramping" and alerts(tab).is_empty()
  expect by_deadline(tab) == "480 MW" and best_total(tab) == "$15,600"
  wait(100ms)
  expect state_of(tab, "corran") == "60 MW, stuck" and alerts(tab) == ["Corran is stuck at 60 MW."]
  expect by_deadline(tab) == "400 MW" and best_total(tab) == "$27,600"
  expect shapes(tab, "corran") == [
    "750,0 840,180 930,630 1080,1980 1440,3780 1550,4000 2000,4000 2000,0",
    "930,0 1080,600 2000,600 2000,0",
  ]
  wait(1s)
  expect best_total(tab) == "$27,600"
  wait(100ms)
  expect best_total(tab) == "$36,000"

  wait(900ms)
  if is_interrupted { reload_and_resume(tab) }
  wait(4s)
  order_by_keys(tab, "e")
  fast_forward(tab, 41s)
  declare_after(tab, 1s)
  expect results(tab) == ["2:40.0", "11.0 s", "$36,000", "–"]
  expect choosing_and_waiting(tab) == ["6.0 s", "133.0 s"]
  expect tab.is_visible("prompt response: $27,600")
  expect findings(tab) == [
    "Corran stuck at 60 MW at 1:48.0. Your next call began 6.0 s after the failure.",
    "With no wrong readback, prompt calls to Aldermoor, Brackwater and Corran, and then to "
      + "Dunmere after the failure, would have met the deadline for $27,600.",
  ]
  expect log_lines(tab).has("1:48.0 Corran stuck at 60 MW")
  expect tab.attribute(css(".timeline .failure"), "style") == "left: 67.5%;"
}

test "a failure stops the fast-forward even if she needs no more calls" {
  set_time_limit(240s)
  tab = start_at_step_2(failure: "A80")
  order_by_keys(tab, "a b c d")

  // From here, the failure comes in the middle of one of the fast-forward's strides.
  wait(300ms)
  tab.click("Fast-forward")
  wait(9.4s)
  expect not is_fast(tab) and alerts(tab) == ["Aldermoor is stuck at 80 MW."]
  expect by_deadline(tab) == "550 MW" and step_shown(tab) == "Declare recovery"
  fast_forward(tab, 9s)
  declare_after(tab, 900ms)
  expect results(tab)[..3] == ["2:04.9", "5.0 s", "$27,600"]
  expect choosing_and_waiting(tab)[0] == "0.0 s"
  expect tab.is_visible("prompt response: $36,000")
  expect findings(tab) == ["Aldermoor stuck at 80 MW at 1:55.0.", praise]
}

test "a plant that's kept waiting on the line fails as she confirms it" {
  set_time_limit(240s)
  tab = start_at_step_2(failure: "C0")
  order_by_keys(tab, "a b")
  tab.press("c")
  wait(87s)
  expect alerts(tab).is_empty() and best_total(tab) == "$15,600"
  tab.press("y")
  expect alerts(tab) == ["Corran failed to start."] and best_total(tab) == "$36,000"
}

test "a failure that never comes leaves the record as it is without one" {
  set_time_limit(240s)
  failure = each("A120", "F0")
  records = ["", failure].map(it => {
    tab = fall_short(failure: it)
    wait(9s)
    order_by_keys(tab, "d")
    fast_forward(tab, 90s)
    declare_after(tab, 500ms)
    record = page(tab)
    tab.close()
    record
  })

  expect records[0] == records[1] and records[0].contains("2:04.5")
}

test "a plant that was misheard below its stuck amount fails after a call back" {
  set_time_limit(240s)
  tab = fall_short(failure: "A120")
  wait(109s)
  expect by_deadline(tab) == "426 MW"
  order_by_keys(tab, "a")
  expect by_deadline(tab) == "480 MW" and step_shown(tab) == "Declare recovery"
  wait(6.9s)
  expect alerts(tab).is_empty()
  wait(100ms)
  expect alerts(tab) == ["Aldermoor is stuck at 120 MW."]
  expect by_deadline(tab) == "440 MW" and best_total(tab) == "$41,600"
  wait(4s)
  order_by_keys(tab, "f")
  declare_after(tab, 12.6s)
  expect results(tab)[0] == "2:41.6"
  expect findings(tab)[0].ends_with("You put it right at 2:14.0.")
}

test "a call back that's on the line at the failure runs its course, and adds nothing" {
  set_time_limit(240s)
  tab = fall_short(failure: "A60")
  wait(82s)
  tab.press("a")
  wait(2s)
  expect alerts(tab) == ["Aldermoor is stuck at 60 MW."] and best_total(tab) == "$36,000"
  expect by_deadline(tab) == "380 MW" and tab.count(css(".aldermoor .possible")) == 0
  wait(2s)
  expect tab.texts(css(".heard q")) == ["Understood, raising to 160 MW."]
  tab.press("y")
  tab.press("a")
  expect by_deadline(tab) == "380 MW" and step_shown(tab) == "Call reserves"
  expect tab.count(css(".aldermoor button")) == 0

  order_by_keys(tab, "e")
  fast_forward(tab, 43s)
  declare_after(tab, 1s)
  expect results(tab)[0] == "2:35.0" and results(tab)[3] == "1 of 2"
  expect calls_column(tab, 5)[0] == "60 of 160 MW"
  expect findings(tab) == [
    "You missed Aldermoor reading back 106 MW for 160.",
    "You caught Brackwater reading back 80 MW for 180.",
    "Aldermoor stuck at 60 MW at 1:45.0. Your next call began 2.0 s after the failure.",
    "With no wrong readback, prompt calls to Aldermoor, Brackwater and Corran, and then to "
      + "Dunmere after the failure, would have met the deadline for $27,600.",
  ]
}
