import test_tabs { BrowserTab, css, role, wait }
import ./readings { choosing_and_waiting, clocks, results, state_of, step_shown }
import ./rehearsal { begin, order_unchecked, order_unchecked_in_5s, run }
import ./trainee {
  bad_line, call_the_cheapest, end_drill, enter_loss, order_by_buttons_in_5s, order_by_keys, start,
}

with test_tabs

test "the loss has to match the meters" {
  tab = start(exercise: "Trip and runback")
  expect tab.is_focused("Loss in MW")
  expect tab.texts(css(".meters .figure"))
    == ["540 → 540 MW", "480 → 480 MW", "420 → 0 MW", "460 → 270 MW"]

  tab.click("Confirm loss")
  expect tab.is_visible("Enter the loss as a whole number of MW.")
  enter_loss(tab, "420")
  expect tab.is_visible("The meters don't show 420 MW lost. Add up every drop.")
  expect step_shown(tab) == "Confirm the loss" and tab.is_focused("Loss in MW")

  wait(7s)
  enter_loss(tab, " 610 MW")
  expect tab.is_visible("610 MW lost, confirmed at 0:07.")
  expect step_shown(tab) == "Call reserves"
}

test "the loss may have MW after it" {
  tab = start()
  enter_loss(tab, each("480", "480 MW", "480mw"))
  expect tab.is_visible("480 MW lost, confirmed at 0:00.")
}

test "a loss with a misplaced MW is refused, and isn't logged" {
  tab = start()
  enter_loss(tab, each("4mw80", "mw480", "480mwmw"))
  expect tab.is_visible("Enter the loss as a whole number of MW.")
  end_drill(tab)
  expect not tab.has_text(css(".log"), "Loss")
}

test "of any digits, spaces and units, only a number with at most one MW after it is read" {
  set_time_limit(120s)
  var well_formed = Map<Text, Int>()
  for number in [7, 77, 777] {
    for unit in ["", "mw", "Mw", " mw", " Mw"] { well_formed["{number}{unit}"] = number }
  }

  tab = start()
  pieces = ["7", " ", "mw", "Mw", "w"]
  for typed in pieces.flat_map(a => pieces.flat_map(b => pieces.map(c => "{a}{b}{c}"))) {
    enter_loss(tab, typed)
    if well_formed.get(typed.trim()) is some(number) {
      expect tab.is_visible("The meters don't show {number} MW lost. Add up every drop.")
    } else {
      expect tab.is_visible("Enter the loss as a whole number of MW.")
    }
  }
}

test "a half-typed loss outlasts a pause, and can't be confirmed during it" {
  tab = start()
  tab.type("Loss in MW", "48")
  tab.click("Pause")
  expect tab.is_disabled("Confirm loss")
  tab.click("Resume")
  expect tab.value("Loss in MW") == "48" and tab.is_focused("Loss in MW")
}

test "she catches one wrong readback, and is held to another that she misses" {
  set_time_limit(120s)
  tab = start(seed: bad_line)
  enter_loss(tab, "480")
  tab.click("Call Aldermoor")
  wait(3.9s)
  expect step_shown(tab) == "Check each readback"
  expect tab.texts(css("q")) == ["Aldermoor, raise to 160 MW."]
  expect tab.is_disabled("That's correct") and tab.is_disabled("Wrong amount")
  wait(100ms)
  expect tab.texts(css(".heard q")) == ["Understood, raising to 106 MW."]

  tab.click("Wrong amount")
  wait(4s)
  expect tab.texts(css("q")) == ["Negative. I say again, 160 MW.", "Understood, raising to 160 MW."]
  tab.click("That's correct")
  order_by_buttons_in_5s(tab, "Brackwater")
  expect tab.texts(css(".missed"))
    == ["You confirmed 80 MW from Brackwater, but had asked for 180. Call it back, at no cost."]
  expect tab.is_visible("240 MW is confirmed. You need 240 MW more to cover the loss.")

  wait(3m)
  expect state_of(tab, "aldermoor") == "160 MW, steady"
  expect state_of(tab, "brackwater") == "80 MW, steady"
}

test "recovery can be declared from the moment that the power covers the loss" {
  set_time_limit(120s)
  tab = start()
  call_the_cheapest(tab)
  expect step_shown(tab) == "Declare recovery"
  expect tab.is_visible("480 MW is confirmed, which covers the loss in time.")
  wait(134.9s)
  expect tab.is_disabled(role(:button, "Declare recovery"))
  wait(100ms)
  expect tab.is_enabled(role(:button, "Declare recovery"))
}

test "a pause freezes the clocks, the countdowns, the ramps and a readback together" {
  set_time_limit(120s)
  tab = start()
  call_the_cheapest(tab)
  wait(68s)
  tab.click("Call Fennick")
  wait(2s)
  tab.click("Pause")
  frozen = tab.screen()
  wait(5m)
  expect tab.screen() == frozen

  tab.click("Resume")
  wait(1s)
  expect clocks(tab) == ["1:36", "1:24"] and tab.is_disabled("That's correct")
  expect state_of(tab, "aldermoor") == "32 MW, ramping"
  expect state_of(tab, "corran") == "0 MW, ramps in 0:04.0"
  expect state_of(tab, "eastgate") == "0:29, left to call"
}

test "step 2 stays open while the power is late and a quicker plant could help" {
  set_time_limit(120s)
  tab = start()
  wait(25s)
  call_the_cheapest(tab)
  expect step_shown(tab) == "Call reserves" and not tab.is_visible("Fast-forward")
  expect tab.has_text(css(".procedure"), "Call another plant.")
  wait(115s)
  expect step_shown(tab) == "Declare recovery" and tab.is_visible("Fast-forward")
  expect tab.is_visible("480 MW is confirmed, which covers the loss, but after the deadline.")
}

// Returns 12 seconds after the first call.
fn call_the_cheapest_from(time: Duration) -> BrowserTab {
  tab = start()
  wait(time)
  enter_loss(tab, "480")
  order_by_keys(tab, "a b c")
  tab
}

test "with the deadline out of reach, step 2 is done and the time is the plants'" {
  set_time_limit(240s)
  tab = call_the_cheapest_from(2m)
  expect step_shown(tab) == "Declare recovery" and tab.is_visible("deadline out of reach")
  expect tab.is_visible("480 MW is confirmed, which covers the loss, but after the deadline.")
  expect tab.is_visible("Fast-forward") and tab.is_enabled("Call Fennick")
  wait(138s)
  tab.press("r")
  expect results(tab)[..2] == ["4:30.0", "120.0 s"]
  expect choosing_and_waiting(tab) == ["0.0 s", "138.0 s"]
}

test "step 2 asks for another plant until the last tick at which one would do" {
  set_time_limit(240s)
  tab = call_the_cheapest_from(40s)
  wait(112.2s)
  expect step_shown(tab) == "Call reserves" and tab.is_visible("20 MW short")
  expect tab.has_text(css(".procedure"), "Call another plant.")
  wait(100ms)
  expect step_shown(tab) == "Declare recovery"
  wait(25.7s)
  tab.press("r")
  expect results(tab)[0] == "3:10.0"
  expect choosing_and_waiting(tab) == ["112.3 s", "25.7 s"]
}

test "a call on the line doesn't make step 2 ask for one that's no use" {
  set_time_limit(240s)
  (from, advice) =
    each((40s, "by the deadline. Finish this call."), (2m, "but after the deadline."))
  tab = call_the_cheapest_from(from)
  tab.click("Call Fennick")
  expect step_shown(tab) == "Check each readback" and tab.has_text(css(".procedure"), advice)
}

test "she's told to call back when missed readbacks have left too little to recover with" {
  // With this seed, four plants each read back 100 MW too little, which leaves 530.
  tab = start(exercise: "Trip and runback", seed: 2)
  enter_loss(tab, "610")
  for plant in ["Aldermoor", "Brackwater", "Corran", "Dunmere", "Eastgate", "Fennick"] {
    order_by_buttons_in_5s(tab, plant)
  }

  expect tab.has_text(css(".procedure"), "they come to 80 MW too little. Call a plant back.")
  tab.click("Call back Aldermoor")
  wait(4s)
  tab.click("That's correct")
  expect tab.is_visible("630 MW is confirmed, which covers the loss in time.")
}

test "she isn't sent after a quicker plant when the slowest would save the deadline" {
  set_time_limit(120s)
  tab = start(exercise: "Trip and runback")
  enter_loss(tab, "610")
  wait(68s)
  for plant in ["Brackwater", "Corran", "Dunmere", "Eastgate", "Fennick"] {
    order_by_buttons_in_5s(tab, plant)
  }

  expect tab.is_visible("11 MW short") and state_of(tab, "aldermoor") == "Expired, 14 MW in time"
  expect tab.has_text(css(".procedure"), "Call another plant.")
}

// Whether this call, answered at once, and any that follow it can meet the deadline.
fn saves_the_deadline(drill: Drill, reserve: Reserve) -> Bool {
  if not drill.allows(:call(reserve)) { return false }

  var next = copy drill
  order_unchecked(edit next, [reserve])
  deadline = drill.incident.deadline()
  if next.delivered(deadline) == drill.delivered(deadline) { return false }
  next.is_covered(deadline) or Reserve.all.any(other => saves_the_deadline(next, other))
}

test "whichever plants are late, she's asked for a call just if that can save the deadline" {
  set_time_limit(120s)
  slips: List<(Reserve, Size)> = [(:brackwater, 80), (:eastgate, 107)]
  var drill = begin(:runback, slips: if each(false, true) { slips } else { [] })
  drill.act(:confirm_loss(610))
  run(edit drill, each(400, 680, 1100))
  for reserve in Reserve.all {
    if each(false, true) { order_unchecked_in_5s(edit drill, [reserve]) }
  }

  if drill.ordered() < 610 or drill.is_covered(drill.incident.deadline()) { return }
  saving = Reserve.all.filter(reserve => saves_the_deadline(drill, reserve))
  expect is_done(:calls, drill) == saving.is_empty()

  advice = calling_advice(drill)
  if advice.ends_with("Call another plant.") {
    expect saving.any(reserve => not drill.orders.has(reserve))
  } else if advice.ends_with("Call a plant back.") {
    expect saving.any(reserve => drill.orders.has(reserve))
  } else {
    expect saving.is_empty() and advice.ends_with("but after the deadline.")
  }
}
