// The record's findings, through the page. debrief.tests has their edge cases.
import test_tabs { css, open_tab, wait }
import ./readings { calls_column, findings, log_lines, results }
import ./trainee {
  answer, bad_line, end_drill, enter_loss, failure_switch, fast_forward, order_by_keys, start,
}

with test_tabs

test "after a failure, the advice says that it supposes no wrong readback" {
  set_time_limit(240s)
  tab = open_tab("/?exercise=single-trip&seed=38")
  tab.click(failure_switch)
  tab.click("Start the drill")
  enter_loss(tab, "480")
  order_by_keys(tab, "a b", answers: "n y")
  order_by_keys(tab, "c")

  // This stops by itself, at the failure.
  tab.click("Fast-forward")
  wait(10.4s)
  tab.click("Call Dunmere")
  answer(tab, "n y")
  wait(53s)
  tab.press("r")
  expect tab.texts(css("h1")) == ["Recovered late"]
  expect tab.is_visible("The 480 MW loss was covered at 3:04.5, 4.5 s late.")
  expect findings(tab)
    .has("Corran stuck at 110 MW at 2:03.5. Your next call began 0.0 s after the failure.")
  expect not tab.has_text(css(".findings"), "after its last call")
  expect findings(tab).last()
    == "With no wrong readback, prompt calls to Aldermoor, Brackwater and Corran, and then to "
      + "Dunmere after the failure, would have met the deadline for $27,600."
}

test "without a failure, the advice supposes nothing" {
  tab = start()
  enter_loss(tab, "480")
  wait(5s)
  end_drill(tab)
  expect findings(tab)
    == ["Prompt calls to Aldermoor, Brackwater and Corran would have met the deadline for $15,600."]
}

test "a late call that the failure forced draws no warning, though the table shows it" {
  set_time_limit(240s)
  tab = start(failure: "C60")
  enter_loss(tab, "480")
  order_by_keys(tab, "a b c")

  // A fast-forward stops by itself at the failure, and once the loss is covered.
  tab.click("Fast-forward")
  wait(9.1s)
  tab.click("Call Dunmere")
  answer(tab, "y")
  tab.click("Fast-forward")
  wait(6.7s)
  tab.press("r")
  expect calls_column(tab, 4)[3] == "8.0 s late"
  expect tab.texts(css(".lapses .letter")).has("D")
  expect log_lines(tab).has("1:35.0 Dunmere's last call passed")
  expect findings(tab) == [
    "Corran stuck at 60 MW at 1:43.0. Your next call began 0.0 s after the failure.",
    "You met the deadline despite the failure, for no more than a prompt response costs.",
  ]
}

test "a plant whose last call came before the trip draws no warning" {
  tab = open_tab("/?exercise=short-notice&seed=5")
  tab.click("Start the drill")
  enter_loss(tab, "540")
  wait(10s)
  order_by_keys(tab, "a b")
  wait(2s)
  end_drill(tab)
  expect calls_column(tab, 5)[..2] == ["120 of 160 MW", "153 of 180 MW"]
  expect findings(tab) == [
    "You called Brackwater 9.0 s after its last call.",
    "Prompt calls to Aldermoor, Brackwater, Corran and Dunmere would have met the deadline for "
      + "$27,600.",
  ]
}

test "a failure after the deadline excuses only the call that followed it" {
  set_time_limit(240s)
  tab = start(failure: "D100")
  enter_loss(tab, "480")
  order_by_keys(tab, "a b c")
  fast_forward(tab, 108s)
  order_by_keys(tab, "d")
  wait(76s)
  order_by_keys(tab, "e")
  tab.press("r")
  expect tab.texts(css("h1")) == ["Recovered in time"] and results(tab)[0] == "3:24.0"
  expect results(tab)[2] == "$48,000" and tab.is_visible("prompt response: $15,600")
  expect findings(tab) == [
    "Dunmere stuck at 100 MW at 3:15.0. Your next call began 5.0 s after the failure.",
    "You called Dunmere 25.0 s after its last call.",
    "With no wrong readback, prompt calls to Aldermoor, Brackwater and Corran, with no more "
      + "after the failure, would have met the deadline for $15,600.",
  ]
}

test "a misheard plant's failure excuses a late call just if she had put it right" {
  set_time_limit(240s)
  is_put_right = each(true, false)
  tab = start(seed: bad_line, failure: "A100")
  enter_loss(tab, "480")
  order_by_keys(tab, "a")
  order_by_keys(tab, "b", answers: "n y")
  order_by_keys(tab, "c")
  wait(14s)
  if is_put_right { order_by_keys(tab, "a") } else { wait(4s) }
  wait(86s)
  order_by_keys(tab, "d")
  wait(64s)
  tab.press("r")
  expect tab.texts(css("h1")) == ["Recovered late"] and results(tab)[0] == "3:08.0"
  expect tab.is_visible("The 480 MW loss was covered at 3:07.0, 7.0 s late.")

  missed = "You missed Aldermoor reading back 106 MW for 160."
  caught = "You caught Brackwater reading back 80 MW for 180."
  stuck = "Aldermoor stuck at 100 MW at 2:00.0. Your next call began 0.0 s after the failure."
  advice = "With no wrong readback, prompt calls to Aldermoor, Brackwater and Corran, and then to "
    + "Eastgate after the failure, would have met the deadline for $36,000."
  if is_put_right {
    expect findings(tab) == ["{missed} You put it right at 0:34.0.", caught, stuck, advice]
  } else {
    expect findings(tab)
      == [missed, caught, stuck, "You called Dunmere 25.0 s after its last call.", advice]
  }
}
