// The record's findings, through the page. debrief.tests has their edge cases.
import test_tabs { BrowserTab, css, open_tab, wait }
import ./readings { calls_column, findings, log_lines }
import ./trainee { answer, end_drill, enter_loss, failure_switch, order_by_keys, start }

with test_tabs

test "after a failure, the advice says that it supposes no wrong readback" {
  set_time_limit(240s)
  tab = open_tab("/?exercise=single-trip&seed=38")
  tab.click(failure_switch)
  tab.click("Start the drill")
  enter_loss(tab, "480")
  order_by_keys(tab, "a b", answers: "n y")
  order_by_keys(tab, "c")

  // This stops by itself, at the failure.
  tab.click("Fast-forward")
  wait(10.4s)
  tab.click("Call Dunmere")
  answer(tab, "n y")
  wait(53s)
  tab.press("r")
  expect tab.texts(css("h1")) == ["Recovered late"]
  expect tab.is_visible("The 480 MW loss was covered at 3:04.5, 4.5 s late.")
  expect findings(tab)
    .has("Corran stuck at 110 MW at 2:03.5. Your next call began 0.0 s after the failure.")
  expect not tab.has_text(css(".findings"), "after its last call")
  expect findings(tab).last()
    == "With no wrong readback, prompt calls to Aldermoor, Brackwater and Corran, and then to "
      + "Dunmere after the failure, would have met the deadline for $27,600."
}

test "without a failure, the advice supposes nothing" {
  tab = start()
  enter_loss(tab, "480")
  wait(5s)
  end_drill(tab)
  expect findings(tab)
    == ["Prompt calls to Aldermoor, Brackwater and Corran would have met the deadline for $15,600."]
}

test "a late call that the failure forced draws no warning, though the table shows it" {
  set_time_limit(240s)
  tab = start(failure: "C60")
  enter_loss(tab, "480")
  order_by_keys(tab, "a b c")

  // A fast-forward stops by itself at the failure, and once the loss is covered.
  tab.click("Fast-forward")
  wait(9.1s)
  tab.click("Call Dunmere")
  answer(tab, "y")
  tab.click("Fast-forward")
  wait(6.7s)
  tab.press("r")
  expect calls_column(tab, 4)[3] == "8.0 s late"
  expect tab.texts(css(".lapses .letter")).has("D")
  expect log_lines(tab).has("1:35.0 Dunmere's last call passed")
  expect findings(tab) == [
    "Corran stuck at 60 MW at 1:43.0. Your next call began 0.0 s after the failure.",
    "You met the deadline despite the failure, for no more than a prompt response costs.",
  ]
}
