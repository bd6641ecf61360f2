// The record's advice and warnings are true of the drill that she was given.
import test_tabs { BrowserTab, css, open_tab, wait }
import ./readings { calls_column, findings, log_lines }
import ./trainee { end_drill, enter_loss, failure_switch, start }

with test_tabs

// Calls a plant, and gives each readback its answer as soon as it's heard.
fn call(tab: BrowserTab, plant: Str, answers: Str = "y") {
  tab.click("Call {plant}")
  for key in answers.words() {
    wait(4s)
    tab.press(key)
  }
}

// A fast-forward stops by itself at a failure, and once the loss is covered.
fn hurry(tab: BrowserTab, real_time: Duration) {
  tab.click("Fast-forward")
  wait(real_time)
}

test "after a failure, the advice says that it supposes no wrong readback" {
  set_time_limit(240s)
  tab = open_tab("/?exercise=single-trip&seed=38")
  tab.click(failure_switch)
  tab.click("Start the drill")
  enter_loss(tab, "480")
  for plant in ["Aldermoor", "Brackwater"] { call(tab, plant, answers: "n y") }
  call(tab, "Corran")
  hurry(tab, 10.4s)
  call(tab, "Dunmere", answers: "n y")
  wait(53s)
  tab.press("r")
  expect tab.texts(css("h1")) == ["Recovered late"]
  expect tab.is_visible("The 480 MW loss was covered at 3:04.5, 4.5 s late.")
  expect findings(tab)
    .has("Corran stuck at 110 MW at 2:03.5. Your next call began 0.0 s after the failure.")
  expect not tab.has_text(css(".findings"), "after its last call")
  expect findings(tab).last()
    == "With no wrong readback, prompt calls to Aldermoor, Brackwater and Corran, and then to "
      + "Dunmere after the failure, would have met the deadline for $27,600."
}

test "without a failure, the advice supposes nothing" {
  tab = start()
  enter_loss(tab, "480")
  wait(5s)
  end_drill(tab)
  expect findings(tab)
    == ["Prompt calls to Aldermoor, Brackwater and Corran would have met the deadline for $15,600."]
}

test "a late call that the failure forced draws no warning, though the table shows it" {
  set_time_limit(240s)
  tab = start(failure: "C60")
  enter_loss(tab, "480")
  for plant in ["Aldermoor", "Brackwater", "Corran"] { call(tab, plant) }
  hurry(tab, 9.1s)
  call(tab, "Dunmere")
  hurry(tab, 6.7s)
  tab.press("r")
  expect calls_column(tab, 4)[3] == "8.0 s late"
  expect tab.texts(css(".lapses .letter")).has("D")
  expect log_lines(tab).has("1:35.0 Dunmere's last call passed")
  expect findings(tab) == [
    "Corran stuck at 60 MW at 1:43.0. Your next call began 0.0 s after the failure.",
    "You met the deadline despite the failure, for no more than a prompt response costs.",
  ]
}
