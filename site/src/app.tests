import test_tabs { css, open_tab, wait }
import ./readings { findings, results }
import ./trainee { enter_loss, start }

with test_tabs

test "the drill in README.md runs as shown, and at another pace only its times change" {
  set_time_limit(240s)
  (delay, summary) = each((0s, "2:40.0, 20.0 s early"), (20s, "3:00.0, 0.0 s early"))
  tab = open_tab("/?seed=9")
  tab.click("Start the drill")
  wait(5s)
  expect tab.texts(css(".fallen > :not(.gauge)")) == ["Harrow 2", "480 → 0 MW"]
  enter_loss(tab, "480")
  wait(5s + delay)
  tab.press("a")
  for (heard, keys) in [(106, "n"), (160, "y b"), (80, "n"), (180, "y c"), (140, "y")] {
    wait(4s)
    expect tab.texts(css(".heard b")) == ["{heard} MW"]
    for key in keys.words() { tab.press(key) }
  }

  tab.click("Fast-forward")
  wait(13s)
  tab.press("r")
  expect tab.texts(css("h1")) == ["Recovered in time"]
    and results(tab)[2..] == ["$15,600", "2 of 2"]
  expect tab.is_visible("The 480 MW loss was covered at {summary}.")
  expect findings(tab) == [
    "You caught Aldermoor reading back 106 MW for 160.",
    "You caught Brackwater reading back 80 MW for 180.",
    "No recovery in time could have cost less.",
  ]
}

test "random clicks in the middle of a drill break nothing" {
  set_time_limit(120s)
  tab = start()
  enter_loss(tab, "480")
  tab.click("Call Corran")
  wait(4s)
  tab.run_random_steps(60)
}
