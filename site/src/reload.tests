// A reload brings back the drill or the record as it stood.
import random
import test_tabs { BrowserTab, css, open_tab, role, wait }
import ./incidents { Exercise }
import ./readings { clocks }
import ./trainee { bad_line, drop_in, end_drill, enter_loss, reload_and_resume, start }

with test_tabs

test "a reload brings the drill back as it stood, and paused" {
  tab = start(seed: bad_line)
  enter_loss(tab, "480")
  tab.click("Call Aldermoor")
  wait(3s)
  tab.reload()
  wait(5s)
  expect clocks(tab) == ["0:03", "2:57"]
  tab.click("Resume")
  wait(1s)
  expect tab.texts(css(".heard q")) == ["Understood, raising to 106 MW."]
}

test "a reload keeps the closing record until she leaves it, and lists the run once" {
  tab = start()
  wait(2s)
  end_drill(tab)
  record = tab.screen()
  tab.reload()
  expect tab.screen() == record
  tab.click("Back to the briefing")
  tab.reload()
  expect tab.count(css(".runs tbody tr")) == 1
}

test "a reload during the question about ending leaves one pause" {
  tab = start()
  wait(2s)
  tab.click("End drill")
  reload_and_resume(tab)
  end_drill(tab)
  expect tab.is_visible("with 1 pause")
}

fn expect_same_after_reload(tab: BrowserTab) {
  shown = tab.screen()
  tab.reload()
  wait(1s)
  expect tab.screen() == shown
}

test "wherever she has got to, a reload changes nothing that she can see" {
  set_time_limit(120s)
  exercise = each(Exercise.all)
  var rng = random.new(Int(exercise))
  tab = open_tab("/")
  tab.click(role(:radio, exercise.title))
  tab.click("Start the drill")
  enter_loss(tab, "1")
  enter_loss(tab, "{tab.texts(css(".meters .figure")).sum(drop_in)}")
  for _ in 0..8 {
    for _ in 0..4 {
      keys = ["a", "b", "c", "d", "e", "f", "n", "y", "y", "y"]
      tab.press(keys[rng.below(keys.size)])
      wait(rng.below(60) * 100ms)
    }

    tab.click("Pause")
    expect_same_after_reload(tab)
    tab.click("Resume")
  }

  end_drill(tab)
  expect_same_after_reload(tab)
}

test "two tabs that run at the same time each get their own drill back" {
  tabs = [start(), start(exercise: "Short notice")]
  wait(1s)
  for tab in tabs { tab.reload() }
  expect tabs.flat_map(tab => tab.texts(css("h1"))) == ["Single trip", "Short notice"]
}
