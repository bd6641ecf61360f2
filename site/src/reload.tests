import random
import test_tabs { BrowserTab, css, open_tab, role, wait }
import ./incidents { Exercise }
import ./readings { clocks, results }
import ./trainee { bad_line, drop_in, end_drill, enter_loss, reload_and_resume, start }

with test_tabs

test "a reload brings the drill back as it stood, and paused" {
  tab = start(seed: bad_line)
  enter_loss(tab, "480")
  tab.click("Call Aldermoor")
  wait(3s)
  tab.reload()
  wait(5s)
  expect clocks(tab) == ["0:03", "2:57"]
  tab.click("Resume")
  wait(1s)
  expect tab.texts(css(".heard q")) == ["Understood, raising to 106 MW."]
}

test "a reload keeps the closing record until she leaves it, and lists the run once" {
  tab = start()
  wait(2s)
  end_drill(tab)
  record = tab.screen()
  tab.reload()
  expect tab.screen() == record
  tab.click("Back to the briefing")
  tab.reload()
  expect tab.count(css(".runs tbody tr")) == 1
}

test "a reload during the question about ending leaves one pause" {
  tab = start()
  wait(2s)
  tab.click("End drill")
  reload_and_resume(tab)
  end_drill(tab)
  expect tab.is_visible("with 1 pause")
}

fn expect_same_after_reload(tab: BrowserTab) {
  shown = tab.screen()
  tab.reload()
  wait(1s)
  expect tab.screen() == shown
}

test "wherever she has got to, a reload changes nothing that she can see" {
  set_time_limit(120s)
  exercise = each(Exercise.all)
  var rng = random.new(Int(exercise))
  tab = open_tab("/")
  tab.click(role(:radio, exercise.title))
  tab.click("Start the drill")
  enter_loss(tab, "1")
  enter_loss(tab, "{tab.texts(css(".meters .figure")).sum(drop_in)}")
  for _ in 0..8 {
    for _ in 0..4 {
      keys = ["a", "b", "c", "d", "e", "f", "n", "y", "y", "y"]
      tab.press(keys[rng.below(keys.size)])
      wait(rng.below(60) * 100ms)
    }

    tab.click("Pause")
    expect_same_after_reload(tab)
    tab.click("Resume")
  }

  end_drill(tab)
  expect_same_after_reload(tab)
}

test "two tabs that run at the same time each get their own drill back" {
  tabs = [start(), start(exercise: "Short notice")]
  wait(1s)
  for tab in tabs { tab.reload() }
  expect tabs.flat_map(tab => tab.texts(css("h1"))) == ["Single trip", "Short notice"]
}

test "a link with another seed opens the briefing, and her drill is there if she goes back" {
  tab = start(seed: 1)
  wait(1s)
  tab.visit("/?seed=2")
  expect tab.is_visible("Start the drill")
  tab.visit("/?seed=1")
  expect clocks(tab) == ["0:01", "2:59"]
}

test "a link with another failure opens the briefing, and one with none doesn't" {
  tab = start(failure: "C60")
  wait(1s)
  tab.visit("/?seed=5&fail=C50")
  expect tab.is_visible("Start the drill")
  tab.visit(each("/?seed=5&fail=C60", "/?seed=5", "/?fail=C65"))
  expect clocks(tab) == ["0:01", "2:59"]
}

test "a reload asks first, just if the drill couldn't be saved" {
  is_full = each(false, true)
  tab = start()
  tab.set_storage_full(is_full)
  enter_loss(tab, "480")
  tab.reload()
  expect tab.browser_messages().has("Leave site?") == is_full
}

test "a saved drill that can't be read gives way to the briefing" {
  tab = open_tab("/")
  tab.store(:session, "drill", `{"exercise":"flood"}`)
  tab.reload()
  tab.click("Start the drill")
  tab.reload()
  expect tab.is_visible("Resume")
}

test "a drill and a run that were saved before there were call backs still open" {
  moves = [
    `{"at":70,"action":{"confirm_loss":480}}`,
    `{"at":100,"action":{"call":"aldermoor"}}`,
    `{"at":150,"action":"confirm_readback"}`,
  ].join(",")
  drill = `{"exercise":"single_trip","seed":9,"moves":[` + moves
  ending = `,{"at":300,"action":"pause"},{"at":300,"action":"abandon"}`
  run =
    `{"number":1,"exercise":"single_trip","outcome":"ended","own_time":260,"missed":1,"cost":3200}`

  tab = open_tab("/")
  tab.store(:session, "drill", drill + ending + `],"now":300}`)
  tab.store(:local, "runs", "[{run}]")
  tab.reload()
  expect results(tab) == ["0:30.0", "26.0 s", "$3,200", "0 of 1"]
  tab.click("Back to the briefing")
  expect tab.texts(css(".runs tbody tr > *"))[3..] == ["26.0 s", "1", "$3,200"]

  tab.store(:session, "drill", drill + `],"now":300}`)
  reload_and_resume(tab)
  expect clocks(tab) == ["0:30", "2:30"] and tab.is_enabled("Call back Aldermoor")
}
