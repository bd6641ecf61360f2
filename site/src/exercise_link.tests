// An address that names an exercise.
import test_tabs { css, open_tab, wait }
import ./readings { choices, clocks }
import ./trainee { end_drill, failure_switch, start }

with test_tabs

test "each exercise's link opens the briefing with it chosen, and the clock waits" {
  (code, title) = each(
    ("single-trip", "Single trip"),
    ("trip-and-runback", "Trip and runback"),
    ("short-notice", "Short notice"),
    ("unannounced", "Unannounced"),
  )
  tab = open_tab("/?exercise={code}")
  wait(5s)
  expect choices(tab) == (title, false)
  tab.click("Start the drill")
  expect tab.texts(css("h1")) == [title] and clocks(tab)[0] == "0:00"
}

test "a reload brings back the exercise that she chose instead, and another link doesn't" {
  tab = open_tab("/?exercise=short-notice")
  expect choices(tab) == ("Short notice", false) and tab.texts(css(".rules b")) == ["2:20"]
  tab.click("Unannounced")
  tab.click("Start the drill")
  wait(10s)
  tab.reload()
  wait(1s)
  expect tab.texts(css("h1")) == ["Unannounced"] and tab.is_visible("Resume")
  expect clocks(tab) == ["0:10", "2:50"]
  tab.visit("/?exercise=trip-and-runback")
  expect choices(tab) == ("Trip and runback", false)

  // As with another seed, her drill is there if she goes back.
  tab.visit("/?exercise=short-notice")
  end_drill(tab)
  record = tab.screen()
  tab.reload()
  expect tab.screen() == record
}

test "a link with an exercise turns the switch off, and a reload keeps it on again" {
  tab = open_tab(each("/", "/?seed=9", "/?exercise=single-trip", "/?exercise=unannounced&seed=9"))
  tab.click(failure_switch)
  tab.visit("/?exercise=single-trip&seed=9")
  expect choices(tab) == ("Single trip", false)
  tab.click(failure_switch)
  tab.reload()
  expect choices(tab) == ("Single trip", true)
}

test "a link with an exercise and a failure turns the switch on, and a reload keeps it off again" {
  tab = open_tab("/?seed=7&fail=C60")
  tab.click(failure_switch)
  tab.visit("/?exercise=short-notice&seed=7&fail=C60")
  expect choices(tab) == ("Short notice", true)
  tab.click(failure_switch)
  tab.reload()
  expect choices(tab) == ("Short notice", false)
}

test "a link with an exercise opens the briefing, though the tab has a drill much like it" {
  tab = open_tab(
    each("/?seed=5", "/?exercise=single-trip&seed=5&fail=B0", "/?exercise=single-trip")
  )
  tab.click("Start the drill")
  tab.visit("/?exercise=single-trip&seed=5")
  expect choices(tab) == ("Single trip", false)
}

test "any other exercise is ignored" {
  code = each("Short-Notice", "short_notice", "runback", "")
  tab = open_tab("/?exercise={code}")
  expect choices(tab) == ("Single trip", false)

  // So the tab keeps its switch, as it does under any address without an exercise.
  tab.click(failure_switch)
  tab.visit("/?exercise={code}&seed=9")
  expect choices(tab) == ("Single trip", true)
}

test "an address with an ignored exercise is the same as one without" {
  tab = open_tab("/?exercise=runback&seed=9&fail=C60")
  expect choices(tab) == ("Single trip", true)
  tab.click("Start the drill")
  other = start(seed: 9, failure: "C60")
  expect tab.stored(:session, "drill") is some(saved) and saved == other.stored(:session, "drill")
  other.visit("/?exercise=runback&seed=9&fail=C60")
  expect other.is_visible("Resume")
}

test "a switch and a drill that were saved before links had exercises still open" {
  saved = `{"is_on":false,"link":{"reserve":"corran","amount":60}}`
  tab = open_tab("/?seed=9&fail=C60")
  tab.store(:session, "switch", saved)
  tab.reload()
  expect choices(tab) == ("Single trip", false)
  drill = `{"exercise":"runback","seed":9,"moves":[],"now":300,"switch":` + saved + "}"
  tab.store(:session, "drill", drill)
  tab.reload()
  expect clocks(tab) == ["0:30", "2:20"]
}
