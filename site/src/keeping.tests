// Which addresses bring back a saved drill, and which keep the switch "A plant may fail".
import test_tabs { css, open_tab, wait }
import ./readings { choices, clocks, findings }
import ./trainee { class_link, end_drill, enter_loss, failure_switch, order_by_keys, start }

with test_tabs

test "a link with another seed opens the briefing, and her drill is there if she goes back" {
  tab = start(seed: 1)
  wait(1s)
  tab.visit("/?seed=2")
  expect tab.is_visible("Start the drill")
  tab.visit("/?seed=1")
  expect clocks(tab) == ["0:01", "2:59"]
}

test "a link with another failure opens the briefing, and one with none doesn't" {
  tab = start(failure: "C60")
  wait(1s)
  tab.visit("/?seed=5&fail=C50")
  expect tab.is_visible("Start the drill")
  tab.visit(each("/?seed=5&fail=C60", "/?seed=5", "/?fail=C65"))
  expect clocks(tab) == ["0:01", "2:59"]
}

test "a drill whose failure she turned off comes back with that failure's link, switch and all" {
  tab = open_tab("/?seed=5&fail=C60")
  tab.click(failure_switch)
  tab.click("Start the drill")
  wait(3s)
  tab.visit("/?fail=C60")
  expect clocks(tab) == ["0:03", "2:57"]
  tab.visit("/?fail=B0")
  expect choices(tab) == ("Single trip", true)
  tab.visit("/?seed=5")
  expect clocks(tab) == ["0:03", "2:57"]
  end_drill(tab)
  tab.click("Back to the briefing")
  expect choices(tab) == ("Single trip", false)
}

// Seed 2 draws a failed start for Brackwater.
test "a link with the failure that her drill drew brings it back" {
  is_on = each(false, true)
  tab = open_tab("/?seed=2")
  if is_on { tab.click(failure_switch) }
  tab.click("Start the drill")
  tab.visit("/?seed=2&fail=B0")
  expect tab.is_visible(if is_on { "Resume" } else { "Start the drill" })
}

test "a link with a failure starts afresh, with the switch on, after a drill without one" {
  tab = start()
  tab.visit("/?seed=5&fail=F0")
  expect tab.is_checked(failure_switch)
}

test "a link with an exercise opens the briefing, though the tab has a drill much like it" {
  tab = open_tab(
    each("/?seed=5", "/?exercise=single-trip&seed=5&fail=B0", "/?exercise=single-trip")
  )
  tab.click("Start the drill")
  tab.visit("/?exercise=single-trip&seed=5")
  expect choices(tab) == ("Single trip", false)
}

test "a reload brings back the exercise that she chose instead, and another link doesn't" {
  tab = open_tab("/?exercise=short-notice")
  expect choices(tab) == ("Short notice", false) and tab.texts(css(".rules b")) == ["2:20"]
  tab.click("Unannounced")
  tab.click("Start the drill")
  wait(10s)
  tab.reload()
  wait(1s)
  expect tab.texts(css("h1")) == ["Unannounced"] and tab.is_visible("Resume")
  expect clocks(tab) == ["0:10", "2:50"]
  tab.visit("/?exercise=trip-and-runback")
  expect choices(tab) == ("Trip and runback", false)

  // As with another seed, her drill is there if she goes back.
  tab.visit("/?exercise=short-notice")
  end_drill(tab)
  record = tab.screen()
  tab.reload()
  expect tab.screen() == record
}

test "a drill and its record come back at their link, after she's seen them under another address" {
  set_time_limit(240s)
  tab = open_tab(class_link)
  tab.click("Start the drill")
  wait(5s)
  enter_loss(tab, "540")
  order_by_keys(tab, "c")
  wait(1s)
  tab.visit("/")
  tab.reload()
  expect clocks(tab) == ["0:10", "2:10"]
  tab.back()
  tab.reload()
  expect tab.address() == class_link and clocks(tab) == ["0:10", "2:10"]
  tab.click("Resume")
  wait(90s)
  end_drill(tab)
  expect findings(tab).has("Corran stuck at 60 MW at 1:40.0.")

  record = tab.screen()
  tab.visit("/?seed=7")
  tab.back()
  tab.reload()
  expect tab.screen() == record
  tab.visit("/?exercise=short-notice&seed=8")
  expect choices(tab) == ("Short notice", false)
  tab.visit(class_link)
  tab.click("Back to the briefing")
  expect choices(tab) == ("Short notice", true)
}

test "running it again under another address starts a drill that belongs to that one" {
  tab = open_tab(class_link)
  tab.click("Start the drill")
  end_drill(tab)
  tab.visit("/?seed=7")
  tab.click("Run it again")
  wait(1s)
  tab.visit(class_link)
  expect choices(tab) == ("Short notice", true)
  tab.visit("/?seed=7")
  expect clocks(tab) == ["0:01", "2:19"]
}

const visited = [
  "/",
  "/?seed=7",
  "/?fail=C60",
  "/?seed=8&fail=F0",
  "/?exercise=short-notice",
  class_link,
]

test "no other address changes her drill, or takes it from the one that she started it under" {
  set_time_limit(240s)
  (home, flips_switch) = (each(visited), each(false, true))
  tab = open_tab(home)
  if flips_switch { tab.click(failure_switch) }
  tab.click("Start the drill")
  tab.click("Pause")

  // What's saved has the switch and the failure, which the screen doesn't show.
  (shown, saved) = (tab.screen(), tab.stored(:session, "drill"))
  for other in visited {
    tab.visit(other)
    if other != home and other.contains("exercise=") { expect tab.is_visible("Start the drill") }
    if tab.is_visible("Start the drill") { tab.click(failure_switch) }
    tab.visit(home)
    expect tab.screen() == shown and tab.stored(:session, "drill") == saved
  }
}

test "a link with an exercise turns the switch off, and a reload keeps it on again" {
  tab = open_tab(each("/", "/?seed=9", "/?exercise=single-trip", "/?exercise=unannounced&seed=9"))
  tab.click(failure_switch)
  tab.visit("/?exercise=single-trip&seed=9")
  expect choices(tab) == ("Single trip", false)
  tab.click(failure_switch)
  tab.reload()
  expect choices(tab) == ("Single trip", true)
}

test "a link with an exercise and a failure turns the switch on, and a reload keeps it off again" {
  tab = open_tab("/?seed=7&fail=C60")
  tab.click(failure_switch)
  tab.visit(class_link)
  expect choices(tab) == ("Short notice", true)
  tab.click(failure_switch)
  tab.reload()
  expect choices(tab) == ("Short notice", false)
}

test "without an exercise, dropping the failure turns the switch off, and a new seed leaves it" {
  tab = open_tab(class_link)
  tab.visit("/?seed=9")
  expect not tab.is_checked(failure_switch)
  tab.visit("/?seed=5&fail=C60")
  tab.click(failure_switch)
  tab.visit("/?seed=7&fail=C60")
  expect not tab.is_checked(failure_switch)
}
