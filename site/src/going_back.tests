// A drill stays with the address that she started it under, wherever else she looks.
import test_tabs { BrowserTab, css, open_tab, wait }
import ./trainee { choices, end_drill, enter_loss }

with test_tabs

const link = "/?exercise=short-notice&seed=7&fail=C60"

fn clocks(tab: BrowserTab) -> List<Text> { tab.texts(css(".clocks dd")) }

test "a drill and its record come back at their link, after she's seen them under another address" {
  set_time_limit(240s)
  tab = open_tab(link)
  tab.click("Start the drill")
  wait(5s)
  enter_loss(tab, "540")
  tab.press("c")
  wait(4s)
  tab.press("y")
  wait(1s)
  tab.visit("/")
  tab.reload()
  expect clocks(tab) == ["0:10", "2:10"]
  tab.back()
  tab.reload()
  expect tab.address() == link and clocks(tab) == ["0:10", "2:10"]
  tab.click("Resume")
  wait(90s)
  end_drill(tab)
  expect tab.texts(css(".findings li")).has("Corran stuck at 60 MW at 1:40.0.")

  record = tab.screen()
  tab.visit("/?seed=7")
  tab.back()
  tab.reload()
  expect tab.screen() == record
  tab.visit("/?exercise=short-notice&seed=8")
  expect choices(tab) == ("Short notice", false)
  tab.visit(link)
  tab.click("Back to the briefing")
  expect choices(tab) == ("Short notice", true)
}

test "running it again under another address starts a drill that belongs to that one" {
  tab = open_tab(link)
  tab.click("Start the drill")
  end_drill(tab)
  tab.visit("/?seed=7")
  tab.click("Run it again")
  wait(1s)
  tab.visit(link)
  expect choices(tab) == ("Short notice", true)
  tab.visit("/?seed=7")
  expect clocks(tab) == ["0:01", "2:19"]
}
