// A drill stays with the address that she started it under, wherever else she looks.
import test_tabs { BrowserTab, css, open_tab, wait }
import ./readings { choices, clocks, findings }
import ./trainee { end_drill, enter_loss, failure_switch, order_by_keys, start }

with test_tabs

const link = "/?exercise=short-notice&seed=7&fail=C60"

test "a drill and its record come back at their link, after she's seen them under another address" {
  set_time_limit(240s)
  tab = open_tab(link)
  tab.click("Start the drill")
  wait(5s)
  enter_loss(tab, "540")
  order_by_keys(tab, "c")
  wait(1s)
  tab.visit("/")
  tab.reload()
  expect clocks(tab) == ["0:10", "2:10"]
  tab.back()
  tab.reload()
  expect tab.address() == link and clocks(tab) == ["0:10", "2:10"]
  tab.click("Resume")
  wait(90s)
  end_drill(tab)
  expect findings(tab).has("Corran stuck at 60 MW at 1:40.0.")

  record = tab.screen()
  tab.visit("/?seed=7")
  tab.back()
  tab.reload()
  expect tab.screen() == record
  tab.visit("/?exercise=short-notice&seed=8")
  expect choices(tab) == ("Short notice", false)
  tab.visit(link)
  tab.click("Back to the briefing")
  expect choices(tab) == ("Short notice", true)
}

test "running it again under another address starts a drill that belongs to that one" {
  tab = open_tab(link)
  tab.click("Start the drill")
  end_drill(tab)
  tab.visit("/?seed=7")
  tab.click("Run it again")
  wait(1s)
  tab.visit(link)
  expect choices(tab) == ("Short notice", true)
  tab.visit("/?seed=7")
  expect clocks(tab) == ["0:01", "2:19"]
}

const addresses = [
  "/",
  "/?seed=7",
  "/?fail=C60",
  "/?seed=8&fail=F0",
  "/?exercise=short-notice",
  link,
]

test "no other address changes her drill, or takes it from the one that she started it under" {
  set_time_limit(240s)
  (home, flips_switch) = (each(addresses), each(false, true))
  tab = open_tab(home)
  if flips_switch { tab.click(failure_switch) }
  tab.click("Start the drill")
  tab.click("Pause")

  // What's saved has the switch and the failure, which the screen doesn't show.
  (shown, saved) = (tab.screen(), tab.stored(:session, "drill"))
  for other in addresses {
    tab.visit(other)
    if other != home and other.contains("exercise=") { expect tab.is_visible("Start the drill") }
    if tab.is_visible("Start the drill") { tab.click(failure_switch) }
    tab.visit(home)
    expect tab.screen() == shown and tab.stored(:session, "drill") == saved
  }
}

// The page loads again if its saved drill changes under it, and none of these is such a change.
test "a drill that couldn't be saved stays while she uses another tab" {
  tab = start()
  tab.set_storage_full(true)
  wait(2s)
  tab.hide()
  tab.store(:local, "runs", "[]")
  tab.show()
  expect clocks(tab) == ["0:02", "2:58"] and tab.browser_messages().is_empty()
}
