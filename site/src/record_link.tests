// The record's link to its own drill.
import test_tabs { BrowserTab, css, open_tab, wait }
import ./readings { choices, link_query, page, written_link }
import ./trainee {
  answer, call_one_and_end, drill_link, drop_in, end_drill, enter_loss, failure_switch, start,
}

with test_tabs

test "the link has the exercise and the seed, and gives the same loss and wrong readback" {
  tab = open_tab("/?seed=9")
  tab.click("Unannounced")
  tab.click("Start the drill")
  wait(5s)
  end_drill(tab)
  expect link_query(tab) == "?exercise=unannounced&seed=9" and tab.address() == "/?seed=9"

  other = open_tab("/{link_query(tab)}")
  expect choices(other) == ("Unannounced", false)
  other.click("Start the drill")
  enter_loss(other, "600")
  other.press("a")
  wait(4s)
  expect other.texts(css(".heard b")) == ["60 MW"]
}

test "the link has a failure that was drawn, and the same moves give the same record" {
  set_time_limit(240s)
  tab = open_tab("/?seed=7")
  tab.click("Short notice")
  tab.click(failure_switch)
  call_one_and_end(tab, "540", "c", 105s)
  expect link_query(tab) == "?exercise=short-notice&seed=7&fail=C60"

  other = open_tab("/{link_query(tab)}")
  expect choices(other) == ("Short notice", true)
  call_one_and_end(other, "540", "c", 105s)
  expect page(other) == page(tab)
  expect other.has_text(css(".findings"), "Corran stuck at 60 MW at 1:40.0.")
}

test "following the link opens the briefing, even at the same address, and adds no run" {
  set_time_limit(240s)
  tab = open_tab("/?fail=B0&seed=005&class=2")
  for runs in 1..=2 {
    call_one_and_end(tab, "480", "b", 85s)
    expect link_query(tab) == "?exercise=single-trip&seed=5&fail=B0"
    tab.reload()
    expect link_query(tab) == "?exercise=single-trip&seed=5&fail=B0"
    tab.click(drill_link)
    expect tab.address() == "/?exercise=single-trip&seed=5&fail=B0"
    expect choices(tab) == ("Single trip", true) and tab.count(css(".runs tbody tr")) == runs
  }

  tab.reload()
  expect choices(tab) == ("Single trip", true)
}

test "following the link to the same address puts the switch as the link has it" {
  tab = open_tab("/?exercise=single-trip&seed=5")
  tab.click(failure_switch)
  tab.click("Start the drill")
  end_drill(tab)
  expect "/{link_query(tab)}" == tab.address()
  tab.click(drill_link)
  expect choices(tab) == ("Single trip", false)
}

// Chromium goes back to the page as it was left, so try this one with --browser too.
test "Back from the link doesn't show a record that's no longer saved" {
  tab = open_tab("/?exercise=short-notice")
  tab.click("Start the drill")
  end_drill(tab)
  tab.click(drill_link)
  expect choices(tab) == ("Short notice", false)
  tab.back()
  expect tab.address() == "/?exercise=short-notice" and choices(tab) == ("Short notice", false)
}

// Calls every plant, and returns the four meters' readings and the six first readbacks.
fn call_them_all(tab: BrowserTab) -> List<Text> {
  tab.click("Start the drill")
  var seen = tab.texts(css(".meters .figure"))
  enter_loss(tab, "{seen.sum(drop_in)}")
  for key in ["f", "e", "d", "c", "b", "a"] {
    tab.press(key)
    wait(4s)
    seen.append(tab.texts(css(".heard b")))
    tab.press("n")
    answer(tab, "y")
  }

  seen
}

test "the link has a seed that was drawn, and running it again draws another" {
  set_time_limit(240s)
  tab = open_tab("/")
  tab.click("Unannounced")
  seen = call_them_all(tab)
  tab.click("Fast-forward")
  expect test_tabs.becomes_true(20s, () => tab.is_enabled("Declare recovery"))
  tab.press("r")
  first = link_query(tab)
  expect tab.has_text(css("h1"), "Recovered") and tab.address() == "/"
  expect first.strip_prefix("?exercise=unannounced&seed=")?.to_int() is not none
  expect call_them_all(open_tab("/{first}")) == seen and seen.size == 10

  tab.click("Run it again")
  end_drill(tab)
  expect link_query(tab) != first and tab.address() == "/"
}

// Seed 7 draws Corran sticking at 60 MW, which would be at 1:40.
test "the link doesn't give away a failure that hasn't happened, whether drawn or set" {
  set_time_limit(240s)
  records = ["off", "drawn", "set"].map(failure => {
    tab = open_tab(if failure == "set" { "/?seed=7&fail=C0" } else { "/?seed=7" })
    tab.click("Short notice")
    if failure == "drawn" { tab.click(failure_switch) }
    call_one_and_end(tab, "540", "c", 10s)
    expect link_query(tab) == "?exercise=short-notice&seed=7"
    page(tab)
  })

  expect records[1] == records[0] and records[2] == records[0]
}

test "the link has no failure from the address if she turned the switch off" {
  tab = open_tab("/?seed=-5&fail=F0")
  tab.click(failure_switch)
  call_one_and_end(tab, "480", "f", 25s)
  expect link_query(tab) == "?exercise=single-trip&seed=-5"
}

test "the whole address keeps the page's path, and drops its fragment" {
  tab = open_tab("/index.html?seed=5#top")
  tab.click("Start the drill")
  end_drill(tab)
  (scheme, rest) = written_link(tab).cut_text("://")
  expect scheme.starts_with("http")
  expect rest?.cut('/').1 == "index.html?exercise=single-trip&seed=5"
  tab.click(drill_link)
  expect tab.address() == "/index.html?exercise=single-trip&seed=5"
}

test "opening the link elsewhere leaves this tab's record, even after a reload" {
  tab = start()
  end_drill(tab)
  shown = page(tab)
  tab.press_in(drill_link, each("ctrl+enter", "shift+enter"))
  tab.reload()
  expect page(tab) == shown and tab.address() == "/?seed=5"
}
