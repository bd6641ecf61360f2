// How the parts of an address are read.
import test_tabs { css, open_tab, wait }
import ./readings { choices, clocks, link_query }
import ./trainee { end_drill, failure_switch, start }

with test_tabs

test "each exercise's link opens the briefing with it chosen, and the clock waits" {
  (code, title) = each(
    ("single-trip", "Single trip"),
    ("trip-and-runback", "Trip and runback"),
    ("short-notice", "Short notice"),
    ("unannounced", "Unannounced"),
  )
  tab = open_tab("/?exercise={code}")
  wait(5s)
  expect choices(tab) == (title, false)
  tab.click("Start the drill")
  expect tab.texts(css("h1")) == [title] and clocks(tab)[0] == "0:00"
}

test "any other exercise is ignored" {
  code = each("Short-Notice", "short_notice", "runback", "")
  tab = open_tab("/?exercise={code}")
  expect choices(tab) == ("Single trip", false)

  // So the tab keeps its switch, as it does under any address without an exercise.
  tab.click(failure_switch)
  tab.visit("/?exercise={code}&seed=9")
  expect choices(tab) == ("Single trip", true)
}

test "an address with an ignored exercise is the same as one without" {
  tab = open_tab("/?exercise=runback&seed=9&fail=C60")
  expect choices(tab) == ("Single trip", true)
  tab.click("Start the drill")
  other = start(seed: 9, failure: "C60")
  expect tab.stored(:session, "drill") is some(saved) and saved == other.stored(:session, "drill")
  other.visit("/?exercise=runback&seed=9&fail=C60")
  expect other.is_visible("Resume")
}

test "only a plant's capital letter and an allowed amount turn the switch on" {
  tab = open_tab("/?fail=C60")
  expect tab.is_checked(failure_switch)
  for code in ["C140", "C65", "G0", "c60", "C"] {
    tab.visit("/?fail={code}")
    expect not tab.is_checked(failure_switch)
  }
}

fn link_of_a_drill_at(address: Str) -> Text {
  tab = open_tab(address)
  tab.click("Start the drill")
  end_drill(tab)
  tab.reload()
  link_query(tab)
}

test "a seed is any whole number that fits in 64 bits, and a reload keeps it" {
  (written, seed) = each(
    ("1000000000000000005", 1_000_000_000_000_000_005),
    ("9223372036854775807", Int.max_value()),
    ("-9223372036854775808", Int.min_value()),
    ("%2B00000000000000000007", 7),
  )
  expect link_of_a_drill_at("/?seed={written}") == "?exercise=single-trip&seed={seed}"
}

test "any other seed is ignored, and one is drawn" {
  written = each("9223372036854775808", "-9223372036854775809", "7.0", "seven", "")
  drawn = link_of_a_drill_at("/?seed={written}").strip_prefix("?exercise=single-trip&seed=")
  expect drawn?.to_int() is some(seed) and 7 < seed < 1_000_000_000
}
