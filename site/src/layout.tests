// How the screens fit a phone or a short window.
import json
import test_tabs { BrowserTab, css, open_blank_tab, open_tab, wait }
import ./drill { Drill }
import ./failures { Failure }
import ./incidents
import ./readings { clocks, link_query }
import ./rehearsal { order_checked, order_unchecked_in_5s, run }
import ./trainee {
  bad_line, call_one_and_end, drill_link, end_drill, enter_loss, order_by_buttons_in_5s, start,
}
import ./transcript { Transcript }

with test_tabs

test "every screen fits a phone, and a readback is in reach without scrolling" {
  set_time_limit(120s)
  tab = open_tab("/")
  tab.resize(360, 700)
  expect not tab.overflows_horizontally(css("html"))
  tab.click("Start the drill")
  expect tab.bounding_box(css(".reserve.aldermoor")).y > 50.0
  enter_loss(tab, "480")
  tab.click("Call Fennick")
  button = tab.bounding_box("That's correct")
  expect 0.0 < button.y and button.y + button.height < 700.0
  expect not tab.overflows_horizontally(css("html"))
  end_drill(tab)
  expect not tab.overflows_horizontally(css("html")) and tab.bounding_box(css("h1")).y > 0.0
}

test "a phone shows only the current step, and any readback that she missed" {
  set_time_limit(120s)
  tab = start(seed: bad_line)
  tab.resize(360, 700)
  expect tab.is_visible("Confirm the loss") and not tab.is_visible("Call reserves")
  enter_loss(tab, "480")
  order_by_buttons_in_5s(tab, "Aldermoor")
  expect tab.is_visible("Call reserves") and tab.is_visible(css(".missed"))
}

test "Tab doesn't leave a call button hidden behind the pinned step" {
  set_time_limit(120s)
  tab = start()
  tab.resize(1024, 600)
  enter_loss(tab, "480")
  tab.focus("End drill")
  for _ in 0..6 { tab.press("tab") }
  expect tab.is_focused("Call Fennick")
  expect not tab.bounding_box("Call Fennick").overlaps(tab.bounding_box(css(".procedure")))
}

test "in any window, the focused call button is clear of the top bar and the procedure" {
  set_time_limit(120s)
  tab = start(seed: bad_line)
  enter_loss(tab, "480")

  // Missed readbacks make the pinned step taller.
  for plant in ["Aldermoor", "Brackwater"] { order_by_buttons_in_5s(tab, plant) }
  for (width, height) in [(1280, 300), (1024, 600), (844, 390), (683, 384), (360, 500)] {
    tab.resize(width, height)
    tab.focus("End drill")
    for key in List.filled(6, "tab") + List.filled(5, "shift+tab") {
      tab.press(key)
      focused = tab.bounding_box(css(".board :focus"))
      expect not tab.bounding_boxes(css(".top-bar, .procedure")).any(box => box.overlaps(focused))
    }
  }
}

test "a phone on its side shows why a loss was refused" {
  set_time_limit(120s)
  tab = start()
  tab.resize(667, 375)
  enter_loss(tab, "1")
  problem = tab.bounding_box(css(".problem"))
  expect problem.y + problem.height <= 375.0
}

fn shows_in_procedure(tab: BrowserTab, target: Str) -> Bool {
  (box, panel) = (tab.bounding_box(target), tab.bounding_box(css(".procedure")))
  panel.y <= box.y and box.y + box.height <= panel.y + panel.height
}

test "in a short window, each kind of mistake is reported where she can see it" {
  set_time_limit(120s)
  (width, height) = each((667, 375), (844, 300), (360, 400))
  tab = start(seed: bad_line)
  tab.resize(width, height)
  for typed in ["", "1", "lots", "2"] {
    enter_loss(tab, typed)
    expect shows_in_procedure(tab, css(".problem")) and shows_in_procedure(tab, "Loss in MW")
  }

  enter_loss(tab, "480")
  for plant in ["Aldermoor", "Brackwater"] {
    order_by_buttons_in_5s(tab, plant)
    expect shows_in_procedure(tab, css(".missed:last-child"))
  }
}

test "in a short window, a failure is in view, and so are the answers to the next readback" {
  set_time_limit(240s)
  (width, height) = each((667, 375), (360, 700))
  tab = start(failure: "F0")
  tab.resize(width, height)
  enter_loss(tab, "480")
  order_by_buttons_in_5s(tab, "Fennick")

  // It fails while another plant is on the line.
  tab.click("Call Eastgate")
  wait(10s)
  expect shows_in_procedure(tab, css(".failure")) and shows_in_procedure(tab, "That's correct")
  tab.press("y")
  expect shows_in_procedure(tab, css(".failure"))
  tab.press("d")
  expect shows_in_procedure(tab, "That's correct")
}

fn start_on_phone(address: Str, width: Int, height: Int) -> BrowserTab {
  tab = open_blank_tab()
  tab.add_touch_screen()
  tab.resize(width, height)
  tab.visit(address)
  tab.click("Start the drill")
  tab
}

// Nothing scrolls sideways, and the clocks and the buttons are whole, in view and apart.
fn expect_fit(tab: BrowserTab, width: Int, height: Int) {
  expect not tab.overflows_horizontally(css("html, .top-bar, .clocks div, .controls button"))
  expect not tab.overflows_horizontally(css(".procedure, .about, .side, .readout"))
  parts = tab.bounding_boxes(css(".clocks div, .controls button"))
  expect parts.size == 4

  // So is the step, in a window that's narrow enough to pin it.
  pinned = if width < 1088 { tab.bounding_boxes(css(".procedure")) } else { [] }
  for i, box in parts + pinned {
    expect box.x >= 0.0 and box.x + box.width <= F64(width)
    expect box.y >= 0.0 and box.y + box.height <= F64(height)
    expect not parts[..i].any(other => other.overlaps(box))
  }
}

test "the desk fits, running or paused, before the deadline and after it" {
  set_time_limit(240s)
  (width, height) = each((320, 568), (360, 740))
  tab = start_on_phone("/?seed={bad_line}", width, height)
  expect_fit(tab, width, height)
  enter_loss(tab, "480")
  tab.click("Call Aldermoor")
  wait(4s)
  expect tab.is_enabled("That's correct")
  expect_fit(tab, width, height)
  tab.click("Pause")
  expect_fit(tab, width, height)
  tab.click("Resume")
  wait(196s)
  expect clocks(tab) == ["3:20", "+0:20"]
  expect_fit(tab, width, height)
  tab.click("Pause")
  expect_fit(tab, width, height)
}

// The desk at each step, with each alert, and with each length of clock up to a day's.
fn every_desk() -> List<Drill> {
  failure = Failure { reserve: :fennick, amount: 0 }
  var drill = Drill(incidents.draw(:runback, bad_line), failure: failure), desks = List<Drill>()
  desks.push(drill)
  drill.act(:confirm_loss(610))
  order_unchecked_in_5s(edit drill, [:fennick, :aldermoor, :brackwater])
  desks.push(drill)
  drill.act(:call(:corran))
  run(edit drill, 1650 - drill.now)
  desks.push(drill)
  drill.act(:confirm_readback)
  order_checked(edit drill, [:dunmere, :eastgate])
  for minutes in [3, 13, 24 * 60] {
    run(edit drill, minutes * 600 - drill.now)
    desks.push(drill)
  }

  desks
}

// These are common phones, and the two sides of each width at which the layout changes.
const widths = [320, 344, 360, 375, 383, 384, 412, 639, 640, 735, 736, 1087, 1088]

test "every desk fits every width, with a touch screen or without" {
  set_time_limit(240s)
  tab = open_blank_tab()
  if each(true, false) { tab.add_touch_screen() }
  tab.visit("/")
  for drill in every_desk() {
    tab.store(:session, "drill", json.encode(Transcript(drill)))
    tab.reload()
    for button in ["Resume", "Pause"] {
      for width in widths {
        tab.resize(width, 568)
        expect_fit(tab, width, 568)
      }

      tab.click(button)
    }
  }
}

test "the longest link fits a phone, and is printed" {
  set_time_limit(240s)
  tab = open_tab("/?exercise=trip-and-runback&seed=999999999999999997&fail=F120")
  tab.resize(320, 700)
  call_one_and_end(tab, "610", "f", 30s)
  expect link_query(tab) == "?exercise=trip-and-runback&seed=999999999999999997&fail=F120"
  expect not tab.overflows_horizontally(css("html"))
  (address, buttons) =
    (tab.bounding_box(css(".drill-link span")), tab.bounding_box(css(".actions")))
  expect address.x + address.width <= 320.0
    and tab.bounding_box(drill_link).y > buttons.y + buttons.height
  tab.set_printing(true)
  expect tab.is_visible(css(".drill-link span")) and not tab.is_visible("Run it again")
}
