// The desk on a narrow touch screen.
import json
import test_tabs { BrowserTab, css, open_blank_tab, wait }
import ./drill { Drill }
import ./failures { Failure }
import ./incidents
import ./readings { clocks }
import ./rehearsal { order_checked, order_unchecked_in_5s, run }
import ./trainee { bad_line, enter_loss }
import ./transcript { Transcript }

with test_tabs

fn start_on_phone(address: Str, width: Int, height: Int) -> BrowserTab {
  tab = open_blank_tab()
  tab.add_touch_screen()
  tab.resize(width, height)
  tab.visit(address)
  tab.click("Start the drill")
  tab
}

// Nothing scrolls sideways, and the clocks and the buttons are whole, in view and apart.
fn expect_fit(tab: BrowserTab, width: Int, height: Int) {
  expect not tab.overflows_horizontally(css("html, .top-bar, .clocks div, .controls button"))
  expect not tab.overflows_horizontally(css(".procedure, .about, .side, .readout"))
  parts = tab.bounding_boxes(css(".clocks div, .controls button"))
  expect parts.size == 4

  // So is the step, in a window that's narrow enough to pin it.
  pinned = if width < 1088 { tab.bounding_boxes(css(".procedure")) } else { [] }
  for i, box in parts + pinned {
    expect box.x >= 0.0 and box.x + box.width <= F64(width)
    expect box.y >= 0.0 and box.y + box.height <= F64(height)
    expect not parts[..i].any(other => other.overlaps(box))
  }
}

test "the desk fits, running or paused, before the deadline and after it" {
  set_time_limit(240s)
  (width, height) = each((320, 568), (360, 740))
  tab = start_on_phone("/?seed={bad_line}", width, height)
  expect_fit(tab, width, height)
  enter_loss(tab, "480")
  tab.click("Call Aldermoor")
  wait(4s)
  expect tab.is_enabled("That's correct")
  expect_fit(tab, width, height)
  tab.click("Pause")
  expect_fit(tab, width, height)
  tab.click("Resume")
  wait(196s)
  expect clocks(tab) == ["3:20", "+0:20"]
  expect_fit(tab, width, height)
  tab.click("Pause")
  expect_fit(tab, width, height)
}

// The desk at each step, with each alert, and with each length of clock up to a day's.
fn every_desk() -> List<Drill> {
  failure = Failure { reserve: :fennick, amount: 0 }
  var drill = Drill(incidents.draw(:runback, bad_line), failure: failure), desks = List<Drill>()
  desks.push(drill)
  drill.act(:confirm_loss(610))
  order_unchecked_in_5s(edit drill, [:fennick, :aldermoor, :brackwater])
  desks.push(drill)
  drill.act(:call(:corran))
  run(edit drill, 1650 - drill.now)
  desks.push(drill)
  drill.act(:confirm_readback)
  order_checked(edit drill, [:dunmere, :eastgate])
  for minutes in [3, 13, 24 * 60] {
    run(edit drill, minutes * 600 - drill.now)
    desks.push(drill)
  }

  desks
}

// These are common phones, and the two sides of each width at which the layout changes.
const widths = [320, 344, 360, 375, 383, 384, 412, 639, 640, 735, 736, 1087, 1088]

test "every desk fits every width, with a touch screen or without" {
  set_time_limit(240s)
  tab = open_blank_tab()
  if each(true, false) { tab.add_touch_screen() }
  tab.visit("/")
  for drill in every_desk() {
    tab.store(:session, "drill", json.encode(Transcript(drill)))
    tab.reload()
    for button in ["Resume", "Pause"] {
      for width in widths {
        tab.resize(width, 568)
        expect_fit(tab, width, 568)
      }

      tab.click(button)
    }
  }
}
