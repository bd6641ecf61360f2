// The desk on a narrow touch screen.
import test_tabs { BrowserTab, css, open_blank_tab, wait }
import ./trainee { bad_line, enter_loss }

with test_tabs

fn start_on_phone(address: Str, width: Int, height: Int) -> BrowserTab {
  tab = open_blank_tab()
  tab.add_touch_screen()
  tab.resize(width, height)
  tab.visit(address)
  tab.click("Start the drill")
  tab
}

// Nothing scrolls sideways, and the clocks and the buttons are whole, in view and apart.
fn expect_fit(tab: BrowserTab, width: Int, height: Int) {
  expect not tab.overflows_horizontally(css("html, .top-bar, .clocks div, .controls button"))
  expect not tab.overflows_horizontally(css(".procedure"))
  parts = tab.bounding_boxes(css(".clocks div, .controls button"))
  expect parts.size == 4
  for i, box in parts + [tab.bounding_box(css(".procedure"))] {
    expect box.x >= 0.0 and box.x + box.width <= F64(width)
    expect box.y >= 0.0 and box.y + box.height <= F64(height)
    expect not parts[..i].any(other => other.overlaps(box))
  }
}

test "the desk fits, running or paused, before the deadline and after it" {
  set_time_limit(240s)
  (width, height) = each((320, 568), (360, 740))
  tab = start_on_phone("/?seed={bad_line}", width, height)
  expect_fit(tab, width, height)
  enter_loss(tab, "480")
  tab.click("Call Aldermoor")
  wait(4s)
  expect tab.is_enabled("That's correct")
  expect_fit(tab, width, height)
  tab.click("Pause")
  expect_fit(tab, width, height)
  tab.click("Resume")
  wait(196s)
  expect tab.texts(css(".clocks dd")) == ["3:20", "+0:20"]
  expect_fit(tab, width, height)
  tab.click("Pause")
  expect_fit(tab, width, height)
}
