import test_tabs { BrowserTab, css, open_tab, wait }
import ./trainee { bad_line, end_drill, enter_loss, order_by_buttons_in_5s, start }

with test_tabs

test "every screen fits a phone, and a readback is in reach without scrolling" {
  set_time_limit(120s)
  tab = open_tab("/")
  tab.resize(360, 700)
  expect not tab.overflows_horizontally(css("html"))
  tab.click("Start the drill")
  expect tab.bounding_box(css(".reserve.aldermoor")).y > 50.0
  enter_loss(tab, "480")
  tab.click("Call Fennick")
  button = tab.bounding_box("That's correct")
  expect 0.0 < button.y and button.y + button.height < 700.0
  expect not tab.overflows_horizontally(css("html"))
  end_drill(tab)
  expect not tab.overflows_horizontally(css("html")) and tab.bounding_box(css("h1")).y > 0.0
}

test "a phone shows only the current step, and any readback that she missed" {
  set_time_limit(120s)
  tab = start(seed: bad_line)
  tab.resize(360, 700)
  expect tab.is_visible("Confirm the loss") and not tab.is_visible("Call reserves")
  enter_loss(tab, "480")
  order_by_buttons_in_5s(tab, "Aldermoor")
  expect tab.is_visible("Call reserves") and tab.is_visible(css(".missed"))
}

test "random clicks in the middle of a drill break nothing" {
  set_time_limit(120s)
  tab = start()
  enter_loss(tab, "480")
  tab.click("Call Corran")
  wait(4s)
  tab.run_random_steps(60)
}

test "Tab doesn't leave a call button hidden behind the pinned step" {
  set_time_limit(120s)
  tab = start()
  tab.resize(1024, 600)
  enter_loss(tab, "480")
  tab.focus("End drill")
  for _ in 0..6 { tab.press("tab") }
  expect tab.is_focused("Call Fennick")
  expect not tab.bounding_box("Call Fennick").overlaps(tab.bounding_box(css(".procedure")))
}

test "in any window, the focused call button is clear of the top bar and the procedure" {
  set_time_limit(120s)
  tab = start(seed: bad_line)
  enter_loss(tab, "480")

  // Missed readbacks make the pinned step taller.
  for plant in ["Aldermoor", "Brackwater"] { order_by_buttons_in_5s(tab, plant) }
  for (width, height) in [(1280, 300), (1024, 600), (844, 390), (683, 384), (360, 500)] {
    tab.resize(width, height)
    tab.focus("End drill")
    for key in List.filled(6, "tab") + List.filled(5, "shift+tab") {
      tab.press(key)
      focused = tab.bounding_box(css(".board :focus"))
      expect not tab.bounding_boxes(css(".top-bar, .procedure")).any(box => box.overlaps(focused))
    }
  }
}

test "a phone on its side shows why a loss was refused" {
  set_time_limit(120s)
  tab = start()
  tab.resize(667, 375)
  enter_loss(tab, "1")
  problem = tab.bounding_box(css(".problem"))
  expect problem.y + problem.height <= 375.0
}

fn shows_in_procedure(tab: BrowserTab, target: Str) -> Bool {
  (box, panel) = (tab.bounding_box(target), tab.bounding_box(css(".procedure")))
  panel.y <= box.y and box.y + box.height <= panel.y + panel.height
}

test "in a short window, each kind of mistake is reported where she can see it" {
  set_time_limit(120s)
  (width, height) = each((667, 375), (844, 300), (360, 400))
  tab = start(seed: bad_line)
  tab.resize(width, height)
  for typed in ["", "1", "lots", "2"] {
    enter_loss(tab, typed)
    expect shows_in_procedure(tab, css(".problem")) and shows_in_procedure(tab, "Loss in MW")
  }

  enter_loss(tab, "480")
  for plant in ["Aldermoor", "Brackwater"] {
    order_by_buttons_in_5s(tab, plant)
    expect shows_in_procedure(tab, css(".missed:last-child"))
  }
}

test "in a short window, a failure is in view, and so are the answers to the next readback" {
  set_time_limit(240s)
  (width, height) = each((667, 375), (360, 700))
  tab = start(failure: "F0")
  tab.resize(width, height)
  enter_loss(tab, "480")
  order_by_buttons_in_5s(tab, "Fennick")

  // It fails while another plant is on the line.
  tab.click("Call Eastgate")
  wait(10s)
  expect shows_in_procedure(tab, css(".failure")) and shows_in_procedure(tab, "That's correct")
  tab.press("y")
  expect shows_in_procedure(tab, css(".failure"))
  tab.press("d")
  expect shows_in_procedure(tab, "That's correct")
}
