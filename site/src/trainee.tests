// Helpers that play a drill through the page.
import test_tabs { BrowserTab, css, open_tab, wait }

// With this seed, every readback is right.
pub const clear_line = 5

// With this one, Aldermoor first reads back 106 MW, and Brackwater 80.
pub const bad_line = 9

pub const failure_switch = "A plant may fail"

pub fn start(
  exercise: Str = "Single trip",
  seed: Int = clear_line,
  failure: Str = "",
) -> BrowserTab {
  tab = open_tab(if failure.is_empty() { "/?seed={seed}" } else { "/?seed={seed}&fail={failure}" })
  tab.click(css("input[aria-label='{exercise}']"))
  tab.click("Start the drill")
  tab
}

// A reading looks like "460 → 270 MW".
pub fn drop_in(reading: Text) -> Int {
  numbers = reading.words().list().filter_map(word => word.to_int())
  numbers[0] - numbers[1]
}

pub fn enter_loss(tab: BrowserTab, typed: Str) {
  tab.type("Loss in MW", typed)
  tab.click("Confirm loss")
}

pub fn end_drill(tab: BrowserTab) {
  tab.click("End drill")
  tab.click("End it")
}

// Calls a plant, and confirms whatever it read back five seconds later.
pub fn call_and_confirm(tab: BrowserTab, plant: Str) {
  tab.click("Call {plant}")
  wait(5s)
  tab.click("That's correct")
}

// Calls the three cheapest plants at 0:10, 0:15 and 0:20, and returns at 0:25. They ramp from 1:20,
// 1:30 and 1:40, and level off at 2:40, 2:30 and 2:15.
pub fn call_the_cheapest(tab: BrowserTab) {
  wait(7s)
  enter_loss(tab, "480")
  wait(3s)
  for plant in ["Aldermoor", "Brackwater", "Corran"] { call_and_confirm(tab, plant) }
}
