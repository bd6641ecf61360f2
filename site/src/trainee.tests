// Helpers that play a drill through the page.
import test_tabs { BrowserTab, css, open_tab, wait }

// With this seed, every readback is right.
pub const clear_line = 5

// With this one, Aldermoor first reads back 106 MW, and Brackwater 80.
pub const bad_line = 9

// An instructor's link, with all three parts.
pub const class_link = "/?exercise=short-notice&seed=7&fail=C60"

pub const failure_switch = "A plant may fail"
pub const drill_link = "Link to this drill"

pub fn start(
  exercise: Str = "Single trip",
  seed: Int = clear_line,
  failure: Str = "",
) -> BrowserTab {
  tab = open_tab(if failure.is_empty() { "/?seed={seed}" } else { "/?seed={seed}&fail={failure}" })
  tab.click(css("input[aria-label='{exercise}']"))
  tab.click("Start the drill")
  tab
}

// A reading looks like "460 → 270 MW".
pub fn drop_in(reading: Text) -> Int {
  numbers = reading.words().list().filter_map(word => word.to_int())
  numbers[0] - numbers[1]
}

pub fn enter_loss(tab: BrowserTab, typed: Str) {
  tab.type("Loss in MW", typed)
  tab.click("Confirm loss")
}

pub fn end_drill(tab: BrowserTab) {
  tab.click("End drill")
  tab.click("End it")
}

pub fn reload_and_resume(tab: BrowserTab) {
  tab.reload()
  tab.click("Resume")
}

// Fast-forwards through this much of the drill's time, in whole seconds.
pub fn fast_forward(tab: BrowserTab, drill_time: Duration) {
  tab.click("Fast-forward")
  wait(drill_time / 10)
  tab.click("Fast-forward")
}

// Answers each readback of the call that she has just made as soon as it's heard, as in "n y".
pub fn answer(tab: BrowserTab, keys: Str) {
  for key in keys.words() {
    wait(4s)
    tab.press(key)
  }
}

// Calls each of these plants, as in "a b c", and answers as soon as it reads back.
pub fn order_by_keys(tab: BrowserTab, plants: Str, answers: Str = "y") {
  for key in plants.words() {
    tab.press(key)
    answer(tab, answers)
  }
}

// Calls a plant, and confirms whatever it read back five seconds later.
pub fn order_by_buttons_in_5s(tab: BrowserTab, plant: Str) {
  tab.click("Call {plant}")
  wait(5s)
  tab.click("That's correct")
}

// Calls the three cheapest plants at 0:10, 0:15 and 0:20, and returns at 0:25. They ramp from 1:20,
// 1:30 and 1:40, and level off at 2:40, 2:30 and 2:15.
pub fn call_the_cheapest(tab: BrowserTab) {
  wait(7s)
  enter_loss(tab, "480")
  wait(3s)
  for plant in ["Aldermoor", "Brackwater", "Corran"] { order_by_buttons_in_5s(tab, plant) }
}

// Starts Single trip, and returns at 0:05 with the loss just confirmed.
pub fn start_at_step_2(seed: Int = clear_line, failure: Str = "") -> BrowserTab {
  tab = start(seed: seed, failure: failure)
  wait(5s)
  enter_loss(tab, "480")
  tab
}

// Returns at 0:09, with Aldermoor called at 0:05 and confirmed at 106 MW.
pub fn miss_aldermoor(failure: Str = "") -> BrowserTab {
  tab = start_at_step_2(seed: bad_line, failure: failure)
  order_by_keys(tab, "a")
  tab
}

// Goes on to get all of Brackwater and Corran, and returns at 0:21.
pub fn fall_short(failure: Str = "") -> BrowserTab {
  tab = miss_aldermoor(failure: failure)
  order_by_keys(tab, "b", answers: "n y")
  order_by_keys(tab, "c")
  tab
}

// She confirms the loss and calls a plant at 0:05, confirms it at 0:09, and ends the drill.
pub fn call_one_and_end(tab: BrowserTab, loss: Str, key: Str, end_at: Duration) {
  tab.click("Start the drill")
  wait(5s)
  enter_loss(tab, loss)
  order_by_keys(tab, key)
  wait(end_at - 9s)
  end_drill(tab)
}
