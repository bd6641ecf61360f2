// Helpers that play a drill through the page.
import test_tabs { BrowserTab, css, open_tab, wait }

// With this seed, every readback is right.
pub const clear_line = 5

// With this one, Aldermoor first reads back 106 MW, and Brackwater 80.
pub const bad_line = 9

pub fn start(exercise: Str = "Single trip", seed: Int = clear_line) -> BrowserTab {
  tab = open_tab("/?seed={seed}")
  tab.click(css("input[aria-label='{exercise}']"))
  tab.click("Start the drill")
  tab
}

pub fn enter_loss(tab: BrowserTab, typed: Str) {
  tab.type("Loss in MW", typed)
  tab.click("Confirm loss")
}

pub fn step_shown(tab: BrowserTab) -> Text { tab.texts(css("[aria-current=step] h2")).join("|") }

// What the board says of a reserve, as in "0:30, left to call".
pub fn state_of(tab: BrowserTab, reserve: Str) -> Text {
  tab.texts(css(".reserve.{reserve} .state > *")).join(", ")
}
