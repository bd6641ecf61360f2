// Helpers that read what the page shows.
import test_tabs { BrowserTab, css }
import ./trainee { drill_link, failure_switch }

// The exercise that's chosen in the briefing, and whether "A plant may fail" is on.
pub fn choices(tab: BrowserTab) -> (Text, Bool) {
  (tab.name_of(css("[name=exercise]:checked")), tab.is_checked(failure_switch))
}

// All that's on the screen, apart from the address on its first line.
pub fn page(tab: BrowserTab) -> Text { tab.screen().lines()[1..].join("\n") }

// The time since the trip, and the time to the deadline.
pub fn clocks(tab: BrowserTab) -> List<Text> { tab.texts(css(".clocks dd")) }

pub fn step_shown(tab: BrowserTab) -> Text { tab.texts(css("[aria-current=step] h2")).join("|") }

// What the board says of a reserve, as in "0:30, left to call".
pub fn state_of(tab: BrowserTab, reserve: Str) -> Text {
  tab.texts(css(".reserve.{reserve} .state > *")).join(", ")
}

pub fn by_deadline(tab: BrowserTab) -> Text { tab.texts(css(".power .figure"))[1] }

// The bill so far, and the best total that's still open.
pub fn costs(tab: BrowserTab) -> List<Text> { tab.texts(css(".cost .figure")) }

pub fn best_total(tab: BrowserTab) -> Text { costs(tab)[1] }

// The corners of a shape in a lane or the chart.
pub fn points(tab: BrowserTab, selector: Str) -> Text? { tab.attribute(css(selector), "points") }

// The record's closing time, her own time, the cost and the errors caught.
pub fn results(tab: BrowserTab) -> List<Text> { tab.texts(css(".results .figure")) }

pub fn choosing_and_waiting(tab: BrowserTab) -> List<Text> {
  tab.texts(css(".totals :is(.choosing, .waiting) .figure"))
}

pub fn findings(tab: BrowserTab) -> List<Text> { tab.texts(css(".findings li")) }

// A column of the record's table of calls, counting from 1.
pub fn calls_column(tab: BrowserTab, number: Int) -> List<Text> {
  tab.texts(css(".calls tbody tr > :nth-child({number})"))
}

pub fn log_lines(tab: BrowserTab) -> List<Text> { tab.texts(css(".log li")) }

pub fn written_link(tab: BrowserTab) -> Text { tab.texts(css(".drill-link span")).join("|") }

// The query of the record's link, which the address that's written beside it has to end with.
pub fn link_query(tab: BrowserTab) -> Text {
  href = tab.attribute(drill_link, "href") else panic("the link leads nowhere")
  expect written_link(tab).ends_with("/{href}")
  href
}
