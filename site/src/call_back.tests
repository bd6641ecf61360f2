// Calling a plant back, through the page.
import test_tabs { BrowserTab, css, wait }
import ./trainee { bad_line, enter_loss, start, state_of, step_shown }

with test_tabs

// Returns at 0:09, with Aldermoor called at 0:05 and confirmed at 106 MW.
fn miss_aldermoor() -> BrowserTab {
  tab = start(seed: bad_line)
  wait(5s)
  enter_loss(tab, "480")
  tab.press("a")
  wait(4s)
  tab.press("y")
  tab
}

// Goes on to get all of Brackwater and Corran, and returns at 0:21.
fn fall_short() -> BrowserTab {
  tab = miss_aldermoor()
  for keys in ["b", "n", "y c"] {
    for key in keys.words() { tab.press(key) }
    wait(4s)
  }

  tab.press("y")
  tab
}

fn by_deadline(tab: BrowserTab) -> Text { tab.texts(css(".power .figure"))[1] }

test "a call back in the start delay costs neither money nor time" {
  set_time_limit(120s)
  tab = miss_aldermoor()
  expect tab.has_text(css(".missed"), "Call it back") and by_deadline(tab) == "106 MW"
  tab.click("Call back Aldermoor")
  wait(3.9s)
  expect tab.is_disabled("That's correct") and tab.is_disabled("Call back Aldermoor")
  wait(100ms)
  expect tab.texts(css("q"))
    == ["Aldermoor, I say again, raise to 160 MW.", "Understood, raising to 160 MW."]
  expect tab.is_visible(css(".missed")) and by_deadline(tab) == "106 MW"

  tab.click("That's correct")
  expect tab.count(css(".missed")) == 0 and by_deadline(tab) == "160 MW"
  expect tab.texts(css(".cost .figure")) == ["$3,200", "$15,600"]
  tab.press("a")
  expect step_shown(tab) == "Call reserves" and tab.count(css(".aldermoor button")) == 0

  wait(61.9s)
  expect state_of(tab, "aldermoor") == "0 MW, ramps in 0:00.1"
  wait(100ms)
  expect state_of(tab, "aldermoor") == "0 MW, ramping"
  wait(79.9s)
  expect state_of(tab, "aldermoor") == "159 MW, ramping"
  wait(100ms)
  expect state_of(tab, "aldermoor") == "160 MW, steady"
}

test "the best total counts on a call back until that would be too late" {
  set_time_limit(120s)
  tab = fall_short()
  expect tab.texts(css(".cost .figure")) == ["$15,600", "$15,600"]
  wait(106.9s)
  expect state_of(tab, "aldermoor") == "105 MW, ramping"
  wait(100ms)
  expect state_of(tab, "aldermoor") == "106 MW, steady"
  wait(21s)
  expect tab.texts(css(".cost .figure")) == ["$15,600", "$15,600"]
  wait(100ms)
  expect tab.texts(css(".cost .figure")) == ["$15,600", "$41,600"]
}

fn points(tab: BrowserTab, selector: Str) -> Text? { tab.attribute(css(selector), "points") }

test "the lane outlines what a call back would give, and the chart has it once it's confirmed" {
  set_time_limit(120s)
  tab = miss_aldermoor()
  wait(131s)
  if_prompt = "750,0 1280,1060 1440,1060 1710,1600 2000,1600 2000,0"
  expect points(tab, ".reserve.aldermoor .possible") == if_prompt
  tab.press("a")
  wait(2s)
  expect points(tab, ".reserve.aldermoor .possible") == if_prompt

  wait(8s)
  put_right = "750,0 1280,1060 1500,1060 1770,1600 2000,1600 2000,0"
  expect points(tab, ".reserve.aldermoor .possible") == put_right
  expect points(tab, ".layer .due") == "750,0 1280,1060 2000,1060 2000,0"
  tab.press("y")
  expect points(tab, ".layer .due") == put_right and points(tab, ".reserve .due") == put_right
  expect tab.count(css(".aldermoor .possible")) == 0
}
