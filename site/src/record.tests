import test_tabs { BrowserTab, css, open_tab, role, wait }
import ./readings { calls_column, findings, log_lines, results, state_of }
import ./trainee {
  bad_line, call_the_cheapest, end_drill, enter_loss, fast_forward, order_by_buttons_in_5s,
  order_by_keys, start,
}

with test_tabs

// She catches Aldermoor's slip, misses Brackwater's, and makes up for it too late with Dunmere.
// That ramps from 2:45 at 5 MW a second, and so supplies the missing 100 MW at 3:05. A call back to
// Brackwater would have met the deadline up to 2:47.6, so the next move was hers until then.
fn play_badly() -> BrowserTab {
  tab = start(seed: bad_line)
  wait(8s)
  enter_loss(tab, "480")
  wait(2s)
  tab.click("Call Aldermoor")
  wait(6s)
  tab.click("Wrong amount")
  wait(4s)
  tab.click("That's correct")
  order_by_buttons_in_5s(tab, "Brackwater")
  order_by_buttons_in_5s(tab, "Corran")
  wait(80s)
  order_by_buttons_in_5s(tab, "Dunmere")
  wait(73s)
  tab.click(role(:button, "Declare recovery"))
  tab
}

test "the record of a clean run" {
  set_time_limit(120s)
  tab = start()
  call_the_cheapest(tab)
  wait(136.5s)
  tab.click(role(:button, "Declare recovery"))
  wait(10s)
  expect tab.is_focused(role(:heading, "Recovered in time"))
  expect tab.is_visible("The 480 MW loss was covered at 2:40.0, 20.0 s early.")
  expect results(tab) == ["2:41.5", "14.5 s", "$15,600", "–"]
  expect findings(tab) == ["No recovery in time could have cost less."]
}

test "the record of a run that's declared during a pause" {
  set_time_limit(240s)
  tab = open_tab("/?exercise=trip-and-runback&seed=5")
  tab.click("Start the drill")
  enter_loss(tab, "610")
  order_by_keys(tab, "a b c d")
  fast_forward(tab, 123s)
  wait(3s)
  tab.click("Pause")
  tab.press("r")
  expect tab.texts(css("h1")) == ["Recovered in time"] and tab.is_visible("with 1 pause")
  expect tab.is_visible("The 610 MW loss was covered at 2:20.0, 30.0 s early.")
  expect results(tab)[..3] == ["2:22.0", "2.0 s", "$27,600"]
  expect findings(tab) == ["No recovery in time could have cost less."]
}

test "the record of a poor run shows where the seconds went" {
  set_time_limit(120s)
  tab = play_badly()
  expect tab.texts(css("h1")) == ["Recovered late"]
  expect tab.is_visible("The 480 MW loss was covered at 3:05.0, 5.0 s late.")
  expect results(tab) == ["3:08.0", "150.7 s", "$27,600", "1 of 2"]
  expect tab.is_visible("cheapest in time: $15,600")
  expect tab.texts(css(".totals .figure"))
    == ["8.0 s", "134.7 s", "16.0 s", "5.0 s", "4.0 s", "17.3 s", "3.0 s"]
}

test "the ribbon and the bars are as long as the times that they stand for" {
  set_time_limit(120s)
  tab = start()
  wait(1s)
  enter_loss(tab, "480")
  wait(3s)
  end_drill(tab)
  for selector in [".ribbon span", ".totals :is(.confirming, .choosing) .bar"] {
    widths = tab.bounding_boxes(css(selector)).map(box => box.width)
    expect widths.size == 2 and (widths[1] / widths[0] - 3.0).abs() < 0.01
  }
}

test "the record lists each call and each event" {
  set_time_limit(120s)
  tab = play_badly()
  expect calls_column(tab, 2) == ["0:30", "0:45", "1:05", "1:35", "2:05", "2:40"]
  expect calls_column(tab, 3)[..5] == ["0:10.0", "0:20.0", "0:25.0", "1:50.0", "Not called"]
  expect calls_column(tab, 4)[2..5] == ["40.0 s early", "15.0 s late", "–"]
  expect calls_column(tab, 5)[1..5]
    == ["80 of 180 MW", "140 of 140 MW", "75 of 150 MW", "0 of 170 MW"]
  expect calls_column(tab, 6) == ["$3,200", "$5,400", "$7,000", "$12,000", "$0", "$0"]

  log = log_lines(tab)
  expect log[..4] == [
    "0:08.0 Loss confirmed as 480 MW",
    "0:10.0 Aldermoor called for 160 MW",
    "0:14.0 Aldermoor read back 106 MW",
    "0:16.0 Order repeated to Aldermoor",
  ]
  expect log[log.size - 4..] == [
    "2:40.0 Fennick's last call passed",
    "3:00.0 Deadline passed",
    "3:05.0 Loss covered",
    "3:08.0 Recovery declared",
  ]
}

test "ending early asks first, with the clock stopped" {
  set_time_limit(120s)
  tab = start()
  wait(2s)
  tab.click("End drill")
  wait(1m)
  tab.click("Carry on")
  wait(1s)
  tab.click("Pause")
  tab.click("End drill")
  tab.press("escape")
  wait(1m)
  end_drill(tab)
  expect tab.texts(css("h1")) == ["Ended without a declaration"]
  expect tab.is_visible("At 0:03.0, 480 MW of the 480 MW loss was still uncovered.")
  expect tab.is_visible("with 2 pauses")
}

test "ending the drill is no pause, also after a reload" {
  tab = start()
  wait(2s)
  tab.click("End drill")
  wait(1m)
  tab.click("End it")
  if each(false, true) { tab.reload() }
  expect tab.is_visible("without a pause") and log_lines(tab) == ["0:02.0 Drill ended"]
}

test "carrying on, or a pause of her own, counts once before the end" {
  tab = start()
  for button in each("End drill,Carry on", "Pause").split(',') { tab.click(button) }
  end_drill(tab)
  expect tab.is_visible("with 1 pause")
}

test "a second run keeps nothing from one that ended in the middle of a call" {
  tab = start(exercise: "Trip and runback")
  enter_loss(tab, "610")
  tab.click("Call Corran")
  end_drill(tab)
  tab.click("Run it again")
  wait(1s)
  expect state_of(tab, "corran") == "0:54, left to call" and tab.value("Loss in MW") == ""
}

test "the ribbon marks the last calls that she let pass" {
  tab = start()
  enter_loss(tab, "480")
  order_by_buttons_in_5s(tab, "Brackwater")
  wait(70s)
  end_drill(tab)
  expect tab.texts(css(".lapses .letter")) == ["A", "C"]
  expect tab.attribute(css(".lapses .aldermoor"), "style") == "left: 40%;"
}

test "a call that the end cuts off is paid for, and gives nothing" {
  tab = start(exercise: "Short notice")
  enter_loss(tab, "54")
  enter_loss(tab, "540")
  wait(2s)
  tab.click("Call Aldermoor")
  end_drill(tab)
  expect results(tab) == ["0:02.0", "2.0 s", "$3,200", "–"]
  expect tab.texts(css(".calls tbody tr:first-child > *"))[1..]
    == ["Too slow", "0:02.0", "–", "0 of 160 MW", "$3,200"]
  expect log_lines(tab) == [
    "0:00.0 Loss misread as 54 MW",
    "0:00.0 Loss confirmed as 540 MW",
    "0:02.0 Aldermoor called for 160 MW",
    "0:02.0 Drill ended",
  ]
}
