import test_tabs { BrowserTab, css, wait }
import ./readings { points }
import ./trainee { call_the_cheapest, enter_loss, start }

with test_tabs

test "an uncalled ramp slides with the clock, and tops out on the deadline at its last call" {
  tab = start()
  expect points(tab, ".reserve.aldermoor .possible") == "700,0 1500,1600 2000,1600 2000,0"
  wait(10s)
  expect tab.attribute(css(".reserve.aldermoor .window"), "style") == "left: 5%; width: 10%;"
  wait(20s)
  expect points(tab, ".reserve.aldermoor .possible") == "1000,0 1800,1600 2000,1600 2000,0"
  expect tab.attribute(css(".reserve.aldermoor .deadline"), "x1") == "1800"
  expect tab.attribute(css(".reserve.aldermoor .now"), "x1") == "300"
  expect tab.attribute(css(".reserve.aldermoor .last-call"), "style") == "left: 15%;"
}

test "a call pins the ramp, but only for its start delay unless it's confirmed" {
  tab = start()
  enter_loss(tab, "480")
  tab.click("Call Fennick")
  wait(10s)
  expect points(tab, ".reserve.fennick .possible") == "150,0 200,1300 2000,1300 2000,0"
  wait(10s)
  expect points(tab, ".reserve.fennick .possible") == "200,0 250,1300 2000,1300 2000,0"
  tab.click("That's correct")
  wait(2s)
  expect points(tab, ".reserve.fennick .due") == "200,0 250,1300 2000,1300 2000,0"
  expect points(tab, ".reserve.fennick .delivered") == "200,0 220,520 220,0"
}

test "the chart stacks the confirmed reserves against the loss" {
  set_time_limit(120s)
  tab = start()
  expect tab.count(css(".chart .loss")) == 0
  call_the_cheapest(tab)
  wait(85s)
  expect tab.attribute(css(".chart .loss"), "y1") == "4800"
  expect points(tab, ".layer.aldermoor .delivered") == "800,0 1100,600 1100,0"
  expect points(tab, ".layer.corran .delivered") == "800,0 900,200 1000,700 1100,1600 1100,0"
  expect points(tab, ".layer.corran .due")
    == "800,0 900,200 1000,700 1350,3850 1500,4600 1600,4800 2000,4800 2000,0"
}

test "the scales, the labels and the start delay agree with the shapes" {
  tab = start()
  call_the_cheapest(tab)
  expect tab.attribute(css(".chart svg"), "viewBox") == "0 -6000 2000 6000"
  expect tab.attribute(css(".loss-tag"), "style") == "bottom: 80%;"
  expect tab.texts(css(".chart .tag")) == ["Deadline 3:00", "Loss 480 MW"]
  expect tab.attribute(css(".marks span", text: "1:30"), "style") == "left: 45%;"
  expect tab.attribute(css(".reserve.corran .delay"), "x1") == "200"
  expect tab.attribute(css(".reserve.corran .delay"), "x2") == "1000"
}
