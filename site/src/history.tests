import test_tabs { css, open_tab, role, wait }
import ./trainee {
  bad_line, call_the_cheapest, end_drill, enter_loss, order_by_buttons_in_5s, start,
}

with test_tabs

test "a finished run is listed after a reload, and an unfinished one isn't" {
  set_time_limit(120s)
  tab = start(seed: bad_line)
  tab.reload()
  expect open_tab("/").count(css(".runs")) == 0
  tab.click("Resume")
  call_the_cheapest(tab)
  order_by_buttons_in_5s(tab, "Eastgate")
  wait(110s)
  tab.click(role(:button, "Declare recovery"))
  tab.click("Back to the briefing")
  tab.reload()

  // Corran brings the total to 480 MW at about 2:11.7, which is 8.3 s before she declares.
  expect tab.texts(css(".runs tbody tr > *"))
    == ["1", "Single trip", "Recovered in time", "22.3 s", "2", "$36,000"]
}

test "only the latest ten runs are kept" {
  tab = start()
  for _ in 0..11 {
    end_drill(tab)
    tab.click("Run it again")
  }

  numbers = open_tab("/").texts(css(".runs tbody tr > :first-child"))
  expect numbers.join(" ") == "11 10 9 8 7 6 5 4 3 2"
}

test "going back to the briefing shows the run, and keeps her choice of exercise" {
  tab = start(exercise: "Unannounced")
  end_drill(tab)
  tab.click("Back to the briefing")
  expect tab.texts(css(".runs tbody tr > *"))[1..3]
    == ["Unannounced", "Ended without a declaration"]
  expect tab.is_checked(role(:radio, "Unannounced"))
}

test "two tabs that run at the same time both keep their runs" {
  tabs = [start(), start(exercise: "Short notice")]
  for tab in tabs { tab.click("End drill") }
  for tab in tabs { tab.click("End it") }
  tabs[0].click("Back to the briefing")
  tabs[0].reload()
  expect tabs[0].texts(css(".runs tbody tr > :nth-child(2)")) == ["Short notice", "Single trip"]
}

test "a run is marked just if its failure had happened" {
  tab = start(failure: "F0")
  for time in [9.9s, 10s] {
    enter_loss(tab, "480")
    order_by_buttons_in_5s(tab, "Fennick")
    wait(time)
    end_drill(tab)
    tab.click("Run it again")
  }

  expect open_tab("/").texts(css(".runs tbody tr > :nth-child(2)"))
    == ["Single trip Plant failed", "Single trip"]
}
