// What an earlier version of the page has left in the browser.
import test_tabs { css, open_tab }
import ./readings { choices, clocks, results }
import ./trainee { reload_and_resume }

with test_tabs

test "a saved drill that can't be read gives way to the briefing" {
  tab = open_tab("/")
  tab.store(:session, "drill", `{"exercise":"flood"}`)
  tab.reload()
  tab.click("Start the drill")
  tab.reload()
  expect tab.is_visible("Resume")
}

test "a drill and a run that were saved before there were call backs still open" {
  moves = [
    `{"at":70,"action":{"confirm_loss":480}}`,
    `{"at":100,"action":{"call":"aldermoor"}}`,
    `{"at":150,"action":"confirm_readback"}`,
  ].join(",")
  drill = `{"exercise":"single_trip","seed":9,"moves":[` + moves
  ending = `,{"at":300,"action":"pause"},{"at":300,"action":"abandon"}`
  run =
    `{"number":1,"exercise":"single_trip","outcome":"ended","own_time":260,"missed":1,"cost":3200}`

  tab = open_tab("/")
  tab.store(:session, "drill", drill + ending + `],"now":300}`)
  tab.store(:local, "runs", "[{run}]")
  tab.reload()
  expect results(tab) == ["0:30.0", "26.0 s", "$3,200", "0 of 1"]
  tab.click("Back to the briefing")
  expect tab.texts(css(".runs tbody tr > *"))[3..] == ["26.0 s", "1", "$3,200"]

  tab.store(:session, "drill", drill + `],"now":300}`)
  reload_and_resume(tab)
  expect clocks(tab) == ["0:30", "2:30"] and tab.is_enabled("Call back Aldermoor")
}

test "a switch and a drill that were saved before links had exercises still open" {
  saved = `{"is_on":false,"link":{"reserve":"corran","amount":60}}`
  tab = open_tab("/?seed=9&fail=C60")
  tab.store(:session, "switch", saved)
  tab.reload()
  expect choices(tab) == ("Single trip", false)
  drill = `{"exercise":"runback","seed":9,"moves":[],"now":300,"switch":` + saved + "}"
  tab.store(:session, "drill", drill)
  tab.reload()
  expect clocks(tab) == ["0:30", "2:20"]
}
