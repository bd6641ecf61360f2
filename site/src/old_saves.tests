// What an earlier version of the page has left in the browser.
import test_tabs { css, open_tab, wait }
import ./readings { choices, clocks, results, state_of }
import ./trainee { class_link, order_by_keys, reload_and_resume }

with test_tabs

test "a saved drill that can't be read gives way to the briefing" {
  tab = open_tab("/")
  tab.store(:session, "drill", `{"exercise":"flood"}`)
  tab.reload()
  tab.click("Start the drill")
  tab.reload()
  expect tab.is_visible("Resume")
}

test "a drill and a run that were saved before there were call backs still open" {
  moves = [
    `{"at":70,"action":{"confirm_loss":480}}`,
    `{"at":100,"action":{"call":"aldermoor"}}`,
    `{"at":150,"action":"confirm_readback"}`,
  ].join(",")
  drill = `{"exercise":"single_trip","seed":9,"moves":[` + moves
  ending = `,{"at":300,"action":"pause"},{"at":300,"action":"abandon"}`
  run =
    `{"number":1,"exercise":"single_trip","outcome":"ended","own_time":260,"missed":1,"cost":3200}`

  tab = open_tab("/")
  tab.store(:session, "drill", drill + ending + `],"now":300}`)
  tab.store(:local, "runs", "[{run}]")
  tab.reload()
  expect results(tab) == ["0:30.0", "26.0 s", "$3,200", "0 of 1"]
  tab.click("Back to the briefing")
  expect tab.texts(css(".runs tbody tr > *"))[3..] == ["26.0 s", "1", "$3,200"]

  tab.store(:session, "drill", drill + `],"now":300}`)
  reload_and_resume(tab)
  expect clocks(tab) == ["0:30", "2:30"] and tab.is_enabled("Call back Aldermoor")
}

test "a switch and a drill that were saved before links had exercises still open" {
  saved = `{"is_on":false,"link":{"reserve":"corran","amount":60}}`
  tab = open_tab("/?seed=9&fail=C60")
  tab.store(:session, "switch", saved)
  tab.reload()
  expect choices(tab) == ("Single trip", false)
  drill = `{"exercise":"runback","seed":9,"moves":[],"now":300,"switch":` + saved + "}"
  tab.store(:session, "drill", drill)
  tab.reload()
  expect clocks(tab) == ["0:30", "2:20"]
}

const other_link = "/?exercise=short-notice&seed=8&fail=C60"

// A switch that was saved under `class_link`.
fn saved_switch(is_on: Bool) -> Text {
  `{"is_on":`
    + "{is_on},"
    + `"link":{"reserve":"corran","amount":60},`
    + `"link_exercise":"short_notice","link_seed":7}`
}

test "a drill that was saved under a link opens there with its failure, and at no other link" {
  set_time_limit(240s)
  drill = `{"exercise":"short_notice","seed":7,"switch":`
    + saved_switch(true)
    + `,"failure":{"reserve":"corran","amount":60},`
    + `"moves":[{"at":50,"action":{"confirm_loss":540}}],"now":100}`
  tab = open_tab("/")
  tab.store(:session, "drill", drill)
  tab.visit(class_link)
  expect tab.texts(css("h1")) == ["Short notice"] and clocks(tab) == ["0:10", "2:10"]
  tab.click("Resume")
  order_by_keys(tab, "c")
  wait(90.9s)
  expect state_of(tab, "corran") == "59 MW, ramping"
  wait(100ms)
  expect state_of(tab, "corran") == "60 MW, stuck" and clocks(tab)[0] == "1:45"
  tab.visit(other_link)
  expect choices(tab) == ("Short notice", true)
}

test "a switch that was saved under a link is kept there, and at no other link" {
  tab = open_tab("/")
  tab.store(:session, "switch", saved_switch(false))
  tab.visit(class_link)
  expect choices(tab) == ("Short notice", false)
  expect tab.stored(:session, "switch") == saved_switch(false)
  tab.visit(other_link)
  expect choices(tab) == ("Short notice", true)
}
