import test_tabs { css, open_tab, wait }

with test_tabs

test "the clocks start with the drill, and use the chosen exercise's deadline" {
  tab = open_tab("/")
  wait(5s)
  tab.click("Short notice")
  tab.click("Start the drill")
  expect tab.texts(css(".clocks dd")) == ["0:00", "2:20"]
  wait(12.5s)
  expect tab.texts(css(".clocks dd")) == ["0:12", "2:08"]
  wait(130s)
  expect tab.texts(css(".clocks dd")) == ["2:22", "+0:02"]
}

test "leaving the tab pauses the drill until she resumes it" {
  tab = open_tab("/")
  tab.click("Start the drill")
  wait(3s)
  tab.hide()
  wait(1m)
  tab.show()
  wait(5s)
  expect tab.texts(css(".clocks dd")) == ["0:03", "2:57"]
  tab.click("Resume")
  wait(2s)
  expect tab.texts(css(".clocks dd")) == ["0:05", "2:55"]
}
