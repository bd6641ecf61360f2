import test_tabs { css, open_tab }

with test_tabs

test "the rules and the last calls follow the chosen exercise" {
  tab = open_tab("/")
  expect tab.is_visible("The drill's own rules") and tab.texts(css(".rules b")) == ["3:00"]
  expect tab.texts(css(".reserves tr:has(.corran) > *"))[1..]
    == ["Undersea link", "140 MW", "80 s", "4 MW/s", "$7,000", "1:05"]

  tab.click("Short notice")
  expect tab.texts(css(".rules b")) == ["2:20"]
  expect tab.texts(css(".reserves tbody tr > :nth-child(7)"))
    == ["Too slow", "0:05", "0:25", "0:55", "1:25", "2:00"]
}

test "the rules mention calling back" {
  expect open_tab("/").has_text(css(".rules"), "you can call the plant back at no cost.")
}

test "the slider shows the cheap reserves expiring first" {
  tab = open_tab("/")
  expect tab.texts(css(".sample strong")) == ["0:20", "0:55", "1:55"]
  tab.type("Seconds of hesitation", "65")
  expect tab.texts(css(".sample strong")) == ["Expired", "0:00", "1:00"]
}
