import test_tabs { css, wait }
import ./readings { costs }
import ./trainee { call_the_cheapest, start }

with test_tabs

test "the power and the bill follow her calls" {
  set_time_limit(120s)
  tab = start()
  expect tab.texts(css(".power dd")) == ["0 MW", "loss not confirmed", "0 MW", "loss not confirmed"]
  call_the_cheapest(tab)
  wait(85s)
  expect tab.texts(css(".power dd")) == ["160 MW", "320 MW short", "480 MW", "covers the loss"]
  expect costs(tab) == ["$15,600", "$15,600"]

  // This is 479.8 MW, which mustn't read as enough.
  wait(49.9s)
  expect tab.texts(css(".power dd")) == ["479 MW", "1 MW short", "480 MW", "covers the loss"]
}

test "the best total climbs while she hesitates, until the deadline is out of reach" {
  set_time_limit(120s)
  tab = start()
  wait(30s)
  expect costs(tab) == ["$0", "$15,600"] and tab.is_visible("as low as it gets")
  wait(1s)
  expect costs(tab) == ["$0", "$20,600"]
  expect tab.is_visible("up $5,000 since the trip")
  wait(70s)
  expect tab.is_visible("deadline out of reach")
}
