// What the switch "A plant may fail" does to a drill.
import test_tabs { BrowserTab, css, open_tab, wait }
import ./incidents
import ./trainee {
  bad_line, end_drill, enter_loss, failure_switch, order_by_keys, reload_and_resume,
}

with test_tabs

// Fennick starts up in 15 seconds, so its failure is the quickest to find.
fn does_fennick_fail(tab: BrowserTab) -> Bool {
  enter_loss(tab, "480")
  order_by_keys(tab, "f")
  wait(11s)
  tab.is_visible("Fennick failed to start.")
}

test "the switch starts off, is explained, and outlasts a reload" {
  tab = open_tab("/")
  expect not tab.is_checked(failure_switch) and tab.has_text(css(".failures"), "sticks partway")
  for is_on in [true, false] {
    tab.click(failure_switch)
    tab.reload()
    expect tab.is_checked(failure_switch) == is_on
  }
}

test "she can turn a link's failure off and on again, and a reload keeps her choice" {
  set_time_limit(120s)
  is_on = each(false, true)
  tab = open_tab("/?seed=5&fail=F0")
  tab.click(failure_switch)
  if is_on { tab.click(failure_switch) }
  tab.reload()
  tab.click("Start the drill")
  reload_and_resume(tab)
  expect does_fennick_fail(tab) == is_on
  end_drill(tab)
  tab.click("Run it again")
  expect does_fennick_fail(tab) == is_on
}

// Seed 2 draws a failed start for Brackwater. She has its readback repeated, in case it was wrong.
test "the seed's failure comes just if the switch is on, even in a second run after a reload" {
  set_time_limit(120s)
  is_on = each(false, true)
  tab = open_tab("/?seed=2")
  if is_on { tab.click(failure_switch) }
  tab.click("Start the drill")
  end_drill(tab)

  // Her drill keeps its own switch, whatever she does under another link.
  tab.visit("/?seed=3")
  tab.click(failure_switch)
  tab.visit("/?seed=2")
  tab.click("Run it again")
  enter_loss(tab, "480")
  order_by_keys(tab, "b", answers: "n y")
  wait(4s)
  reload_and_resume(tab)
  wait(63s)
  expect tab.is_visible("Brackwater failed to start.") == is_on
}

test "the switch changes neither the loss nor the wrong readbacks" {
  set_time_limit(120s)
  seen = [false, true].map(is_on => {
    tab = open_tab("/?seed={bad_line}")
    if is_on { tab.click(failure_switch) }
    tab.click("Unannounced")
    tab.click("Start the drill")
    var texts = tab.texts(css(".meters .figure"))
    enter_loss(tab, "{incidents.draw(:unannounced, bad_line).loss()}")
    for key in ["a", "b", "c", "d", "e", "f"] {
      tab.press(key)
      wait(4s)
      texts.append(tab.texts(css(".heard b")))
      tab.press("y")
    }

    tab.close()
    texts
  })

  expect seen[0] == seen[1] and seen[0].size == 10
}
