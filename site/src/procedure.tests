import test_tabs { css, role, wait }
import ./trainee { step_shown, enter_loss, start }

with test_tabs

test "the loss has to match the meters" {
  tab = start(exercise: "Trip and runback")
  expect tab.is_focused("Loss in MW")
  expect tab.texts(css(".meters .figure"))
    == ["540 → 540 MW", "480 → 480 MW", "420 → 0 MW", "460 → 270 MW"]

  tab.click("Confirm loss")
  expect tab.is_visible("Enter the loss as a whole number of MW.")
  enter_loss(tab, "420")
  expect tab.is_visible("The meters don't show 420 MW lost. Add up every drop.")
  expect step_shown(tab) == "Confirm the loss" and tab.is_focused("Loss in MW")

  wait(7s)
  enter_loss(tab, " 610 MW")
  expect tab.is_visible("610 MW lost, confirmed at 0:07.")
  expect step_shown(tab) == "Call reserves"
}

test "a half-typed loss outlasts a pause, and can't be confirmed during it" {
  tab = start()
  tab.type("Loss in MW", "48")
  tab.click("Pause")
  expect tab.is_disabled("Confirm loss")
  tab.click("Resume")
  expect tab.value("Loss in MW") == "48" and tab.is_focused("Loss in MW")
}
