import test_tabs { css, wait }
import ./trainee { bad_line, enter_loss, start }

with test_tabs

test "a reload brings the drill back as it stood, and paused" {
  tab = start(seed: bad_line)
  enter_loss(tab, "480")
  tab.click("Call Aldermoor")
  wait(3s)
  tab.reload()
  wait(5s)
  expect tab.texts(css(".clocks dd")) == ["0:03", "2:57"]
  tab.click("Resume")
  wait(1s)
  expect tab.texts(css(".heard q")) == ["Understood, raising to 106 MW."]
}

test "a reload keeps the closing record until she leaves it, and lists the run once" {
  tab = start()
  wait(2s)
  tab.click("End drill")
  tab.click("End it")
  record = tab.screen()
  tab.reload()
  expect tab.screen() == record
  tab.click("Back to the briefing")
  tab.reload()
  expect tab.count(css(".runs tbody tr")) == 1
}
