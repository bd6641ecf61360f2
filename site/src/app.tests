import test_tabs { wait }
import ./trainee { enter_loss, start }

with test_tabs

test "random clicks in the middle of a drill break nothing" {
  set_time_limit(120s)
  tab = start()
  enter_loss(tab, "480")
  tab.click("Call Corran")
  wait(4s)
  tab.run_random_steps(60)
}
