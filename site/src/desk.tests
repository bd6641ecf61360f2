import test_tabs { BrowserTab, css, open_tab, wait }
import ./readings { clocks, log_lines, results, state_of }
import ./trainee { call_the_cheapest, end_drill, start }

with test_tabs

test "the clocks start with the drill, and use the chosen exercise's deadline" {
  set_time_limit(120s)
  tab = open_tab("/")
  wait(5s)
  tab.click("Short notice")
  tab.click("Start the drill")
  expect clocks(tab) == ["0:00", "2:20"]
  wait(12.5s)
  expect clocks(tab) == ["0:12", "2:08"]
  wait(130s)
  expect clocks(tab) == ["2:22", "+0:02"]
}

test "leaving the tab pauses the drill until she resumes it" {
  tab = open_tab("/")
  tab.click("Start the drill")
  wait(3s)
  tab.hide()
  wait(1m)
  tab.show()
  wait(5s)
  expect clocks(tab) == ["0:03", "2:57"]
  tab.click("Resume")
  wait(2s)
  expect clocks(tab) == ["0:05", "2:55"]
}

test "fast-forward hurries the clock and the ramps alike, and stops when the loss is covered" {
  tab = start()
  expect not tab.is_visible("Fast-forward")
  call_the_cheapest(tab)
  wait(300ms)
  tab.click("Fast-forward")
  wait(7s)
  expect clocks(tab) == ["1:35", "1:25"]
  expect state_of(tab, "aldermoor") == "30 MW, ramping"
  wait(7.4s)
  expect clocks(tab) == ["2:40", "0:20"] and not tab.is_visible("Fast-forward")
}

test "a pause ends the fast-forward" {
  tab = start()
  call_the_cheapest(tab)
  tab.click("Fast-forward")
  wait(1s)
  tab.click("Pause")
  tab.click("Resume")
  wait(1s)
  expect clocks(tab) == ["0:36", "2:24"]
}

test "a pause keeps the part of a tick that had already run" {
  tab = start()
  for _ in 0..20 {
    wait(60ms)
    tab.click("Pause")
    tab.click("Resume")
  }

  expect clocks(tab) == ["0:01", "2:59"]
}

type Interruption = button | key | other_tab | question
data Spell { running_ms: u8, interruption: Interruption, paused_ms: u16 }
type Spells = List<Spell> where it.size <= 5

fn interrupt(tab: BrowserTab, interruption: Interruption, time: Duration) {
  match interruption {
    :button => tab.click("Pause")
    :key => tab.press("p")
    :other_tab => tab.hide()
    :question => tab.click("End drill")
  }

  wait(time)
  if interruption == :other_tab { tab.show() }
  tab.click(if interruption == :question { "Carry on" } else { "Resume" })
}

test "the record has just the time that the drill ran, however it was paused" (spells: Spells) {
  set_time_limit(240s)
  tab = start()
  for spell in spells {
    wait(Duration.from_ms(spell.running_ms))
    interrupt(tab, spell.interruption, Duration.from_ms(spell.paused_ms))
  }

  end_drill(tab)
  tenths = spells.sum(spell => Int(spell.running_ms)) / 100
  expect results(tab)[0] == "0:0{tenths / 10}.{tenths % 10}"
}

test "the record counts each stop that she began or came back from, and no other" {
  set_time_limit(120s)
  tab = start()
  var pauses = 0
  if each(false, true) {
    interrupt(tab, each(Interruption.all), 1s)
    pauses += 1
  }

  wait(each(0s, 200ms))
  if each(false, true) {
    tab.click("Pause")
    pauses += 1
    if each(false, true) { interrupt(tab, :question, 1s) }
  }

  end_drill(tab)
  record = tab.screen()
  tab.reload()
  expect tab.screen() == record
  expect log_lines(tab).count(line => line.ends_with("Drill paused")) == pauses
  expect tab.is_visible(["without a pause", "with 1 pause", "with 2 pauses"][pauses])
}
