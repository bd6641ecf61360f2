import ./failures { Failure }
import ./incidents { Exercise, Incident }
import ./rehearsal { begin, order_checked, order_unchecked_in_5s, play_to_failure, run }

test "the power decides whether a recovery was in time, however late it's declared" {
  (hesitation, expected) = each((300, Outcome.in_time), (301, Outcome.late))
  var drill = begin(:single_trip)
  drill.act(:confirm_loss(480))
  run(edit drill, hesitation)
  order_unchecked_in_5s(edit drill, [:aldermoor, :brackwater, :corran])
  run(edit drill, 2000)
  drill.act(:declare)
  expect outcome(drill) == expected
  expect findings(drill).all(finding => finding.is_good) == (expected == :in_time)
}

test "each kind of mistake gets a finding" {
  var drill = begin(:single_trip, slips: [(:aldermoor, 116), (:corran, 104)])
  drill.act(:confirm_loss(48))
  drill.act(:confirm_loss(480))
  for (reserve, delay) in [(Reserve.corran, 40), (Reserve.brackwater, 1160)] {
    drill.act(:call(reserve))
    run(edit drill, delay)
    drill.act(:correct_readback)
    run(edit drill, 40)
    drill.act(:confirm_readback)
  }

  order_unchecked_in_5s(edit drill, [:aldermoor])
  drill.act(:abandon)
  expect outcome(drill) == :ended and catches(drill) == (1, 2)
  expect summary(drill) == "At 2:13.0, 325 MW of the 480 MW loss was still uncovered."
  expect findings(drill).map(finding => finding.text) == [
    "You misread the loss as 48 MW.",
    "You caught Corran reading back 104 MW for 140.",
    "You made Brackwater repeat a readback that was right.",
    "You missed Aldermoor reading back 116 MW for 160.",
    "You called Brackwater in time, but confirmed too late for it to deliver in full.",
    "You called Aldermoor 98.0 s after its last call.",
    "Prompt calls to Aldermoor, Brackwater and Corran would have met the deadline for $15,600.",
  ]
}

fn texts(drill: Drill) -> List<Text> { findings(drill).map(finding => finding.text) }

test "a late call or confirmation is still a finding if the plant then fails" {
  (hesitation, delay, expected) = each(
    (700, 40, "You called Corran 5.0 s after its last call."),
    (0, 1500, "You called Corran in time, but confirmed too late for it to deliver in full."),
  )
  var drill = begin(:single_trip, failure: Failure { reserve: :corran, amount: 0 })
  drill.act(:confirm_loss(480))
  run(edit drill, hesitation)
  drill.act(:call(:corran))
  run(edit drill, delay)
  drill.act(:confirm_readback)
  run(edit drill, 1600 - drill.now)
  expect texts(drill)[..2] == ["Corran failed to start at 2:30.0.", expected]
}

test "a call back that's confirmed at the very tick of the failure counts if it came first" {
  (wrong, ending) = each((30, "You put it right at 0:16.2."), (113, "113 MW for 130."))
  failure = Failure { reserve: :fennick, amount: 30 }
  var drill = begin(:single_trip, slips: [(:fennick, wrong)], failure: failure)
  drill.act(:confirm_loss(480))
  order_unchecked_in_5s(edit drill, [:fennick])
  run(edit drill, 62)
  order_unchecked_in_5s(edit drill, [:fennick])
  expect drill.journal.time_of(:failed(failure)) == 162 and texts(drill)[0].ends_with(ending)
}

test "a call back can be her next call, and another plant's failure doesn't make it vain" {
  failure = Failure { reserve: :fennick, amount: 0 }
  var drill = begin(:single_trip, slips: [(:corran, 40)], failure: failure)
  drill.act(:confirm_loss(480))
  order_unchecked_in_5s(edit drill, [:fennick, :corran])
  run(edit drill, 50)
  order_unchecked_in_5s(edit drill, [:corran])
  drill.act(:abandon)

  // The prompt operator never calls Fennick.
  expect benchmark(drill) == "prompt response: $15,600"
  expect texts(drill) == [
    "You missed Corran reading back 40 MW for 140. You put it right at 0:20.0.",
    "Fennick failed to start at 0:15.0. Your next call began 0.0 s after the failure.",
    "With no wrong readback, prompt calls to Aldermoor, Brackwater and Corran, with no more "
      + "after the failure, would have met the deadline for $15,600.",
  ]
}

test "a cheap recovery that's late earns no praise" {
  var drill = begin(:single_trip, failure: Failure { reserve: :corran, amount: 60 })
  drill.act(:confirm_loss(480))
  order_unchecked_in_5s(edit drill, [:aldermoor, :brackwater, :corran])
  run(edit drill, 1200)
  order_unchecked_in_5s(edit drill, [:dunmere])
  run(edit drill, 1000)
  drill.act(:declare)
  expect outcome(drill) == :late and plans.cost_so_far(drill) == 27_600
  expect findings(drill).all(finding => not finding.is_good)
}

const corran_sticks = Failure { reserve: :corran, amount: 60 }

// She confirms the loss at 0:00, and orders each plant promptly from its time.
fn play_calls(calls: [(Reserve, Ticks)]) -> Drill {
  var drill = begin(:single_trip, failure: corran_sticks)
  drill.act(:confirm_loss(480))
  for (reserve, at) in calls {
    run(edit drill, at - drill.now)
    order_checked(edit drill, [reserve])
  }

  drill
}

fn late_calls(drill: Drill) -> List<Text> {
  texts(drill).filter(text => text.starts_with("You called"))
}

test "a last call at the very tick of the failure is excused" {
  var drill = play_calls([(:corran, 0), (:aldermoor, 40), (:brackwater, 80), (:dunmere, 980)])
  run(edit drill, 1000)
  expect drill.journal.time_of(:failed(corran_sticks)) == 950
  expect drill.journal.time_of(:covered) == 1690 and late_calls(drill).is_empty()
}

test "a call that came before the failure, or that was open after it, is still late" {
  (call, expected) = each(
    ((Reserve.dunmere, 1000), "You called Dunmere 5.0 s after its last call."),
    ((Reserve.dunmere, 1029), "You called Dunmere 7.9 s after its last call."),
    ((Reserve.eastgate, 1270), "You called Eastgate 2.0 s after its last call."),
  )
  drill = play_calls([(:aldermoor, 0), (:brackwater, 40), (:corran, 80), call])
  expect drill.journal.time_of(:failed(corran_sticks)) == 1030 and late_calls(drill) == [expected]
}

test "a call that she needed even without the failure is still late" {
  var drill = play_calls([(:aldermoor, 0), (:corran, 80), (:dunmere, 1030)])
  run(edit drill, 1100 - drill.now)
  drill.act(:abandon)
  expect late_calls(drill) == ["You called Dunmere 8.0 s after its last call."]
}

// She needs all of Eastgate, by a first call or a call back. Corran sticks as 1:43.0 begins.
test "an order counts toward the excuse just if she confirmed it before the failure" {
  (is_call_back, confirmed_at) = (each(false, true), each(1029, 1030))
  slips: List<(Reserve, Size)> = if is_call_back { [(:eastgate, 70)] } else { [] }
  var drill = begin(:single_trip, slips: slips, failure: corran_sticks)
  drill.act(:confirm_loss(480))
  order_unchecked_in_5s(edit drill, [:brackwater])
  run(edit drill, 30)
  order_unchecked_in_5s(edit drill, [:corran])
  if is_call_back { order_unchecked_in_5s(edit drill, [:eastgate]) }
  run(edit drill, confirmed_at - 50 - drill.now)
  order_unchecked_in_5s(edit drill, [:eastgate])
  run(edit drill, 10)
  order_unchecked_in_5s(edit drill, [:dunmere])
  expect drill.journal.time_of(:failed(corran_sticks)) == 1030
  expect late_calls(drill)
    == if confirmed_at < 1030 { [] } else { ["You called Dunmere 9.0 s after its last call."] }
}

fn plants_in(text: Str) -> List<Reserve> {
  text.words().list().filter_map(word => Reserve.all.first_where(it => word.starts_with(it.title)))
}

// She goes by the sentence alone, so her wrong readbacks stay unless it says that there are none.
fn expect_advice_works(incident: Incident, failure: Failure?) {
  advice = texts(play_to_failure(incident, failure, Reserve.all)).last() else panic("no advice")
  (first, later) = advice.cut_text("and then to")
  slips = if advice.starts_with("With no wrong readback") { Map() } else { incident.slips }
  var drill = play_to_failure(Incident { ..incident, slips }, failure, plants_in(first))
  order_checked(edit drill, plants_in(later else ""))
  run(edit drill, incident.deadline() - drill.now)
  drill.act(:declare)
  expect outcome(drill) == :in_time
  expect advice.ends_with("would have met the deadline for {dollars(plans.cost_so_far(drill))}.")
}

test "doing what the advice says meets the deadline, at its price" (exercise: Exercise, seed: Int) {
  set_time_limit(120s)
  incident = incidents.draw(exercise, seed)
  all = failures.possible_in(Reserve.all)
  for failure in [none, prompt.draw_failure(incident), all[seed.floor_mod(all.size)]] {
    expect_advice_works(incident, failure)
  }
}
