import ./incidents { Exercise }
import ./rehearsal { begin, confirm_when_heard, order_unchecked, run }

fn after_hesitating(exercise: Exercise, ticks: Ticks) -> Drill {
  var drill = begin(exercise)
  drill.act(:confirm_loss(drill.incident.loss()))
  run(edit drill, ticks)
  drill
}

// A slow model, which plays every sequence of calls through the drill itself.
fn least_cost_by_playing(drill: Drill) -> Int? {
  if drill.is_covered(drill.incident.deadline()) { return 0 }

  var costs = List<Int>()
  for reserve in Reserve.all {
    if not drill.allows(:call(reserve)) { continue }
    var next = copy drill
    order_unchecked(edit next, [reserve])
    price = if drill.called_at(reserve) is none { reserve.cost } else { 0 }
    if least_cost_by_playing(next) is some(rest) { costs.push(price + rest) }
  }

  costs.min()
}

test "the price rises the moment that the cheapest reserve expires" {
  expect cheapest(after_hesitating(:single_trip, 300))
    == Plan { calls: [:aldermoor, :brackwater, :corran], cost: 15_600 }
  expect cheapest(after_hesitating(:single_trip, 301))
    == Plan { calls: [:aldermoor, :brackwater, :dunmere], cost: 20_600 }
  expect cheapest(after_hesitating(:single_trip, 1000)) is none
}

test "a wrong readback changes the price only once it's too late to put right" {
  var drill = begin(:single_trip, slips: [(:aldermoor, 60)])
  drill.act(:confirm_loss(480))
  drill.act(:call(:aldermoor))
  run(edit drill, 50)
  expect cheapest(drill)?.cost == 15_600
  drill.act(:confirm_readback)
  expect cheapest(drill)?.cost == 15_600
  order_unchecked(edit drill, [:brackwater, :corran])

  // The missing 100 MW take 50 seconds, after a readback of 4.
  run(edit drill, 1260 - drill.now)
  expect cheapest(drill) == Plan { calls: [:aldermoor], cost: 15_600 }
  drill.tick()
  expect cheapest(drill) == Plan { calls: [:aldermoor, :eastgate], cost: 36_000 }
}

test "the plan works, and no sequence of calls is cheaper" {
  hesitation = each(0, 14, 33, 47, 61, 70, 88, 97)
  var drill = after_hesitating(each(Exercise.all), hesitation * 10)
  expect cheapest(drill)?.cost == least_cost_by_playing(drill)

  plan = cheapest(drill) else return
  order_unchecked(edit drill, plan.calls)
  expect drill.is_covered(drill.incident.deadline()) and cost_so_far(drill) == plan.cost
}

test "a person who takes 12 seconds over the loss and 7 over each call can match the ideal" (
  exercise: Exercise,
  seed: Int,
) {
  var drill = Drill(Incident { ..incidents.draw(exercise, seed), slips: Map() })
  calls = ideal(drill.incident).calls
  run(edit drill, 120)
  drill.act(:confirm_loss(drill.incident.loss()))
  for reserve in calls {
    order_unchecked(edit drill, [reserve])
    run(edit drill, 30)
  }

  expect drill.is_covered(drill.incident.deadline())
}

// The desk and the record both ask for the ideal plan, which panics if there's none.
test "every loss that can be drawn can be recovered from in time" {
  var seen = Set<List<Int>>()
  for seed in 0..400 {
    incident = incidents.draw(:unannounced, seed)
    seen.add(incident.meters.map(meter => meter.after))
    expect cheapest(Drill(incident)) is not none
  }

  // Any of the four units trips, and its twin loses one of eight amounts.
  expect seen.size == 32
}

test "the plan is still the cheapest with one plant ordered and another on the line" {
  var drill = after_hesitating(:single_trip, each(260, 600))
  order_unchecked(edit drill, [each(Reserve.aldermoor, Reserve.dunmere)])
  drill.act(:call(each(Reserve.corran, Reserve.fennick)))
  run(edit drill, each(0, 39, 500))
  plan = cheapest(drill)

  expect drill.call_on_line() is not none
  confirm_when_heard(edit drill)
  expect plan?.cost == least_cost_by_playing(drill).map(rest => cost_so_far(drill) + rest)
}

test "the plan is still the cheapest with plants to call back, or with one on the line again" {
  set_time_limit(120s)
  slips: List<(Reserve, Size)> = [(:aldermoor, 60), (:brackwater, 108), (:dunmere, 140)]
  var drill = begin(each(Exercise.single_trip, Exercise.runback), slips: slips)
  drill.act(:confirm_loss(drill.incident.loss()))
  order_unchecked(edit drill, slips.map(slip => slip.0))
  run(edit drill, each(0, 500, 1000, 1040, 1100, 1141, 1400))
  if each(false, true) {
    drill.act(:call(:brackwater))
    run(edit drill, each(10, 90))
  }

  plan = cheapest(drill)
  confirm_when_heard(edit drill)
  expect plan?.cost == least_cost_by_playing(drill).map(rest => cost_so_far(drill) + rest)

  order_unchecked(edit drill, plan?.calls else [])
  expect drill.is_covered(drill.incident.deadline()) == (plan is not none)
}
