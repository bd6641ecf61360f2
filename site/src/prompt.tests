import ./debrief
import ./drill { Drill }
import ./incidents { Exercise }
import ./rehearsal { order_unchecked, play_to_failure, run }

// A slow model, which plays her through the drill itself until the failure or else the deadline.
fn play_prompt_operator(incident: Incident, failure: Failure) -> Drill {
  calls = plans.ideal(incident).calls
  drill = play_to_failure(Incident { ..incident, slips: Map() }, failure, calls)

  // Nothing failed until those calls were over.
  expect drill.now > 40 * calls.size
  drill
}

fn response_to(code: Str, exercise: Exercise = :single_trip) -> Plan {
  incident = incidents.draw(exercise, 0)
  response(incident, plans.ideal(incident), failures.parse(code) else panic("no such failure"))
}

test "she answers a failure with the cheapest plan that's then open" {
  expect response_to("B0") == Plan { calls: [:dunmere, :eastgate], cost: 48_000 }
  expect response_to("C60") == Plan { calls: [:dunmere], cost: 27_600 }
  expect response_to("A80") == Plan { calls: [:eastgate], cost: 36_000 }
  expect response_to("F0") == Plan { calls: [], cost: 15_600 }
  expect response_to("B170", exercise: :short_notice) == Plan { calls: [], cost: 27_600 }
}

test "her response to any failure is what playing the drill gives" (exercise: Exercise, seed: Int) {
  set_time_limit(120s)
  incident = incidents.draw(exercise, seed)
  all = failures.possible_in(Reserve.all)
  failure = all[seed.floor_mod(all.size)]
  expect response(incident, plans.ideal(incident), failure)
    == plans.cheapest(play_prompt_operator(incident, failure))
}

// One incident for each loss and deadline that can be drawn.
fn every_incident() -> List<Incident> {
  all = Exercise.all.flat_map(
    exercise => List.filled_by(400, seed => incidents.draw(exercise, seed))
  )
  Map.of(all, it => ((it.loss(), it.deadline()), it)).values()
}

test "whatever the loss, no plant can fail before her first calls are over" {
  for incident in every_incident() {
    calls = plans.ideal(incident).calls
    for i, reserve in calls { expect 4 * i + reserve.delay > 4 * calls.size }
  }
}

// The record asks for her response, which panics if there's none.
test "whatever the loss, she can answer any failure, and each kind has a fair one" {
  set_time_limit(120s)
  for incident in every_incident() {
    (first, all) = (plans.ideal(incident), failures.possible_in(Reserve.all))
    expect all.all(failure => plan_after(incident, first, failure, 0) is not none)
    fair = all.filter(failure => is_fair(incident, first, failure))
    expect fair.any(failure => failure.amount == 0) and fair.any(failure => failure.amount > 0)
  }
}

test "whatever the loss and the failure, the record finds no fault with her calls" {
  set_time_limit(120s)
  for incident in every_incident() {
    for failure in failures.possible_in(Reserve.all) {
      var drill = play_prompt_operator(incident, failure)
      order_unchecked(edit drill, response(incident, plans.ideal(incident), failure).calls)
      run(edit drill, incident.deadline() - drill.now)
      drill.act(:declare)
      warnings = debrief.findings(drill).filter(finding => not finding.is_good)
      expect warnings.filter(it => not it.text.starts_with(failure.summary())) == []
    }
  }
}

test "three drills in four draw a failure, of either kind, and each is fair" {
  set_time_limit(120s)
  exercise = each(Exercise.all)
  var starts = 0, sticks = 0
  for seed in 1..=200 {
    incident = incidents.draw(exercise, seed)
    failure = draw_failure(incident) else continue
    if failure.amount == 0 { starts += 1 } else { sticks += 1 }

    var drill = play_prompt_operator(incident, failure)
    expect drill.failure() == failure and not drill.is_covered(incident.deadline())
    run(edit drill, 200)
    plan = plans.cheapest(drill) else panic("{failure.summary()} is unfair")
    order_unchecked(edit drill, plan.calls)
    expect drill.is_covered(incident.deadline())
  }

  expect 125 <= starts + sticks <= 175 and starts >= 45 and sticks >= 45
}

test "a failure that's too late to answer is never drawn, but the one before it is" {
  set_time_limit(120s)
  (exercise, unfair, fair) =
    each((Exercise.single_trip, "A150", "A140"), (Exercise.short_notice, "B80 B90 B100", "B70"))
  drawn = List.filled_by(1000, seed => draw_failure(incidents.draw(exercise, seed)))
  for code in unfair.words() { expect not drawn.has(failures.parse(code)) }
  expect drawn.has(failures.parse(fair))
}
