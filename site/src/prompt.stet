// The prompt operator, who confirms the loss at 0:00, hears no wrong readback and never hesitates.
// A failure is drawn to be fair to her, and the record compares the trainee with her.
import random
import ./drill { readback_time }
import ./failures { Failure }
import ./incidents { Incident }
import ./plans { Plan }
import ./reserves { Order, Reserve }
import ./units { Ticks, seconds }

// The calls that she adds at the failure to `first`, which is the ideal plan, and her whole bill.
pub fn response(incident: Incident, first: Plan, failure: Failure) -> Plan {
  plan_after(incident, first, failure, 0) else panic("this failure can't be recovered from in time")
}

// What's open to her this long after the failure, when she began with the plan `first`.
fn plan_after(incident: Incident, first: Plan, failure: Failure, hesitation: Ticks) -> Plan? {
  var orders = Map<Reserve, Order>()
  for i, reserve in first.calls {
    called_at = i * readback_time
    orders[reserve] = reserve.full_order(called_at, called_at + readback_time)
  }

  // A plant that she doesn't call can't fail her.
  failed_at = orders.get(failure.reserve)?.fails_at(failure.amount)
    else return Plan { calls: [], cost: first.cost }

  // Her line is free by then, since an ideal plan calls its quick plants last.
  orders[failure.reserve].stuck_amount = failure.amount
  plans.cheapest_from(incident, orders, failed_at + hesitation)
}

// A drawn failure gives her at least this long to think.
const grace = seconds(20)

// Whether she has to call again, and has the time to.
fn is_fair(incident: Incident, first: Plan, failure: Failure) -> Bool {
  plan_after(incident, first, failure, grace) is some(plan) and not plan.calls.is_empty()
}

// One drill in this many has no failure, so that she can't count on one.
const sound_odds = 4

// The same incident always gives the same failure. It has a generator of its own, so that the
// seed's loss and wrong readbacks stay as they are.
pub fn draw_failure(incident: Incident) -> Failure? {
  var rng = random.stream(incident.seed, 1)
  if rng.below(sound_odds) == 0 { return none }

  // There are far more ways to stick than to fail to start, so the kind is drawn first.
  is_failed_start = rng.below(2) == 0
  first = plans.ideal(incident)
  var choices = failures.possible_in(first.calls)
  choices.retain(failure => (failure.amount == 0) == is_failed_start)
  rng.shuffle(edit choices)
  choices.first_where(failure => is_fair(incident, first, failure))
}
