// Helpers that play a drill without the page.
import ./drill { Drill }
import ./failures { Failure }
import ./incidents { Exercise, Incident }
import ./reserves { Reserve }
import ./units { Ticks }

// A drill in which just the given plants mishear.
pub fn begin(
  exercise: Exercise,
  slips: List<(Reserve, Size)> = [],
  failure: Failure? = none,
) -> Drill {
  Drill(
    Incident { ..incidents.draw(exercise, 0), slips: Map.of(slips, slip => slip) },
    failure: failure,
  )
}

pub fn run(edit drill: Drill, ticks: Ticks) {
  for _ in 0..ticks { drill.tick() }
}

// Calls a reserve, and confirms whatever it read back five seconds later.
pub fn order(edit drill: Drill, reserve: Reserve) {
  drill.act(:call(reserve))
  run(edit drill, 50)
  drill.act(:confirm_readback)
}

// Calls a reserve, and answers each readback rightly as soon as it's heard.
pub fn order_promptly(edit drill: Drill, reserve: Reserve) {
  drill.act(:call(reserve))
  while drill.call_on_line() is some(call) {
    run(edit drill, call.heard_at - drill.now)
    drill.act(if call.amount == reserve.limit { :confirm_readback } else { :correct_readback })
  }
}

// Confirms the loss at 0:00, orders these promptly, and waits for a failure or else the deadline.
pub fn play_to_failure(incident: Incident, failure: Failure?, calls: [Reserve]) -> Drill {
  var drill = Drill(incident, failure: failure)
  drill.act(:confirm_loss(incident.loss()))
  for reserve in calls { order_promptly(edit drill, reserve) }
  while drill.failure() is none and drill.now < incident.deadline() { drill.tick() }
  drill
}
