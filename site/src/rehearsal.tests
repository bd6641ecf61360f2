// Helpers that play a drill without the page.
import ./drill { Drill }
import ./failures { Failure }
import ./incidents { Exercise, Incident }
import ./reserves { Reserve }
import ./units { Ticks }

// A drill in which just the given plants mishear.
pub fn begin(
  exercise: Exercise,
  slips: List<(Reserve, Size)> = [],
  failure: Failure? = none,
) -> Drill {
  Drill(
    Incident { ..incidents.draw(exercise, 0), slips: Map.of(slips, slip => slip) },
    failure: failure,
  )
}

pub fn run(edit drill: Drill, ticks: Ticks) {
  for _ in 0..ticks { drill.tick() }
}

// Waits for the readback of the call on the line, and confirms it.
pub fn confirm_when_heard(edit drill: Drill) {
  while drill.call_on_line() is not none and not drill.has_readback() { drill.tick() }
  drill.act(:confirm_readback)
}

// Calls each plant in turn, and confirms whatever it reads back as soon as that's heard.
pub fn order_unchecked(edit drill: Drill, plants: [Reserve]) {
  for reserve in plants {
    expect drill.allows(:call(reserve))
    drill.act(:call(reserve))
    confirm_when_heard(edit drill)
  }
}

// The same, but she confirms five seconds after the call.
pub fn order_unchecked_in_5s(edit drill: Drill, plants: [Reserve]) {
  for reserve in plants {
    drill.act(:call(reserve))
    run(edit drill, 50)
    drill.act(:confirm_readback)
  }
}

// Calls each plant in turn, and corrects or confirms each readback as soon as it's heard.
pub fn order_checked(edit drill: Drill, plants: [Reserve]) {
  for reserve in plants {
    drill.act(:call(reserve))
    while drill.call_on_line() is some(call) {
      run(edit drill, call.heard_at - drill.now)
      drill.act(if call.amount == reserve.limit { :confirm_readback } else { :correct_readback })
    }
  }
}

// Confirms the loss at 0:00, orders these plants, and waits for a failure or else the deadline.
pub fn play_to_failure(incident: Incident, failure: Failure?, plants: [Reserve]) -> Drill {
  var drill = Drill(incident, failure: failure)
  drill.act(:confirm_loss(incident.loss()))
  order_checked(edit drill, plants)
  while drill.failure() is none and drill.now < incident.deadline() { drill.tick() }
  drill
}
