// What the closing record concludes from a drill's journal.
import ./drill { Drill, covers, supply_never_falls }
import ./failures { Failure }
import ./journal { Entry }
import ./plans
import ./prompt
import ./reserves { Order, Reserve }
import ./units { Ticks, dollars, exact_clock, megawatts, seconds_text, whole_megawatts }

pub table Outcome | title: Str {
  in_time         | "Recovered in time"
  late            | "Recovered late"
  ended           | "Ended without a declaration"
}

// The deadline is for the power and not the declaration, or a last call would be too late.
pub fn outcome(drill: Drill) -> Outcome {
  spec deadline = 10 * drill.incident.exercise.deadline
  spec judged_at = min(drill.now, deadline)
  spec covered_at = drill.journal.time_of(:covered)

  // She's only credited with power that had really arrived, and not with what was still on its way.
  claim (result is :ended) == (drill.stage is not :declared)
  claim (result is :in_time)
    == (drill.stage is :declared and covers(drill.orders, drill.incident, judged_at))

  // The verdict agrees with the time that the summary gives.
  claim if drill.stage is :declared and covered_at is some(at) {
    (result is :late) == (at > deadline)
  }

  if drill.stage is not :declared { return :ended }
  proof if covered_at is some(at) {
    if at <= deadline {
      supply_never_falls(drill.orders, at, deadline)
    } else {
      supply_never_falls(drill.orders, deadline, at - 1)
    }
  }

  proof supply_never_falls(drill.orders, judged_at, deadline)
  if drill.is_covered(drill.incident.deadline()) { :in_time } else { :late }
}

pub fn summary(drill: Drill) -> Text {
  (loss, deadline) = (drill.incident.loss(), drill.incident.deadline())
  covered_at = drill.journal.time_of(:covered) else {
    short = loss - whole_megawatts(drill.delivered(drill.now))
    return "At {exact_clock(drill.now)}, {short} MW of the {loss} MW loss was still uncovered."
  }

  "The {loss} MW loss was covered at {exact_clock(covered_at)}, {margin(deadline - covered_at)}."
}

pub fn margin(time: Ticks) -> Text {
  if time < 0 { "{seconds_text(-time)} late" } else { "{seconds_text(time)} early" }
}

// The time in which the procedure was waiting for her.
pub fn own_time(drill: Drill) -> Ticks {
  drill.journal.spans.sum(span => if span.activity.is_own { span.length } else { 0 })
}

// Of the wrong readbacks that she answered, how many she caught, and how many there were.
pub fn catches(drill: Drill) -> (Int, Int) {
  entries = drill.journal.entries
  caught = entries.count(it => it.event is :corrected(reserve, amount) and amount != reserve.limit)
  missed = entries.count(it => it.event is :confirmed(reserve, amount) and amount != reserve.limit)
  (caught, caught + missed)
}

pub data Finding { text: Text, is_good: Bool = false }

pub fn findings(drill: Drill) -> List<Finding> {
  drill.journal.entries.filter_map(entry => event_finding(entry, drill))
    + drill.orders.values().filter_map(order => timing_finding(order.without_failure(), drill))
    + [
      if drill.failure() is some(failure) {
        response_finding(failure, drill)
      } else {
        cost_finding(drill)
      },
    ]
}

fn event_finding(entry: Entry, drill: Drill) -> Finding? {
  match entry.event {
    :wrong_loss(amount) => Finding { text: "You misread the loss as {amount} MW." }
    :corrected(reserve, amount) if amount == reserve.limit => Finding {
      text: "You made {reserve.title} repeat a readback that was right.",
    }
    :corrected(reserve, amount) => Finding {
      text: "You caught {reserve.title} reading back {amount} MW for {reserve.limit}.",
      is_good: true,
    }
    :confirmed(reserve, amount) if amount != reserve.limit => {
      var text = "You missed {reserve.title} reading back {amount} MW for {reserve.limit}."

      // A call back that's confirmed after the plant has failed puts nothing right.
      was_in_vain = drill.failure()?.reserve == reserve
        and drill.journal.after_failure().any(it => it.event == :confirmed(reserve, reserve.limit))
      if drill.orders[reserve].put_right_at is some(time) and not was_in_vain {
        text.add(" You put it right at {exact_clock(time)}.")
      }

      Finding { text }
    }
    :failed(failure) => {
      var text = "{failure.summary()} at {exact_clock(entry.at)}."
      later = drill.journal.after_failure()
      if later.first_where(it => it.event is :called(_) | :called_back(_)) is some(call) {
        text.add(" Your next call began {seconds_text(call.at - entry.at)} after the failure.")
      }

      Finding { text }
    }
    else => none
  }
}

fn timing_finding(order: Order, drill: Drill) -> Finding? {
  deadline = drill.incident.deadline()
  (plant, last_call) = (order.reserve.title, order.reserve.last_call(deadline))

  // She isn't to blame for a last call that came before the trip.
  if last_call < 0 or order.output(deadline) == megawatts(order.target()) { return none }
  if order.called_at > last_call {
    // Nor for one that passed before anything showed that she'd need the plant.
    if surprised_at(drill) is some(time) and last_call <= time <= order.called_at { return none }
    Finding {
      text: "You called {plant} {seconds_text(order.called_at - last_call)} after its last call.",
    }
  } else {
    Finding {
      text: "You called {plant} in time, but confirmed too late for it to deliver in full.",
    }
  }
}

// When a plant failed, if what she had confirmed by then would otherwise have met the deadline.
fn surprised_at(drill: Drill) -> Ticks? {
  later = drill.journal.after_failure().map(entry => entry.event)
  expected = drill.orders.values().sum(order => {
    if later.has(:confirmed(order.reserve, order.amount)) { return 0 }
    var as_it_stood = order.without_failure()
    if later.has(:confirmed(order.reserve, order.reserve.limit)) { as_it_stood.put_right_at = none }
    as_it_stood.output(drill.incident.deadline())
  })

  if expected < megawatts(drill.incident.loss()) { return none }
  drill.journal.time_of(:failed(try drill.failure()))
}

fn cost_finding(drill: Drill) -> Finding {
  ideal = plans.ideal(drill.incident)
  if outcome(drill) == :in_time and plans.cost_so_far(drill) == ideal.cost {
    return Finding { text: "No recovery in time could have cost less.", is_good: true }
  }

  Finding {
    text: "Prompt calls to {listed(ideal.calls)} would have met the deadline for {dollars(ideal.cost)}.",
  }
}

// She may well beat the prompt operator, by calling a spare plant before the failure.
fn response_finding(failure: Failure, drill: Drill) -> Finding {
  response = prompt.response(drill.incident, failure)
  if outcome(drill) == :in_time and plans.cost_so_far(drill) <= response.cost {
    return Finding {
      text: "You met the deadline despite the failure, for no more than a prompt response costs.",
      is_good: true,
    }
  }

  before = listed(plans.ideal(drill.incident).calls)
  after = if response.calls.is_empty() {
    "with no more"
  } else {
    "and then to {listed(response.calls)}"
  }

  // A repeated readback puts off the later calls, and so a failure, which can leave too little
  // time.
  Finding {
    text: "With no wrong readback, prompt calls to {before}, {after} after the failure, "
      + "would have met the deadline for {dollars(response.cost)}.",
  }
}

// What her cost is compared with.
pub fn benchmark(drill: Drill) -> Text {
  match drill.failure() {
    some(failure) => "prompt response: {dollars(prompt.response(drill.incident, failure).cost)}"
    none => "cheapest in time: {dollars(plans.ideal(drill.incident).cost)}"
  }
}

fn listed(plants: [Reserve]) -> Text {
  var titles: List<Text> = plants.map(plant => plant.title)
  last = titles.pop() else return "nobody"
  if titles.is_empty() { last } else { "{titles.join(", ")} and {last}" }
}
