// What the closing record concludes from a drill's journal.
import ./drill { Drill, covers, supply, supply_never_falls }
import ./journal { Event }
import ./plans
import ./prompt
import ./reserves { Order, Reserve }
import ./units { Ticks, dollars, exact_clock, megawatts, seconds_text, whole_megawatts }

pub table Outcome | title: Str {
  in_time         | "Recovered in time"
  late            | "Recovered late"
  ended           | "Ended without a declaration"
}

// The deadline is for the power and not the declaration, or a last call would be too late.
pub fn outcome(drill: Drill) -> Outcome {
  spec deadline = 10 * drill.incident.exercise.deadline
  spec judged_at = min(drill.now, deadline)
  spec covered_at = drill.journal.time_of(:covered)

  // She's only credited with power that had really arrived, and not with what was still on its way.
  claim (result is :ended) == (drill.stage is not :declared)
  claim (result is :in_time)
    == (drill.stage is :declared and covers(drill.orders, drill.incident, judged_at))

  // The verdict agrees with the time that the summary gives.
  claim if drill.stage is :declared and covered_at is some(at) {
    (result is :late) == (at > deadline)
  }

  if drill.stage is not :declared { return :ended }
  proof if covered_at is some(at) {
    if at <= deadline {
      supply_never_falls(drill.orders, at, deadline)
    } else {
      supply_never_falls(drill.orders, deadline, at - 1)
    }
  }

  proof supply_never_falls(drill.orders, judged_at, deadline)
  if drill.is_covered(drill.incident.deadline()) { :in_time } else { :late }
}

pub fn summary(drill: Drill) -> Text {
  (loss, deadline) = (drill.incident.loss(), drill.incident.deadline())
  covered_at = drill.journal.time_of(:covered) else {
    short = loss - whole_megawatts(drill.delivered(drill.now))
    return "At {exact_clock(drill.now)}, {short} MW of the {loss} MW loss was still uncovered."
  }

  "The {loss} MW loss was covered at {exact_clock(covered_at)}, {margin(deadline - covered_at)}."
}

pub fn margin(time: Ticks) -> Text {
  if time < 0 { "{seconds_text(-time)} late" } else { "{seconds_text(time)} early" }
}

// The time in which the procedure was waiting for her.
pub fn own_time(drill: Drill) -> Ticks {
  drill.journal.spans.sum(span => if span.activity.is_own { span.length } else { 0 })
}

// Of the wrong readbacks that she answered, how many she caught, and how many there were.
pub fn catches(drill: Drill) -> (Int, Int) {
  entries = drill.journal.entries
  caught = entries.count(it => it.event is :corrected(reserve, amount) and amount != reserve.limit)
  missed = entries.count(it => it.event is :confirmed(reserve, amount) and amount != reserve.limit)
  (caught, caught + missed)
}

pub data Finding { text: Text, is_good: Bool = false }

pub fn findings(drill: Drill) -> List<Finding> {
  setback = setback_in(drill)
  drill.journal.entries.filter_map(entry => event_finding(entry.event, drill, setback))
    + drill.orders.values().filter_map(order => timing_finding(order, drill, setback))
    + [cost_finding(drill)]
}

// How things stood when a plant failed.
data Setback {
  reserve: Reserve,
  at: Ticks,
  // What she had confirmed by then, as if no plant had failed.
  orders: Map<Reserve, Order>,
  // Whether that would have covered the loss by the deadline.
  was_on_course: Bool,
  next_call_at: Ticks?,
}

// This goes by the log's order and not by its times, since a confirmation can come on either side
// of a failure within one tick.
fn setback_in(drill: Drill) -> Setback? {
  failure = try drill.failure()
  later = drill.journal.after_failure()
  var orders = Map<Reserve, Order>()
  for reserve, order in drill.orders {
    if later.any(it => it.event == :confirmed(reserve, order.amount)) { continue }
    orders[reserve] = order.without_failure()
    if later.any(it => it.event == :confirmed(reserve, reserve.limit)) {
      orders[reserve].put_right_at = none
    }
  }

  Setback {
    reserve: failure.reserve,
    at: try drill.journal.time_of(:failed(failure)),
    was_on_course: supply(orders, drill.incident.deadline()) >= megawatts(drill.incident.loss()),
    orders,
    next_call_at: later.first_where(it => it.event is :called(_) | :called_back(_))?.at,
  }
}

fn event_finding(event: Event, drill: Drill, setback: Setback?) -> Finding? {
  match event {
    :wrong_loss(amount) => Finding { text: "You misread the loss as {amount} MW." }
    :corrected(reserve, amount) if amount == reserve.limit => Finding {
      text: "You made {reserve.title} repeat a readback that was right.",
    }
    :corrected(reserve, amount) => Finding {
      text: "You caught {reserve.title} reading back {amount} MW for {reserve.limit}.",
      is_good: true,
    }
    :confirmed(reserve, amount) if amount != reserve.limit => {
      var text = "You missed {reserve.title} reading back {amount} MW for {reserve.limit}."
      if put_right_at(reserve, drill, setback) is some(time) {
        text.add(" You put it right at {exact_clock(time)}.")
      }

      Finding { text }
    }
    :failed(failure) if setback is some(Setback { at, next_call_at, .. }) => {
      var text = "{failure.summary()} at {exact_clock(at)}."
      if next_call_at is some(time) {
        text.add(" Your next call began {seconds_text(time - at)} after the failure.")
      }

      Finding { text }
    }
    else => none
  }
}

// A call back that's confirmed after its plant has failed puts nothing right.
fn put_right_at(reserve: Reserve, drill: Drill, setback: Setback?) -> Ticks? {
  if setback is some(it) and it.reserve == reserve {
    it.orders[reserve].put_right_at
  } else {
    drill.orders[reserve].put_right_at
  }
}

fn timing_finding(order: Order, drill: Drill, setback: Setback?) -> Finding? {
  deadline = drill.incident.deadline()
  if is_timing_excused(order, deadline, setback) { return none }

  (plant, lateness) = (order.reserve.title, order.called_at - order.reserve.last_call(deadline))
  if lateness > 0 {
    Finding { text: "You called {plant} {seconds_text(lateness)} after its last call." }
  } else {
    Finding {
      text: "You called {plant} in time, but confirmed too late for it to deliver in full.",
    }
  }
}

fn is_timing_excused(order: Order, deadline: Ticks, setback: Setback?) -> Bool {
  last_call = order.reserve.last_call(deadline)
  was_never_open = last_call < 0

  // What the plant's own failure took away isn't her doing.
  sound = order.without_failure()
  cost_no_power = sound.output(deadline) == megawatts(sound.target())

  // She let its last call pass before anything showed that she'd need it.
  was_forced = order.called_at > last_call
    and setback is some(it)
    and it.was_on_course
    and last_call <= it.at <= order.called_at

  was_never_open or cost_no_power or was_forced
}

// What her cost is compared with, and what the record says if she matches it or doesn't.
data Yardstick { name: Text, cost: Int, praise: Text, advice: Text }

fn yardstick_for(drill: Drill) -> Yardstick {
  ideal = plans.ideal(drill.incident)
  failure = drill.failure() else return Yardstick {
    name: "cheapest in time",
    cost: ideal.cost,
    praise: "No recovery in time could have cost less.",
    advice: "Prompt calls to {listed(ideal.calls)}",
  }

  response = prompt.response(drill.incident, ideal, failure)
  more = if response.calls.is_empty() {
    "with no more"
  } else {
    "and then to {listed(response.calls)}"
  }

  Yardstick {
    name: "prompt response",
    cost: response.cost,
    praise: "You met the deadline despite the failure, for no more than a prompt response costs.",
    // A repeated readback puts off the later calls, and so a failure, which can leave too little
    // time.
    advice: "With no wrong readback, prompt calls to {listed(ideal.calls)}, {more} after the failure,",
  }
}

// She can't beat the cheapest plan. But she may beat the prompt operator, by calling a spare plant
// before the failure.
fn cost_finding(drill: Drill) -> Finding {
  yardstick = yardstick_for(drill)
  if outcome(drill) == :in_time and plans.cost_so_far(drill) <= yardstick.cost {
    return Finding { text: yardstick.praise, is_good: true }
  }

  Finding { text: "{yardstick.advice} would have met the deadline for {dollars(yardstick.cost)}." }
}

// The note under her cost, as in "cheapest in time: $15,600".
pub fn benchmark(drill: Drill) -> Text {
  yardstick = yardstick_for(drill)
  "{yardstick.name}: {dollars(yardstick.cost)}"
}

fn listed(plants: [Reserve]) -> Text {
  var titles: List<Text> = plants.map(plant => plant.title)
  last = titles.pop() else return "nobody"
  if titles.is_empty() { last } else { "{titles.join(", ")} and {last}" }
}
