// The numbered procedure, which is where the trainee does everything but choose reserves.
import icons { Icon }
import ./drill { Drill }
import ./failures { Failure }
import ./loss_step { LossStep }
import ./plans { Plan }
import ./readback_step { ReadbackStep }
import ./recovery_step { RecoveryStep }
import ./reserves { Reserve }

table Step  | title: Str {
  loss      | "Confirm the loss"
  calls     | "Call reserves"
  readbacks | "Check each readback"
  recovery  | "Declare recovery"
}

// Steps 2 and 3 take turns until enough has been ordered.
fn current_step(drill: Drill) -> Step {
  match drill.activity() {
    :confirming => :loss
    :choosing => :calls
    :listening | :checking | :repeating => :readbacks
    :waiting | :declaring => :recovery
  }
}

fn is_done(step: Step, drill: Drill) -> Bool {
  match step {
    :loss => drill.knows_loss()
    :calls => not drill.needs_calls()
    :readbacks => not drill.needs_calls() and drill.call_on_line() is none
    :recovery => drill.stage is :declared
  }
}

// A narrow window shows these steps as well as the current one.
fn has_alert(step: Step, drill: Drill) -> Bool {
  match step {
    :calls => drill.failure() is not none
    :readbacks => not drill.misheard_orders().is_empty()
    :loss | :recovery => false
  }
}

pub view Procedure(drill: Drill) {
  <ol class="procedure panel" aria-label="Procedure">
    <Item step={:loss} drill={drill}><LossStep drill={drill}/></Item>
    <Item step={:calls} drill={drill}>
      if drill.failure() is some(failure) {
        <p class="failure" role="alert">{alert_for(failure)}</p>
      }
      <p>{calling_advice(drill)}</p>
    </Item>
    <Item step={:readbacks} drill={drill}><ReadbackStep drill={drill}/></Item>
    <Item step={:recovery} drill={drill}><RecoveryStep drill={drill}/></Item>
  </ol>
}

view Item(step: Step, drill: Drill, children: view()) {
  is_current = step == current_step(drill)

  <li
    class.flagged={has_alert(step, drill)}
    class.done={is_done(step, drill)}
    aria-current={if is_current { "step" } else { "false" }}
  >
    <span class="marker figure">{Int(step) + 1}</span>
    <h2>
      {step.title}
      if is_done(step, drill) {
        <Icon name={icons.check}/><span class="sr-only">" (done)"</span>
      }
    </h2>
    <div class="body">children()</div>
  </li>
}

fn alert_for(failure: Failure) -> Text {
  plant = failure.reserve.title
  if failure.amount == 0 {
    "{plant} failed to start."
  } else {
    "{plant} is stuck at {failure.amount} MW."
  }
}

fn calling_advice(drill: Drill) -> Text {
  if not drill.knows_loss() { return "Call enough to cover the loss, one plant at a time." }

  ordered = drill.ordered()
  missing = drill.incident.loss() - ordered
  if ordered == 0 {
    "Call {missing} MW from the board, one plant at a time."
  } else if missing > 0 and drill.orders.size == Reserve.all.size {
    "All the reserves are confirmed, and they come to {missing} MW too little. Call a plant back."
  } else if missing > 0 {
    "{ordered} MW is confirmed. You need {missing} MW more to cover the loss."
  } else if drill.is_covered(drill.incident.deadline()) {
    "{ordered} MW is confirmed, which covers the loss in time."
  } else if plans.cheapest(drill) is some(plan) {
    "{ordered} MW is confirmed, but too little of it comes by the deadline. {next_move(plan, drill)}"
  } else {
    "{ordered} MW is confirmed, which covers the loss, but after the deadline."
  }
}

fn next_move(plan: Plan, drill: Drill) -> Text {
  reserve = plan.calls.first() else return "Finish this call."
  if drill.orders.has(reserve) { "Call a plant back." } else { "Call another plant." }
}
