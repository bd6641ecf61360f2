// Step 1, in which the trainee reads the size of the loss off the meters.
import widgets/shortcuts
import ./drill { Drill }
import ./incidents { Meter }
import ./session
import ./units { clock }

pub view LossStep(drill: Drill) {
  loss = drill.incident.loss()

  if drill.journal.time_of(:loss_confirmed(loss)) is some(time) {
    <p>"{loss} MW lost, confirmed at {clock(time)}."</p>
  } else {
    <p>"Read the meters, and enter the total that was lost."</p>
    <ul class="meters" aria-label="Meters, before and after the trip">
      for meter in drill.incident.meters { <Reading meter={meter}/> }
    </ul>
    <LossForm drill={drill}/>
  }
}

view Reading(meter: Meter) {
  <li class.fallen={meter.after < meter.before}>
    <span>{meter.unit}</span>
    <span class="gauge"><span style.width="{meter.after * 100 / meter.before}%"></span></span>
    <span class="figure">"{meter.before} → {meter.after} MW"</span>
  </li>
}

fn parse_megawatts(typed: Str) -> Int? {
  text = typed.trim().lower_ascii()
  (text.strip_suffix("mw") else text).trim().to_int()
}

view LossForm(drill: Drill) {
  var typed = ""
  var problem = ""

  // In a short window, the message would otherwise be below the bottom of the step.
  fn refuse(reason: Str) {
    @problem = reason
    Window.scroll_into_view("loss-problem")
  }

  fn submit() {
    amount = parse_megawatts(@typed) else {
      refuse("Enter the loss as a whole number of MW.")
      return
    }

    session.act(:confirm_loss(amount))
    if amount == drill.incident.loss() { return }

    refuse("The meters don't show {amount} MW lost. Add up every drop.")
    @typed = ""
    Window.focus("loss")
  }

  // Shortcuts don't reach a text field, but a loss never has a P in it.
  fn pause_on_p(event: KeyEvent) {
    if shortcuts.keys_of(event) != "p" { return }
    event.prevent_default()
    if not event.repeat { session.act(:pause) }
  }

  <form on.submit={submit()}>
    <input
      id="loss"
      class="figure"
      aria-label="Loss in MW"
      placeholder="MW lost"
      inputmode="numeric"
      autocomplete="off"
      maxlength="8"
      autofocus={not drill.is_paused}
      disabled={drill.is_paused}
      value={edit @typed}
      on.keydown={pause_on_p(event)}
    />
    <button class="primary" disabled={drill.is_paused}>"Confirm loss"</button>
  </form>
  if not @problem.is_empty() {
    <p id="loss-problem" class="problem" role="alert">{@problem}</p>
  }
}
