// Step 3, in which the trainee compares a plant's readback with what she asked for.
import ./drill { Call, Drill }
import ./keyboard { KeyHint }
import ./session

pub view ReadbackStep(drill: Drill) {
  if drill.call_on_line() is some(call) {
    <Conversation call={call} drill={drill}/>
  } else {
    <p>"A plant gives nothing until you confirm its readback."</p>
  }

  for order in drill.misheard_orders() key order.reserve {
    <p class="missed" role="alert">
      "You confirmed {order.amount} MW from {order.reserve.title}, "
      "but had asked for {order.reserve.limit}."
      if drill.call_on_line()?.reserve != order.reserve { " Call it back, at no cost." }
    </p>
  }
}

// A wrong readback has to look just like a right one, apart from its number.
view Conversation(call: Call, drill: Drill) {
  plant = call.reserve.title
  order = if drill.orders.has(call.reserve) {
    "{plant}, I say again, raise to"
  } else if call.is_repeat {
    "Negative. I say again,"
  } else {
    "{plant}, raise to"
  }

  <div
    class="conversation {call.reserve.name}"
    role="group"
    aria-label="Call to {plant}"
    tabindex="-1"
    autofocus
  >
    <p class="asked">
      <span class="eyebrow">"You"</span>
      <q>"{order} " <b>"{call.reserve.limit} MW"</b> "."</q>
    </p>
    <p class="heard" aria-live="assertive">
      <span class="eyebrow">{plant}</span>
      if drill.has_readback() {
        <q>"Understood, raising to " <b>"{call.amount} MW"</b> "."</q>
      } else {
        <span class="muted">"Taking the order down…"</span>
      }
    </p>
    <div class="answers">
      <button
        class="outlined"
        disabled={not drill.allows(:confirm_readback)}
        on.click={session.act(:confirm_readback)}
      >
        "That's correct"<KeyHint keys="y"/>
      </button>
      <button
        class="outlined"
        disabled={not drill.allows(:correct_readback)}
        on.click={session.act(:correct_readback)}
      >
        "Wrong amount"<KeyHint keys="n"/>
      </button>
    </div>
  </div>
}
