// The figures on either side of the chart.
import ./drill { Drill }
import ./plans
import ./units { dollars, whole_megawatts }

pub view PowerReadout(drill: Drill) {
  loss = drill.incident.loss()
  delivered = whole_megawatts(drill.delivered(drill.now))
  by_deadline = whole_megawatts(drill.delivered(drill.incident.deadline()))

  <dl class="readout power">
    for (label, amount) in [("Delivered now", delivered), ("By the deadline", by_deadline)]
        key label {
      <div>
        <dt class="eyebrow">{label}</dt>
        <dd class="figure">"{amount} MW"</dd>
        // The shortfall would give away the answer to step 1.
        if not drill.knows_loss() {
          <dd>"loss not confirmed"</dd>
        } else if amount < loss {
          <dd class="bad">"{loss - amount} MW short"</dd>
        } else {
          <dd class="good">"covers the loss"</dd>
        }
      </div>
    }
  </dl>
}

pub view CostReadout(drill: Drill) {
  live incident = drill.incident
  live ideal = plans.ideal(@incident)

  <dl class="readout cost">
    <div>
      <dt class="eyebrow">"Spent so far"</dt>
      <dd class="figure">{dollars(plans.cost_so_far(drill))}</dd>
      <dd>"paid at each call"</dd>
    </div>
    <div>
      <dt class="eyebrow">"Best total still open"</dt>
      if plans.cheapest(drill) is some(plan) {
        <dd class="figure">{dollars(plan.cost)}</dd>
        if plan.cost > @ideal.cost {
          <dd class="bad">"up {dollars(plan.cost - @ideal.cost)} since the trip"</dd>
        } else {
          <dd class="good">"as low as it gets"</dd>
        }
      } else {
        <dd class="figure">"None"</dd>
        <dd class="bad">"deadline out of reach"</dd>
      }
    </div>
  </dl>
}
