// What a drill has cost, and the least that recovering by the deadline can still cost.
import ./drill { Action, Call, Drill, readback_time, supply }
import ./incidents { Incident }
import ./reserves { Order, Reserve }
import ./units { Power, Ticks, megawatts }

// The reserves that are still to be called or called back, in order, and the whole bill in dollars.
pub data Plan { calls: List<Reserve>, cost: Int }

// A reserve is paid for as soon as it's called.
pub fn cost_so_far(drill: Drill) -> Int {
  spec owed = Reserve.all.sum(reserve => {
    is_on_line = drill.stage is :on_line(call) and call.reserve == reserve
    if drill.orders.has(reserve) or is_on_line { reserve.cost } else { 0 }
  })

  // She pays once for each order and for the plant on the line, and for nothing else.
  claim if not drill.is_closed() { result == owed }
  claim result == Reserve.all.sum(reserve => charge_for(reserve, drill))

  Reserve.all.sum(reserve => if drill.called_at(reserve) is none { 0 } else { reserve.cost })
}

spec fn charge_for(reserve: Reserve, drill: Drill) -> Int {
  if drill.called_at(reserve) is none { 0 } else { reserve.cost }
}

// This is a proof, which nothing calls. It shows that only a first call changes the bill, so ending
// the drill in the middle of one doesn't refund it. A lemma can't rely on a call that edits a
// drill, so it's a function that acts on a copy, and claims that it always returns true.
pub fn prove_only_calls_cost(drill: Drill, action: Action) -> Bool {
  claim result

  price = match action {
    :call(reserve) if drill.allows(action) and not drill.orders.has(reserve) => reserve.cost
    else => 0
  }

  var next = copy drill
  next.act(action)
  prove every it: Reserve {
    is_new = action == :call(it) and drill.allows(action) and not drill.orders.has(it)
    charge_for(it, next) == charge_for(it, drill) + if is_new { it.cost } else { 0 }
  }

  prove Reserve.all.sum(it => charge_for(it, next))
    == Reserve.all.sum(it => charge_for(it, drill)) + price
  cost_so_far(next) == cost_so_far(drill) + price
}

// The cheapest plan that's still open in a drill that isn't over.
pub fn cheapest(drill: Drill) -> Plan? {
  cheapest_from(drill.incident, drill.orders, drill.now, on_line: drill.call_on_line())
}

// The cheapest plan at the moment of the trip.
pub fn ideal(incident: Incident) -> Plan {
  cheapest_from(incident, Map(), 0) else panic("this incident can't be recovered from in time")
}

// This supposes that she wastes no time from `now` on, and that every readback is right. It's none
// if even that wouldn't meet the deadline.
//
// It takes a drill's parts because the prompt operator has no Drill. One only gets to a later
// moment by being played, and app.stet lets nothing but the timer and a reload do that.
pub fn cheapest_from(
  incident: Incident,
  orders: Map<Reserve, Order>,
  now: Ticks,
  on_line: Call? = none,
) -> Plan? {
  deadline = incident.deadline()
  uncalled = Reserve.all.filter(reserve => not orders.has(reserve))
  var callable = orders.keys().filter(reserve => orders[reserve].is_misheard()) + uncalled
  var missing = megawatts(incident.loss()) - supply(orders, deadline)
  var cost = orders.keys().sum(reserve => reserve.cost)
  var free_at = now

  // The amount that was read back is ignored, or the price would give a wrong one away.
  if on_line is some(call) {
    free_at = max(now, call.heard_at)
    missing -= gain(orders, deadline, call.reserve, call.called_at, free_at)
    cost += price_of_calling(call.reserve, orders)
    callable.retain(reserve => reserve != call.reserve)
  }

  var best: Plan? = none
  search(orders, deadline, Plan { calls: [], cost }, callable, missing, free_at, edit best)
  best
}

// A call back is free.
fn price_of_calling(reserve: Reserve, orders: Map<Reserve, Order>) -> Int {
  if orders.has(reserve) { 0 } else { reserve.cost }
}

// What a call or a call back adds by the deadline, if she confirms the full amount.
fn gain(
  orders: Map<Reserve, Order>,
  deadline: Ticks,
  reserve: Reserve,
  called_at: Ticks,
  confirmed_at: Ticks,
) -> Power {
  if orders.get(reserve) is some(order) {
    Order { ..order, put_right_at: confirmed_at }.output(deadline) - order.output(deadline)
  } else {
    reserve.full_order(called_at, confirmed_at).output(deadline)
  }
}

// Tries every way to carry on from `plan`. Their order matters, since each call takes up the line.
fn search(
  orders: Map<Reserve, Order>,
  deadline: Ticks,
  plan: Plan,
  callable: [Reserve],
  missing: Power,
  free_at: Ticks,
  edit best: Plan?,
) {
  if best is some(found) and found.cost <= plan.cost { return }
  if missing <= 0 {
    best = plan
    return
  }

  heard_at = free_at + readback_time
  gains = callable.map(reserve => gain(orders, deadline, reserve, free_at, heard_at))
  if gains.sum() < missing { return }
  for i, reserve in callable {
    if gains[i] == 0 { continue }
    price = price_of_calling(reserve, orders)
    longer = Plan { calls: copy plan.calls + [reserve], cost: plan.cost + price }
    others = callable.filter(other => other != reserve)
    search(orders, deadline, longer, others, missing - gains[i], heard_at, edit best)
  }
}
