// What a drill has cost, and the least that recovering by the deadline can still cost.
import ./drill { Drill, readback_time }
import ./incidents { Incident }
import ./reserves { Order, Reserve }
import ./units { Power, Ticks, megawatts }

// The reserves that are still to be called, in order, and the whole bill in dollars.
pub data Plan { calls: List<Reserve>, cost: Int }

// A reserve is paid for as soon as it's called.
pub fn cost_so_far(drill: Drill) -> Int {
  Reserve.all.sum(reserve => if drill.called_at(reserve) is none { 0 } else { reserve.cost })
}

// This supposes that she wastes no time from now on, and that every readback is right. It's none
// if even that wouldn't meet the deadline.
pub fn cheapest(drill: Drill) -> Plan? {
  deadline = drill.incident.deadline()
  var missing = megawatts(drill.incident.loss()) - drill.delivered(deadline)
  var free_at = drill.now

  // The amount that was read back is ignored, or the price would give a wrong one away.
  if drill.call_on_line() is some(call) {
    free_at = max(drill.now, call.heard_at)
    order = Order { ..call.reserve.order_at(call.called_at), confirmed_at: free_at }
    missing -= order.output(deadline)
  }

  so_far = Plan { calls: [], cost: cost_so_far(drill) }
  var best: Plan? = none
  search(so_far, drill.uncalled(), missing, deadline - free_at, edit best)
  best
}

// The cheapest plan at the moment of the trip.
pub fn ideal(incident: Incident) -> Plan {
  cheapest(Drill(incident)) else panic("this incident can't be recovered from in time")
}

// Tries every way to carry on from `plan`. Their order matters, since each call takes up the line.
fn search(plan: Plan, uncalled: [Reserve], missing: Power, time_left: Ticks, edit best: Plan?) {
  if best is some(found) and found.cost <= plan.cost { return }
  if missing <= 0 {
    best = plan
    return
  }

  if uncalled.sum(reserve => reserve.reach(time_left)) < missing { return }
  for reserve in uncalled {
    longer = Plan { calls: copy plan.calls + [reserve], cost: plan.cost + reserve.cost }
    others = uncalled.filter(other => other != reserve)
    search(longer, others, missing - reserve.reach(time_left), time_left - readback_time, edit best)
  }
}
