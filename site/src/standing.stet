// Where each reserve stands at the moment, as the board reports it.
import ./drill { Drill, readback_time, share_of }
import ./reserves { Order, Reserve, rises_until_level }
import ./units { Power, Ticks, megawatts, seconds }

pub type Standing =
  | open(time_left: Ticks)
  | expired(by_deadline: Power)
  | unconfirmed
  | starting(time_left: Ticks)
  | ramping(output: Power)
  | steady(output: Power)
  | failed(output: Power)

// The power that the board shows a reserve as giving now.
pub fn Standing.power(self) -> Power {
  if self is :ramping(output) | :steady(output) | :failed(output) { output } else { 0 }
}

pub fn of(drill: Drill, reserve: Reserve) -> Standing {
  spec deadline = drill.incident.deadline()
  spec full = megawatts(reserve.limit)

  // A reserve is open or expired until she calls it, and unconfirmed from then until it's ordered.
  claim (result is :open(_) | :expired(_)) == (drill.called_at(reserve) is none)
  claim (result is :starting(_) | :ramping(_) | :steady(_) | :failed(_))
    == drill.orders.has(reserve)
  claim if not drill.is_closed() {
    is_on_line = drill.stage is :on_line(call) and call.reserve == reserve
    (result is :unconfirmed) == (is_on_line and not drill.orders.has(reserve))
  }

  // The power that a row shows is the power that counts toward recovery.
  claim result.power() == share_of(reserve, drill.orders, drill.now)

  // She can wait out the whole countdown and still get it all, but not one tick more.
  claim if result is :open(time_left) {
    time_left >= 0
      and reserve.order_at(drill.now + time_left).output(deadline) == full
      and reserve.order_at(drill.now + time_left + 1).output(deadline) < full
  }

  // She's never put off a reserve that could still deliver in full.
  claim if result is :expired(by_deadline) {
    by_deadline == reserve.order_at(drill.now).output(deadline) and by_deadline < full
  }

  // A plant is shown as failed just if it has, and then at its stuck amount.
  claim match drill.failure() {
    some(failure) if failure.reserve == reserve => result == :failed(megawatts(failure.amount))
    else => result is not :failed(_)
  }

  // Any other ordered reserve counts down its start delay, is ramping only while its power is
  // rising, and is steady only once all that she confirmed is there.
  claim if drill.orders.get(reserve) is some(order) and not order.has_failed() {
    confirmed = if order.put_right_at is none { min(megawatts(order.amount), full) } else { full }
    match result {
      :starting(time_left) =>
        time_left > 0 and drill.now + time_left == order.called_at + seconds(reserve.delay)
      :ramping(output) => output < share_of(reserve, drill.orders, drill.now + 1)
      else => result.power() == confirmed
    }
  }

  if drill.orders.get(reserve) is some(order) {
    if order.has_failed() { return :failed(order.output(drill.now)) }
    if drill.now < order.ramps_from() { return :starting(order.ramps_from() - drill.now) }
    output = order.output(drill.now)
    proof if drill.now < order.levels_at() { rises_until_level(order, drill.now) }
    return if drill.now < order.levels_at() { :ramping(output) } else { :steady(output) }
  }

  if drill.called_at(reserve) is not none { return :unconfirmed }
  last_call = reserve.last_call(drill.incident.deadline())
  if drill.now <= last_call { return :open(last_call - drill.now) }
  :expired(reserve.reach(drill.incident.deadline() - drill.now))
}

// What a misheard order becomes if she puts it right as soon as its readback allows.
pub fn if_called_back(drill: Drill, reserve: Reserve) -> Order? {
  order = try drill.orders.get(reserve)
  if not order.is_misheard() { return none }
  put_right_at = match drill.stage {
    :on_line(call) if call.reserve == reserve => max(drill.now, call.heard_at)
    else => drill.now + readback_time
  }

  Order { ..order, put_right_at }
}

// So the rows add up to the figure that decides whether she can declare.
pub proof fn rows_add_up(drill: Drill) {
  claim Reserve.all.sum(reserve => of(drill, reserve).power()) == drill.delivered(drill.now)
}
