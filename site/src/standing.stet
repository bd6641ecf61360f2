// Where each reserve stands at the moment, as the board reports it.
import ./drill { Drill }
import ./reserves { Reserve }
import ./units { Power, Ticks, megawatts }

pub type Standing =
  | open(time_left: Ticks)
  | expired(by_deadline: Power)
  | unconfirmed
  | starting(time_left: Ticks)
  | ramping(output: Power)
  | steady(output: Power)

pub fn of(drill: Drill, reserve: Reserve) -> Standing {
  spec deadline = drill.incident.deadline()
  spec full = megawatts(reserve.limit)

  // She can wait out the whole countdown and still get it all, but not one tick more.
  claim if result is :open(time_left) {
    time_left >= 0
      and reserve.order_at(drill.now + time_left).output(deadline) == full
      and reserve.order_at(drill.now + time_left + 1).output(deadline) < full
  }

  // She's never put off a reserve that could still deliver in full.
  claim if result is :expired(by_deadline) {
    by_deadline == reserve.order_at(drill.now).output(deadline) and by_deadline < full
  }

  if drill.orders.get(reserve) is some(order) {
    if drill.now < order.ramps_from() { return :starting(order.ramps_from() - drill.now) }
    output = order.output(drill.now)
    return if drill.now < order.levels_at() { :ramping(output) } else { :steady(output) }
  }

  if drill.called_at(reserve) is not none { return :unconfirmed }
  last_call = reserve.last_call(drill.incident.deadline())
  if drill.now <= last_call { return :open(last_call - drill.now) }
  :expired(reserve.reach(drill.incident.deadline() - drill.now))
}
