// The drill's invented reserves, and how each one answers an order.
import ./units { Power, Ticks, megawatts, seconds }

// They run from slow and cheap to quick and dear. `limit` is in MW, `delay` is in seconds, `ramp`
// is in MW a second, and `cost` is in dollars a call.
pub table Reserve | title: Str   | kind: Str        | limit: Int | delay: Int | ramp: Int | cost: Int {
  aldermoor       | "Aldermoor"  | "Biomass steam"  | 160        | 70         | 2         | 3_200
  brackwater      | "Brackwater" | "Combined cycle" | 180        | 75         | 3         | 5_400
  corran          | "Corran"     | "Undersea link"  | 140        | 80         | 4         | 7_000
  dunmere         | "Dunmere"    | "Pumped hydro"   | 150        | 55         | 5         | 12_000
  eastgate        | "Eastgate"   | "Gas turbine"    | 170        | 38         | 10        | 20_400
  fennick         | "Fennick"    | "Battery"        | 130        | 15         | 26        | 26_000
}

pub fn Reserve.letter(self) -> Text { @title.first_bytes(1) }

// How long the reserve takes to climb from nothing to `amount` MW.
pub fn Reserve.ramp_time(self, amount: Int) -> Ticks { megawatts(amount).ceil_div(@ramp) }

// The last moment at which the reserve can be called and still deliver in full by the deadline.
pub fn Reserve.last_call(self, deadline: Ticks) -> Ticks {
  deadline - seconds(@delay) - @ramp_time(@limit)
}

// A call whose readback was confirmed. `amount` is the MW that was read back, right or wrong.
pub data Order {
  reserve: Reserve,
  called_at: Ticks,
  confirmed_at: Ticks,
  amount: Size,
  // When a call back was confirmed, which is always for the full amount.
  put_right_at: Ticks? = none,
  // The MW that the plant can't pass. This is none until it has failed.
  stuck_amount: Size? = none,
}

pub fn Order.has_failed(self) -> Bool { @stuck_amount is not none }

// The same calls and confirmations, to a plant that's sound.
pub fn Order.without_failure(self) -> Order { Order { ..self, stuck_amount: none } }

// Whether a wrong amount is what's holding the plant back.
pub fn Order.is_misheard(self) -> Bool {
  @amount != @reserve.limit and @put_right_at is none and not @has_failed()
}

// An order for the reserve's full amount.
pub fn Reserve.full_order(self, called_at: Ticks, confirmed_at: Ticks) -> Order {
  Order { reserve: self, called_at, confirmed_at, amount: @limit }
}

// The order that a call at this moment leads to, if nothing holds it up and nothing is misheard.
pub fn Reserve.order_at(self, called_at: Ticks) -> Order {
  claim result.reserve == self and result.amount == @limit
  claim result.called_at == called_at and result.confirmed_at == called_at

  @full_order(called_at, called_at)
}

// The most that the reserve can give this long after it's called.
pub fn Reserve.reach(self, time: Ticks) -> Power { @order_at(0).output(time) }

// A plant starts up as soon as it's called, but then holds at zero until it's confirmed.
pub fn Order.ramps_from(self) -> Ticks { max(@called_at + seconds(@reserve.delay), @confirmed_at) }

// The MW at which the plant levels off, unless it's put right.
fn Order.first_target(self) -> Int { min(@amount, @reserve.limit) }

// The MW at which it levels off in the end.
pub fn Order.target(self) -> Int {
  confirmed = if @put_right_at is none { @first_target() } else { @reserve.limit }
  min(confirmed, @stuck_amount else confirmed)
}

pub fn Order.levels_at(self) -> Ticks { @reaches(@target()) }

// When a plant that can't pass `amount` MW fails. It never does unless more than that is confirmed.
pub fn Order.fails_at(self, amount: Size) -> Ticks? {
  // That's the first moment at which it's held there.
  claim if not @has_failed() and amount < @reserve.limit {
    every at: Ticks {
      is_held_at(self, amount, at) == (result is some(time) and time <= at)
    }
  }

  if not @has_failed() and amount < @target() { @reaches(amount) } else { none }
}

// When it has climbed to `amount` MW, and any call back that it needs to go further is confirmed.
fn Order.reaches(self, amount: Int) -> Ticks {
  unbroken = @ramps_from() + @reserve.ramp_time(amount)
  if amount < @first_target() { return unbroken }
  put_right_at = @put_right_at else return unbroken
  max(unbroken, put_right_at + @reserve.ramp_time(amount - @first_target()))
}

// The moments at which its output starts or stops rising.
pub fn Order.bends(self) -> List<Ticks> {
  held_from = @ramps_from() + @reserve.ramp_time(@first_target())
  if @put_right_at is some(held_until) and held_from < held_until <= @levels_at() {
    [@ramps_from(), held_from, held_until, @levels_at()]
  } else {
    [@ramps_from(), @levels_at()]
  }
}

// Once a plant is both started up and confirmed, it climbs at its full rate as far as it may.
pub spec fn first_ramp_of(order: Order, at: Ticks) -> Power {
  ramped_for = min(at - order.confirmed_at, at - order.called_at - 10 * order.reserve.delay)
  if ramped_for <= 0 { return 0 }
  min(ramped_for * order.reserve.ramp, 10 * min(order.amount, order.reserve.limit))
}

// Once it's both started up and put right, it climbs on from where it stands.
pub spec fn sound_ramp_of(order: Order, at: Ticks) -> Power {
  put_right_at = order.put_right_at else return first_ramp_of(order, at)
  from = max(put_right_at, max(order.confirmed_at, order.called_at + 10 * order.reserve.delay))
  if at <= from { return first_ramp_of(order, at) }
  min(first_ramp_of(order, from) + (at - from) * order.reserve.ramp, 10 * order.reserve.limit)
}

// A plant that has failed gets no further than its stuck amount.
pub spec fn ramp_of(order: Order, at: Ticks) -> Power {
  stuck_amount = order.stuck_amount else return sound_ramp_of(order, at)
  min(sound_ramp_of(order, at), 10 * stuck_amount)
}

// Whether a plant that can't pass `amount` MW has got there, with its start delay over and more
// than that confirmed.
pub spec fn is_held_at(order: Order, amount: Int, at: Ticks) -> Bool {
  is_put_right = order.put_right_at is some(time) and time <= at
  confirmed = if is_put_right {
    order.reserve.limit
  } else {
    min(order.amount, order.reserve.limit)
  }

  at >= order.called_at + 10 * order.reserve.delay
    and at >= order.confirmed_at
    and confirmed > amount
    and sound_ramp_of(order, at) >= 10 * amount
}

pub fn Order.output(self, at: Ticks) -> Power {
  claim if at <= @confirmed_at or at <= @called_at + seconds(@reserve.delay) { result == 0 }
  claim 0 <= result <= megawatts(@reserve.limit)
  claim result <= megawatts(@amount) or (@put_right_at is some(put_right_at) and put_right_at < at)
  claim if @stuck_amount is some(amount) { result <= 10 * amount }
  claim result == ramp_of(self, at)

  ((at - @ramps_from()) * @reserve.ramp).clamp(0, @ceiling(at))
}

// A call back lifts this at the plant's own rate, so a plant that's held at it doesn't jump.
fn Order.ceiling(self, at: Ticks) -> Power {
  lifted_for = if @put_right_at is some(put_right_at) { max(at - put_right_at, 0) } else { 0 }
  min(megawatts(@first_target()) + lifted_for * @reserve.ramp, megawatts(@target()))
}

pub proof fn never_ramps_too_fast(order: Order, earlier: Ticks, later: Ticks) {
  require earlier <= later
  claim 0 <= order.output(later) - order.output(earlier) <= (later - earlier) * order.reserve.ramp
}

pub proof fn rises_until_level(order: Order, at: Ticks) {
  require order.ramps_from() <= at < order.levels_at() and (order.put_right_at else at) <= at
  claim ramp_of(order, at) < ramp_of(order, at + 1)
}

// Until its moment comes, a failure takes nothing from a plant.
pub proof fn within_until_held(order: Order, amount: Size, at: Ticks) {
  require amount < order.reserve.limit and not is_held_at(order, amount, at)
  claim every earlier in 0..=at { sound_ramp_of(order, earlier) <= 10 * amount }
}

pub proof fn stays_held(order: Order, amount: Int, at: Ticks) {
  claim if is_held_at(order, amount, at) { is_held_at(order, amount, at + 1) }
}

// The countdown is exact. A call that beats it delivers in full, provided that the right amount is
// confirmed within the start delay and the plant doesn't fail. A call that misses it never does.
pub proof fn last_call_is_exact(order: Order, deadline: Ticks) {
  spec reserve = order.reserve
  spec is_in_time = order.called_at <= reserve.last_call(deadline)
  spec is_prompt = order.confirmed_at <= order.called_at + seconds(reserve.delay)
  spec is_full = order.output(deadline) == megawatts(reserve.limit)
  claim if is_in_time and is_prompt and order.amount == reserve.limit and not order.has_failed() {
    is_full
  }

  claim if not is_in_time { not is_full }
}
