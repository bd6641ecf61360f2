// One run of the procedure. It changes only by a tick of its clock or an action of the trainee's,
// and every countdown and ramp is worked out from that one clock.
import ./failures { Failure }
import ./incidents { Incident }
import ./journal { Activity, Event, Journal, total_for }
import ./plans
import ./reserves {
  Order, Reserve, is_held_at, never_ramps_too_fast, ramp_of, stays_held, within_until_held,
}
import ./units { Power, Ticks, megawatts, seconds }

// How long a plant takes to read an order back.
pub const readback_time = seconds(4)

// Other claims are written with it, so a slip here would otherwise change them unnoticed.
claim readback_time == seconds(4)

// Even a corrected readback fits in the start delay, so a plant's slip can't spoil a timely call.
claim every reserve: Reserve { 2 * readback_time < seconds(reserve.delay) }

// A call that's waiting to be confirmed. The plant reads back `amount` MW at `heard_at`. A
// call back is a repeat for a plant that already has an order, and keeps the time of the first
// call.
pub data Call {
  reserve: Reserve,
  called_at: Ticks,
  amount: Size,
  heard_at: Ticks,
  is_repeat: Bool = false,
}

pub type Stage = confirming_loss | line_free | on_line(Call) | declared | abandoned

pub type Action =
  | confirm_loss(Int)
  | call(Reserve)
  | confirm_readback
  | correct_readback
  | declare
  | abandon
  | pause
  | resume
  | ask_to_end

pub type Drill {
  pub readonly incident: Incident,
  // This is private, so that nothing can give it away before it happens.
  hidden_failure: Failure? = none,
  pub readonly now: Ticks = 0,
  pub readonly is_paused: Bool = false,
  // Whether it's the question about ending that has stopped the clock.
  is_asking: Bool = false,
  pub readonly stage: Stage = :confirming_loss,
  pub readonly orders: Map<Reserve, Order> = Map(),
  pub readonly journal: Journal = Journal(),
}
  claim @now >= 0
  claim if @is_asking { @is_paused }
  // The record accounts for every tick, and for nothing else.
  claim @journal.spans.sum(span => span.length) == @now
  claim every reserve, order in @orders { order.reserve == reserve }
  // A plant with an order is on the line again only to put a wrong amount right, though it may have
  // failed since.
  claim if @stage is :on_line(call) and @orders.get(call.reserve) is some(order) {
    order.without_failure().is_misheard()
      and call.is_repeat
      and call.called_at == order.called_at
      and order.confirmed_at + readback_time <= call.heard_at
  }
  claim if @stage is :confirming_loss { @orders.is_empty() }
  claim if @stage is :declared { covers(@orders, @incident, @now) }
  // No order was confirmed before its readback could have been heard.
  claim every _, order in @orders {
    0 <= order.called_at and order.called_at + readback_time <= order.confirmed_at <= @now
  }
  // Nor was one put right before a second readback, or if it was right already.
  claim every _, order in @orders {
    if order.put_right_at is some(at) {
      order.amount != order.reserve.limit and order.confirmed_at + readback_time <= at <= @now
    }
  }
  // A readback is never more than 4 seconds away. Only a first one can be wrong, and only if the
  // incident has that plant mishear.
  claim if @stage is :on_line(call) {
    0 <= call.called_at and call.called_at + readback_time <= call.heard_at <= @now + readback_time
  }
  claim if @stage is :on_line(call) {
    slip = if call.is_repeat { none } else { @incident.slips.get(call.reserve) }
    call.amount == (slip else call.reserve.limit)
  }
  // The journal has the loss as confirmed exactly when step 1 is over, and has no call before that.
  claim every amount: Int {
    if @journal.time_of(:loss_confirmed(amount)) is some(at) {
      amount == @incident.loss() and at <= @now and @stage is not :confirming_loss
    }
  }
  claim if @stage is :line_free | :on_line(_) {
    @journal.time_of(:loss_confirmed(@incident.loss())) is not none
  }
  claim every reserve: Reserve {
    if @journal.time_of(:called(reserve)) is some(called_at) {
      @journal.time_of(:loss_confirmed(@incident.loss())) is some(known_at)
        and known_at <= called_at
    }
  }
  // It has each call at the time that the order or the line has. Any other call in it was cut off
  // by the end of the drill.
  claim every reserve: Reserve {
    noted = @journal.time_of(:called(reserve))
    if @orders.get(reserve) is some(order) {
      noted == order.called_at
    } else if @stage is :on_line(call) and call.reserve == reserve {
      noted == call.called_at
    } else {
      noted is none or @stage is :declared | :abandoned
    }
  }
  // Its confirmations are the orders, so the record faults her for just the amounts that she got.
  claim every reserve: Reserve {
    every amount: Int {
      order = @orders.get(reserve)
      put_right_at = if amount == reserve.limit { order?.put_right_at } else { none }
      @journal.time_of(:confirmed(reserve, amount))
        == if order?.amount == amount { order?.confirmed_at } else { put_right_at }
    }
  }
  // It has the loss as covered from the first moment that the power was there.
  claim if @journal.time_of(:covered) is some(at) {
    0 < at <= @now and covers(@orders, @incident, at) and not covers(@orders, @incident, at - 1)
  } else {
    not covers(@orders, @incident, @now) or covers(@orders, @incident, 0)
  }
  // No plant fails but the one that was set to, and that has failed just if its moment has come.
  claim every reserve, order in @orders {
    order.stuck_amount == match @hidden_failure {
      some(failure) if failure.reserve == reserve and is_held_at(order, failure.amount, @now) =>
        failure.amount
      else => none
    }
  }
  // The journal has the failure from the first such moment, and has no other.
  claim every failure: Failure {
    order = @orders.get(failure.reserve)
    match @journal.time_of(:failed(failure)) {
      some(at) => order is some(it)
        and it.stuck_amount == failure.amount
        and at <= @now
        and is_held_at(it, failure.amount, at)
        and not is_held_at(it, failure.amount, at - 1)
      none => order?.stuck_amount != failure.amount
    }
  }

pub fn Drill.new(take incident: Incident, failure: Failure? = none) -> Drill {
  claim result.orders.is_empty()
  claim result.now == 0 and result.stage is :confirming_loss and not result.is_paused
  claim identical(result.incident, incident) and result.hidden_failure == failure

  Drill { incident, hidden_failure: failure }
}

// The failure, once it has happened.
pub fn Drill.failure(self) -> Failure? {
  claim every it: Failure {
    (result == it) == (@journal.time_of(:failed(it)) is not none)
  }

  failure = try @hidden_failure
  if @orders.get(failure.reserve)?.has_failed() == true { failure } else { none }
}

// The failure, even if it's still to come.
pub fn Drill.failure_to_save(self) -> Failure? { @hidden_failure }

pub fn Drill.is_closed(self) -> Bool {
  // Many claims let off a closed drill, so it mustn't close while she's still on a step.
  claim result == (@stage is not :confirming_loss | :line_free | :on_line(_))

  @stage is :declared | :abandoned
}

pub fn Drill.knows_loss(self) -> Bool {
  claim if not @is_closed() { result == (@stage is not :confirming_loss) }

  @journal.time_of(:loss_confirmed(@incident.loss())) is not none
}

pub fn Drill.is_running(self) -> Bool {
  claim result == (not @is_paused and @stage is :confirming_loss | :line_free | :on_line(_))

  not @is_paused and not @is_closed()
}

// What a reserve gives at a past or future moment, under the orders that are confirmed so far.
pub fn Drill.output(self, reserve: Reserve, at: Ticks) -> Power {
  claim if not @orders.has(reserve) { result == 0 }
  claim result == share_of(reserve, @orders, at)
  claim 0 <= result <= megawatts(reserve.limit)
  claim if @failure() is some(failure) and failure.reserve == reserve {
    result <= 10 * failure.amount
  }

  // It's never more than an amount that she had confirmed by then.
  claim if @orders.get(reserve) is some(order) and result > 0 {
    any amount in [order.amount, reserve.limit] {
      result <= 10 * amount
        and @journal.time_of(:confirmed(reserve, amount)) is some(time)
        and time < at
    }
  }

  @orders.get(reserve)?.output(at) else 0
}

pub fn Drill.delivered(self, at: Ticks) -> Power {
  claim result == supply_from(@orders, at)

  supply(@orders, at)
}

pub fn supply(orders: Map<Reserve, Order>, at: Ticks) -> Power {
  claim result == supply_from(orders, at)

  Reserve.all.sum(reserve => orders.get(reserve)?.output(at) else 0)
}

pub fn Drill.is_covered(self, at: Ticks) -> Bool {
  claim result == covers(@orders, @incident, at)

  @delivered(at) >= megawatts(@incident.loss())
}

// These three say the same for the claims, in numbers that can't overflow.
pub spec fn share_of(reserve: Reserve, orders: Map<Reserve, Order>, at: Ticks) -> Power {
  if orders.get(reserve) is some(order) { ramp_of(order, at) } else { 0 }
}

pub spec fn supply_from(orders: Map<Reserve, Order>, at: Ticks) -> Power {
  Reserve.all.sum(reserve => share_of(reserve, orders, at))
}

pub spec fn covers(orders: Map<Reserve, Order>, incident: Incident, at: Ticks) -> Bool {
  supply_from(orders, at) >= 10 * incident.meters.sum(meter => meter.before - meter.after)
}

// So a loss that's been covered stays covered.
pub proof fn supply_never_falls(orders: Map<Reserve, Order>, earlier: Ticks, later: Ticks) {
  require earlier <= later
  claim supply_from(orders, earlier) <= supply_from(orders, later)
}

// The MW at which the confirmed reserves will level off.
pub fn Drill.ordered(self) -> Int { @orders.values().sum(order => order.target()) }

// Whether too little is ordered, or it will come late while the deadline can still be met.
pub fn Drill.needs_calls(self) -> Bool {
  if @ordered() < @incident.loss() { return true }
  not @is_covered(@incident.deadline()) and plans.cheapest(self) is not none
}

pub fn Drill.misheard_orders(self) -> List<Order> {
  @orders.values().filter(order => order.is_misheard())
}

// Whether the plant is confirmed at its full amount or has failed, so that there's nothing left to
// call it for.
pub fn Drill.is_settled(self, reserve: Reserve) -> Bool {
  spec is_full = @journal.time_of(:confirmed(reserve, reserve.limit)) is not none
  claim result == (is_full or @failure()?.reserve == reserve)

  @orders.get(reserve) is some(order) and not order.is_misheard()
}

pub fn Drill.call_on_line(self) -> Call? {
  if @stage is :on_line(call) { call } else { none }
}

pub fn Drill.called_at(self, reserve: Reserve) -> Ticks? {
  spec is_on_line = @stage is :on_line(call) and call.reserve == reserve
  claim if not @is_closed() { (result is not none) == (@orders.has(reserve) or is_on_line) }
  claim if @orders.get(reserve) is some(order) { result == order.called_at }
  claim if is_on_line and @stage is :on_line(call) { result == call.called_at }

  @journal.time_of(:called(reserve))
}

pub fn Drill.uncalled(self) -> List<Reserve> {
  Reserve.all.filter(reserve => @called_at(reserve) is none)
}

// Whether a readback has been heard, and is waiting for an answer.
pub fn Drill.has_readback(self) -> Bool {
  claim result == if @stage is :on_line(call) { @now >= call.heard_at } else { false }

  @stage is :on_line(call) and call.heard_at <= @now
}

pub fn Drill.allows(self, action: Action) -> Bool {
  claim if action is :declare and not @is_closed() {
    result == (@delivered(@now) >= megawatts(@incident.loss()))
  }

  if @is_closed() { return false }

  match action {
    :confirm_loss(_) => not @is_paused and @stage is :confirming_loss
    :call(reserve) => not @is_paused and @stage is :line_free and not @is_settled(reserve)
    :confirm_readback | :correct_readback => not @is_paused and @has_readback()
    :declare => @is_covered(@now)
    :abandon => true
    :pause | :ask_to_end => not @is_paused
    :resume => @is_paused
  }
}

// Moves the clock on by a tenth of a second.
pub fn Drill.tick(edit self) {
  claim if old @is_paused or old @is_closed() {
    identical(self, old self)
  } else {
    @now == old @now + 1
  }

  // The loss and the deadline are the incident's, so time changes neither.
  claim identical(@incident, old @incident) and @is_paused == old @is_paused
  claim @hidden_failure == old @hidden_failure
  claim has_same_calls(@orders, old @orders) and @stage == old @stage
  claim if @failure() == old @failure() { identical(@orders, old @orders) }
  claim every amount: Int {
    @journal.time_of(:loss_confirmed(amount)) == (old @journal).time_of(:loss_confirmed(amount))
  }

  claim every reserve: Reserve { @called_at(reserve) == (old self).called_at(reserve) }
  claim every reserve: Reserve {
    rise = share_of(reserve, @orders, @now) - share_of(reserve, old @orders, old @now)
    0 <= rise <= reserve.ramp
  }

  // A failure is for good, and changes nothing that was given earlier.
  claim if old @failure() is not none { @failure() == old @failure() }
  claim if @failure() is some(failure) and old @failure() is none {
    @journal.time_of(:failed(failure)) == @now
  }

  claim every reserve: Reserve {
    every at in 0..=old @now {
      share_of(reserve, @orders, at) == share_of(reserve, old @orders, at)
    }
  }

  // The tick goes to what she was doing as it began.
  claim every other: Activity {
    charge = if old @is_running() and other == old @activity() { 1 } else { 0 }
    total_for(@journal.spans, other) == total_for(old @journal.spans, other) + charge
  }

  // Without a failure, the journal gets nothing but what the tick brings about.
  claim if old @is_running() and @failure() is none {
    arrived = arrivals(@stage, old @orders, @incident, @now)
    identical(
      @journal,
      ticked(old @journal, old @now, old @missed_moments(), old @activity(), arrived),
    )
  }

  if not @is_running() { return }
  activity = @activity()
  missed = @missed_moments()
  @journal.note_all(@now, missed)
  @journal.spend_tick(activity)
  proof if @hidden_failure is some(failure) and @orders.get(failure.reserve) is some(order) {
    stays_held(order, failure.amount, @now)
  }

  @now += 1

  // This comes first, since the last step of a plant's ramp may stop short.
  fail_if_due(edit @orders, edit @journal, @hidden_failure, @now)
  @journal.note_all(@now, arrivals(@stage, @orders, @incident, @now))
}

// The journal after a tick in which no plant fails. `prove_ticks_hide_failure` needs it spelled
// out, to show that a failure that's still to come leaves no trace there.
spec fn ticked(
  journal: Journal,
  from: Ticks,
  missed: [Event],
  activity: Activity,
  arrived: [Event],
) -> Journal {
  var next = journal
  next.note_all(from, missed)
  next.spend_tick(activity)
  next.note_all(from + 1, arrived)
  next
}

// Whether the orders differ by a failure at most.
pub spec fn has_same_calls(orders: Map<Reserve, Order>, others: Map<Reserve, Order>) -> Bool {
  every it: Reserve {
    orders.get(it)?.without_failure() == others.get(it)?.without_failure()
  }
}

// Has the plant fail, if this is its moment. It takes fields, since the drill is in mid-change.
fn fail_if_due(
  edit orders: Map<Reserve, Order>,
  edit journal: Journal,
  hidden_failure: Failure?,
  now: Ticks,
) {
  proved require every reserve, order in orders { order.reserve == reserve }
  proved require now > 0
  claim has_same_calls(orders, old orders)
  claim journal.spans == (old journal).spans and journal.pauses() == (old journal).pauses()
  claim every event: Event {
    event is :failed(_) or journal.time_of(event) == (old journal).time_of(event)
  }

  // It fails at the first moment that it's held at its amount, and at any other nothing changes.
  claim if hidden_failure is some(failure)
      and (old orders).get(failure.reserve) is some(order)
      and not order.has_failed()
      and is_held_at(order, failure.amount, now)
      and not is_held_at(order, failure.amount, now - 1) {
    orders.get(failure.reserve) == Order { ..order, stuck_amount: failure.amount }
      and every it: Reserve {
        it == failure.reserve or orders.get(it) == (old orders).get(it)
      }
      and every it: Failure {
        earlier = (old journal).time_of(:failed(it))
        journal.time_of(:failed(it))
          == if it == failure and earlier is none { now } else { earlier }
      }
  } else {
    identical(orders, old orders) and identical(journal, old journal)
  }

  // What was given earlier stays, and the plant's power doesn't drop.
  claim every reserve: Reserve {
    every at in 0..now {
      share_of(reserve, orders, at) == share_of(reserve, old orders, at)
    }
  }

  claim every at in 0..now { supply_from(orders, at) == supply_from(old orders, at) }
  claim every it: Reserve {
    0 <= share_of(it, orders, now) - share_of(it, old orders, now - 1) <= it.ramp
  }

  failure = hidden_failure else return
  order = orders.get(failure.reserve) else return
  if order.fails_at(failure.amount) != now { return }

  proof within_until_held(order, failure.amount, now - 1)
  stuck = Order { ..order, stuck_amount: failure.amount }
  prove every at in 0..now { ramp_of(stuck, at) == ramp_of(order, at) }
  proof never_ramps_too_fast(stuck, now - 1, now)
  orders[failure.reserve] = stuck
  journal.note(now, :failed(failure))

  prove every at in 0..now { supply_from(orders, at) == supply_from(old orders, at) } by {
    sum_same(Reserve.all, it => share_of(it, orders, at), it => share_of(it, old orders, at))
  }
}

pub fn Drill.activity(self) -> Activity {
  // Waiting can be fast-forwarded, so it mustn't hide a readback or a chance to declare.
  claim if result is :waiting and @is_running() {
    @stage is :line_free and not covers(@orders, @incident, @now)
  }

  // She's never charged for a plant's time on the line, or let off her own.
  spec is_short = not covers(@orders, @incident, @now)
  claim (result is :declaring) == not is_short
  claim (result is :confirming) == (is_short and @stage is :confirming_loss)
  claim if is_short and @stage is :on_line(call) {
    (result is :checking) == (call.heard_at <= @now) and result.is_own == (result is :checking)
  }

  // On a free line she's choosing just if too little is confirmed, or the power will be late and
  // the board still shows a way to meet the deadline.
  claim if is_short and @stage is :line_free {
    can_mend =
      not covers(@orders, @incident, @incident.deadline()) and plans.cheapest(self) is not none
    result == if @ordered() < @incident.loss() or can_mend { :choosing } else { :waiting }
  }

  if @is_covered(@now) { return :declaring }

  match @stage {
    :confirming_loss => :confirming
    :on_line(_) if @has_readback() => :checking
    :on_line(call) => if call.is_repeat { :repeating } else { :listening }
    else => if @needs_calls() { :choosing } else { :waiting }
  }
}

// The chances that are lost by letting this moment pass.
fn Drill.missed_moments(self) -> List<Event> {
  claim every event in result { event is :expired(_) | :deadline_missed }

  deadline = @incident.deadline()
  var events = @uncalled()
    .filter(reserve => reserve.last_call(deadline) == @now)
    .map(reserve => Event.expired(reserve))
  if @now == deadline and not @is_covered(@now) { events.push(:deadline_missed) }
  events
}

// What comes about at this very moment.
fn arrivals(
  stage: Stage,
  orders: Map<Reserve, Order>,
  incident: Incident,
  at: Ticks,
) -> List<Event> {
  claim every event in result { event is :read_back(_, _) | :covered }
  claim result.has(:covered)
    == (covers(orders, incident, at) and not covers(orders, incident, at - 1))

  var events = List<Event>()
  if stage is :on_line(call) and call.heard_at == at {
    events.push(:read_back(call.reserve, call.amount))
  }

  if supply(orders, at - 1) < megawatts(incident.loss()) <= supply(orders, at) {
    events.push(:covered)
  }

  events
}

// Does nothing if the action isn't allowed now. The rules that its claims name are just below it.
pub fn Drill.act(edit self, action: Action) {
  spec before = old self

  // The buttons and keys go by `allows`, so they offer just the actions that do something.
  claim before.allows(action) != identical(self, before)
  claim if before.is_closed() { identical(self, before) }

  // No action moves the clock, or changes the incident or its failure.
  claim @now == before.now and identical(@incident, before.incident)
  claim @hidden_failure == before.hidden_failure

  // The stages.
  claim ends_just_as_asked(before, action, self)
  claim leaves_step_1_by_the_right_loss(before, action, self)
  claim logs_the_loss_once(before, self)
  claim @knows_loss() == (before.knows_loss() or @stage is :line_free)

  // The calls.
  claim takes_the_line_by_a_call(before, action, self)
  claim holds_the_line_until_answered(before, action, self)
  claim logs_each_first_call(before, action, self)

  // The orders, and their power.
  claim orders_only_by_confirming(before, action, self)
  claim confirms_once_heard(before, action, self)
  claim keeps_the_power_so_far(before, self)
  claim if before.failure() is not none { @failure() == before.failure() }

  // The pauses.
  claim pauses_just_as_asked(before, action, self)
  claim counts_each_pause_once(before, action, self)

  if not @allows(action) { return }
  match action {
    :confirm_loss(amount) => @confirm_loss(amount)
    :call(reserve) => if @orders.has(reserve) { @call_back(reserve) } else { @call(reserve) }
    :confirm_readback => @confirm_readback()
    :correct_readback => @correct_readback()
    :declare => @declare()
    :abandon => @abandon()
    :pause => @pause()
    :resume => @resume()
    :ask_to_end => @ask_to_end()
  }
}

// The drill is ended early exactly when she asks. Recovery is declared only when she asks, and then
// exactly if the power covers the loss.
spec fn ends_just_as_asked(before: Drill, action: Action, after: Drill) -> Bool {
  if before.is_closed() { return true }
  delivered = Reserve.all.sum(reserve => before.output(reserve, before.now))
  is_covered = delivered >= megawatts(before.incident.loss())
  (after.stage is :abandoned) == (action is :abandon)
    and (after.stage is :declared) == (action is :declare and is_covered)
}

// The right loss frees the line, and a wrong one doesn't.
spec fn leaves_step_1_by_the_right_loss(before: Drill, action: Action, after: Drill) -> Bool {
  if before.stage is not :confirming_loss or after.is_closed() { return true }
  is_right = action == :confirm_loss(before.incident.loss()) and not before.is_paused
  after.stage == if is_right { :line_free } else { :confirming_loss }
}

// Only leaving step 1 changes what the journal says of the loss.
spec fn logs_the_loss_once(before: Drill, after: Drill) -> Bool {
  is_confirmed = before.stage is :confirming_loss and after.stage is :line_free
  every amount: Int {
    is_new = is_confirmed and amount == after.incident.loss()
    after.journal.time_of(:loss_confirmed(amount))
      == if is_new { after.now } else { before.journal.time_of(:loss_confirmed(amount)) }
  }
}

// A plant comes on a free line just when she calls it, and reads back 4 seconds later. A call back
// is a repeat, and keeps the time of the first call.
spec fn takes_the_line_by_a_call(before: Drill, action: Action, after: Drill) -> Bool {
  if before.stage is not :line_free { return true }
  if action is :call(reserve) and not before.is_paused and not before.is_settled(reserve) {
    after.stage is :on_line(call)
      and call.reserve == reserve
      and call.called_at == (before.called_at(reserve) else after.now)
      and call.is_repeat == before.orders.has(reserve)
      and call.heard_at == after.now + readback_time
  } else {
    after.stage is :line_free or after.is_closed()
  }
}

// It stays there until she answers a readback that she's heard. A correction gets her the right
// amount 4 seconds later, and keeps the time of the call.
spec fn holds_the_line_until_answered(before: Drill, action: Action, after: Drill) -> Bool {
  :on_line(call) = before.stage else return true
  can_answer = call.heard_at <= after.now and not before.is_paused
  match action {
    :confirm_readback if can_answer => after.stage is :line_free
    :correct_readback if can_answer => after.stage is :on_line(again)
      and again.is_repeat
      and again.reserve == call.reserve
      and again.called_at == call.called_at
      and again.amount == call.reserve.limit
      and again.heard_at == after.now + readback_time
    else => after.stage == before.stage or after.is_closed()
  }
}

// Only a first call changes when the journal has a plant as called. Ending the drill doesn't.
spec fn logs_each_first_call(before: Drill, action: Action, after: Drill) -> Bool {
  every reserve: Reserve {
    is_new = action == :call(reserve) and before.allows(action) and not before.orders.has(reserve)
    after.called_at(reserve) == if is_new { after.now } else { before.called_at(reserve) }
  }
}

// An order comes only from confirming a readback that has been heard, and so does its one change.
spec fn orders_only_by_confirming(before: Drill, action: Action, after: Drill) -> Bool {
  every reserve: Reserve {
    after.orders.get(reserve) == before.orders.get(reserve)
      or (action is :confirm_readback
        and is_confirmed_now(before, reserve, after.orders.get(reserve)))
  }
}

// Confirming a readback takes effect at once, just if it has been heard.
spec fn confirms_once_heard(before: Drill, action: Action, after: Drill) -> Bool {
  if action is not :confirm_readback or not before.is_running() { return true }
  :on_line(call) = before.stage else return true
  is_confirmed_now(before, call.reserve, after.orders.get(call.reserve))
    == (call.heard_at <= after.now)
}

// Whether this is the order that confirming the readback on the line gives the plant.
spec fn is_confirmed_now(drill: Drill, reserve: Reserve, order: Order?) -> Bool {
  :on_line(call) = drill.stage else return false
  if call.reserve != reserve or call.heard_at > drill.now { return false }
  if drill.orders.get(reserve)?.without_failure() is some(first) {
    first.is_misheard() and order?.without_failure() == Order { ..first, put_right_at: drill.now }
  } else {
    order?.without_failure()
      == Order { reserve, called_at: call.called_at, confirmed_at: drill.now, amount: call.amount }
  }
}

// No reserve's output jumps, and what it gave earlier stays, so a late call can't make up for a
// missed deadline.
spec fn keeps_the_power_so_far(before: Drill, after: Drill) -> Bool {
  every reserve: Reserve {
    every at in 0..=after.now {
      share_of(reserve, after.orders, at) == share_of(reserve, before.orders, at)
    }
  }
}

// She can always pause and resume, but can't work on steps 1 to 3 during a pause.
spec fn pauses_just_as_asked(before: Drill, action: Action, after: Drill) -> Bool {
  if before.is_closed() { return true }
  if before.is_paused and action is not :resume | :declare | :abandon {
    return identical(after, before)
  }

  after.is_paused
    == (action is :pause | :ask_to_end or (before.is_paused and action is not :resume))
}

// A pause of hers counts once. So does the question about ending, unless she ends the drill.
spec fn counts_each_pause_once(before: Drill, action: Action, after: Drill) -> Bool {
  is_pause = action is :pause or (before.is_asking and action is not :abandon)
  added = if is_pause and before.allows(action) { 1 } else { 0 }
  is_asking = if before.is_paused {
    before.is_asking and after.is_paused
  } else {
    action is :ask_to_end
  }

  after.journal.pauses() == before.journal.pauses() + added
    and (after.is_closed() or after.is_asking == is_asking)
}

fn Drill.confirm_loss(edit self, amount: Int) {
  proved require @stage is :confirming_loss

  if amount == @incident.loss() {
    @stage = :line_free
    @journal.note(@now, :loss_confirmed(amount))
  } else {
    @journal.note(@now, :wrong_loss(amount))
  }
}

fn Drill.call(edit self, reserve: Reserve) {
  proved require @stage is :line_free and not @orders.has(reserve)

  amount = @incident.first_readback(reserve)
  @stage = :on_line(Call { reserve, called_at: @now, amount, heard_at: @now + readback_time })
  @journal.note(@now, :called(reserve))
}

fn Drill.call_back(edit self, reserve: Reserve) {
  proved require @stage is :line_free
    and @orders.get(reserve) is some(order)
    and order.is_misheard()

  (called_at, heard_at) = (@orders[reserve].called_at, @now + readback_time)
  @stage = :on_line(Call { reserve, called_at, amount: reserve.limit, heard_at, is_repeat: true })
  @journal.note(@now, :called_back(reserve))
}

fn Drill.confirm_readback(edit self) {
  proved require @has_readback()

  :on_line(Call { reserve, called_at, amount, .. }) = @stage else panic("no plant is on the line")
  @stage = :line_free
  @orders[reserve] = match @orders.get(reserve) {
    some(first) => Order { ..first, put_right_at: @now }
    none => Order { reserve, called_at, confirmed_at: @now, amount }
  }

  @journal.note(@now, :confirmed(reserve, amount))
  prove every at in 0..=@now {
    share_of(reserve, @orders, at) == share_of(reserve, old @orders, at)
  }

  proof if @hidden_failure is some(failure)
      and failure.reserve == reserve
      and (old @orders).get(reserve) is some(first)
      and not first.has_failed() {
    within_until_held(first, failure.amount, @now)
  }

  fail_if_due(edit @orders, edit @journal, @hidden_failure, @now)

  prove every it: Reserve {
    every at in 0..=@now { share_of(it, @orders, at) == share_of(it, old @orders, at) }
  }

  prove every at in 0..=@now { supply_from(@orders, at) == supply_from(old @orders, at) } by {
    sum_same(Reserve.all, it => share_of(it, @orders, at), it => share_of(it, old @orders, at))
  }
}

// The plant goes on starting up meanwhile, and gets it right the second time.
fn Drill.correct_readback(edit self) {
  proved require @has_readback()

  :on_line(call) = @stage else panic("no plant is on the line")
  heard_at = @now + readback_time
  @stage = :on_line(Call { ..call, amount: call.reserve.limit, heard_at, is_repeat: true })
  @journal.note(@now, :corrected(call.reserve, call.amount))
}

fn Drill.declare(edit self) {
  proved require @is_covered(@now)

  @carry_on()
  @stage = :declared
  @journal.note(@now, :declared)
}

fn Drill.abandon(edit self) {
  @stage = :abandoned
  @journal.note(@now, :abandoned)
}

fn Drill.pause(edit self) {
  @is_paused = true
  @journal.note(@now, :paused)
}

fn Drill.resume(edit self) {
  @carry_on()
  @is_paused = false
}

fn Drill.ask_to_end(edit self) {
  @is_paused = true
  @is_asking = true
}

// The question goes down as a pause only once she's chosen not to end the drill.
fn Drill.carry_on(edit self) {
  if @is_asking { @journal.note(@now, :paused) }
  @is_asking = false
}

// These two are proofs, which nothing calls. They show that until the failure happens, a drill is
// in every other way the same drill without one. A lemma can't rely on a call that edits a drill,
// so each is a function that makes the calls on copies, and claims that it always returns true.
pub fn prove_ticks_hide_failure(drill: Drill) -> Bool {
  claim result

  if drill.failure() is not none { return true }
  var next = copy drill, sound = Drill { ..drill, hidden_failure: none }
  prove plans.cheapest(sound) == plans.cheapest(next)
  next.tick()
  sound.tick()
  if next.failure() is not none { return true }
  prove identical(sound.orders, next.orders)
  sound == Drill { ..next, hidden_failure: none }
}

pub fn prove_actions_hide_failure(drill: Drill, action: Action) -> Bool {
  claim result

  if drill.failure() is not none { return true }
  var next = copy drill, sound = Drill { ..drill, hidden_failure: none }
  prove sound.allows(action) == next.allows(action)
  next.act(action)
  sound.act(action)
  if next.failure() is not none { return true }
  prove sound.stage == next.stage
  prove sound.orders == next.orders
  prove sound.journal == next.journal
  sound == Drill { ..next, hidden_failure: none }
}
