// What happened in a drill, and what each of its ticks was spent on.
import ./failures { Failure }
import ./reserves { Reserve }
import ./units { Ticks }

// `is_own` marks the time in which the procedure was waiting for the trainee.
pub table Activity | title: Str               | is_own: Bool {
  confirming       | "Confirming the loss"    | true
  choosing         | "Choosing reserves"      | true
  listening        | "Waiting for readbacks"  | false
  checking         | "Checking readbacks"     | true
  repeating        | "Repeating orders"       | false
  waiting          | "Waiting for the plants" | false
  declaring        | "Covered but undeclared" | true
}

// The amounts are in MW.
pub type Event =
  | wrong_loss(amount: Int)
  | loss_confirmed(amount: Int)
  | called(reserve: Reserve)
  | called_back(reserve: Reserve)
  | read_back(reserve: Reserve, amount: Int)
  | confirmed(reserve: Reserve, amount: Int)
  | corrected(reserve: Reserve, amount: Int)
  | failed(Failure)
  | expired(reserve: Reserve)
  | deadline_missed
  | covered
  | paused
  | declared
  | abandoned

pub data Entry { at: Ticks, event: Event }

// An unbroken stretch of one activity.
pub data Span { activity: Activity, length: Ticks }

pub type Journal { pub readonly entries: List<Entry> = [], pub readonly spans: List<Span> = [] }

pub fn Journal.new() -> Journal { Journal {} }

pub fn Journal.note(edit self, at: Ticks, event: Event) {
  claim @entries == old @entries + [Entry { at, event }] and @spans == old @spans
  claim every other: Event {
    earlier = (old self).time_of(other)
    @time_of(other) == if other == event and earlier is none { at } else { earlier }
  }

  @entries.push(Entry { at, event })
}

pub fn Journal.note_all(edit self, at: Ticks, events: [Event]) {
  claim @spans == old @spans
  claim every other: Event {
    earlier = (old self).time_of(other)
    @time_of(other) == if events.has(other) and earlier is none { at } else { earlier }
  }

  for event in events { @note(at, event) }
}

pub fn Journal.spend_tick(edit self, activity: Activity) {
  claim @spans.sum(span => span.length) == (old @spans).sum(span => span.length) + 1
  claim every other: Activity {
    total_for(@spans, other) == total_for(old @spans, other) + if other == activity { 1 } else { 0 }
  }

  if @spans.last()?.activity == activity {
    @spans[@spans.size - 1].length += 1
  } else {
    @spans.push(Span { activity, length: 1 })
  }
}

pub spec fn total_for(spans: [Span], activity: Activity) -> Ticks {
  spans.sum(span => if span.activity == activity { span.length } else { 0 })
}

// Each stretch is in just one activity's total.
pub proof fn totals_add_up(spans: [Span]) {
  claim Activity.all.sum(activity => total_for(spans, activity)) == spans.sum(span => span.length)

  if spans.size > 0 { totals_add_up(spans[..spans.size - 1]) }
}

pub fn Journal.spent_on(self, activity: Activity) -> Ticks {
  claim result == total_for(@spans, activity)

  @spans.sum(span => if span.activity == activity { span.length } else { 0 })
}

pub fn Journal.pauses(self) -> Int { @entries.count(entry => entry.event is :paused) }

// What followed the failure, even within its tenth of a second. It's empty if nothing has failed.
pub fn Journal.after_failure(self) -> List<Entry> {
  index = @entries.find_where(entry => entry.event is :failed(_)) else return []
  @entries[index + 1..]
}

// When this first happened, if it has.
pub fn Journal.time_of(self, event: Event) -> Ticks? {
  claim (result is none) == every entry in @entries { entry.event != event }

  @entries.first_where(entry => entry.event == event)?.at
}
