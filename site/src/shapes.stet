// The geometry of the plots. They're drawn in the drill's own units, with time across and power up.
import ./drill { Drill }
import ./reserves { Order }
import ./units { Ticks, seconds }

// A time axis, which starts at the trip.
pub data Axis { now: Ticks, deadline: Ticks }

pub fn Axis.new(drill: Drill) -> Axis {
  Axis { now: drill.now, deadline: drill.incident.deadline() }
}

const mark_gap = seconds(30)
const margin = seconds(20)

// The axis runs a little past the deadline, and grows in steps if the drill outlasts that.
pub fn Axis.end(self) -> Ticks {
  usual = @deadline + margin
  if @now < usual { usual } else { (@now / mark_gap + 1) * mark_gap }
}

pub fn Axis.percent(self, time: Ticks) -> F64 { 100.0 * F64(time) / F64(@end()) }

// The times to label, of which there are never more than seven.
pub fn Axis.marks(self) -> List<Ticks> {
  gap = mark_gap * @end().ceil_div(7 * mark_gap)
  List.filled_by(@end().ceil_div(gap), i => i * gap)
}

// The points of a polygon whose top edge is these orders' total output, from the trip to `until`.
pub fn area(orders: [Order], until: Ticks) -> Text {
  bends = orders.flat_map(order => order.bends())
  times = bends.filter(time => time < until).sorted() + [until]
  edge = times.map(time => "{time},{orders.sum(order => order.output(time))}")
  "{edge.join(" ")} {until},0"
}

expect Axis { now: 0, deadline: 1300 }.marks() == [0, 300, 600, 900, 1200]
expect Axis { now: 2400, deadline: 1800 }.marks() == [0, 600, 1200, 1800, 2400]
