// The record's table of what became of each reserve.
import fields
import extra/data_table { column }
import ./debrief
import ./drill { Drill }
import ./reserves { Reserve }
import ./units { Ticks, clock, dollars, exact_clock, whole_megawatts }

data Row {
  reserve: Reserve,
  last_call: Ticks,
  called: Ticks?,
  margin: Ticks?,
  power: Int,
  cost: Int,
}

Row is fields.Fields

fn row_for(drill: Drill, reserve: Reserve) -> Row {
  deadline = drill.incident.deadline()
  (last_call, called) = (reserve.last_call(deadline), drill.called_at(reserve))
  Row {
    reserve,
    last_call,
    called,
    margin: if last_call < 0 { none } else { called.map(time => last_call - time) },
    power: whole_megawatts(drill.output(reserve, deadline)),
    cost: if called is none { 0 } else { reserve.cost },
  }
}

pub view CallTable(drill: Drill) {
  live columns = [
    column("reserve", "Reserve"),
    column("last_call", "Last call"),
    column("called", "Called at"),
    column("margin", "Margin"),
    column("power", "Due by deadline"),
    column("cost", "Cost"),
  ]
  live rows = Reserve.all.map(reserve => row_for(drill, reserve))
  live table = data_table.table(@rows, row => row.reserve.name, @columns)

  <data_table.Table table={@table} label="Your calls" class="calls">
    view cell(row, field) {
      match field {
        "reserve" => <ReserveName reserve={row.reserve}/>
        "last_call" => "{last_call_text(row.last_call)}"
        "called" => if row.called is some(time) { "{exact_clock(time)}" } else { "Not called" }
        "margin" => if row.margin is some(time) { "{debrief.margin(time)}" } else { "–" }
        "power" => "{row.power} of {row.reserve.limit} MW"
        else => "{dollars(row.cost)}"
      }
    }
  </data_table.Table>
}

pub view ReserveName(reserve: Reserve) {
  <span class="reserve-name {reserve.name}">
    <span class="letter" aria-hidden="true">{reserve.letter()}</span>
    <b>{reserve.title}</b>
  </span>
}

pub fn last_call_text(time: Ticks) -> Text {
  if time < 0 { "Too slow" } else { clock(time) }
}
