// The part of the briefing that sets out the drill's own rules and reserves.
import fields
import extra/data_table { column }
import ./call_table { ReserveName, last_call_text }
import ./drill { readback_time }
import ./incidents { slip_odds }
import ./reserves { Reserve }
import ./units { Ticks, clock, dollars, seconds }

pub view RuleSheet(deadline: Ticks) {
  <section>
    <h2>"The drill's own rules"</h2>
    <p class="muted">
      "The plants, prices and deadlines are invented for this drill. They aren't any real grid's."
    </p>
    <ol class="rules">
      <li>
        <h3>"Confirm the loss"</h3>
        <p>
          "Read the meters and enter the MW that was lost. No plant can be called until you have it right."
        </p>
      </li>
      <li>
        <h3>"Call reserves"</h3>
        <p>
          "You have one line, so call one plant at a time, for its full amount. "
          "The call is paid for at once, and begins the plant's start delay. "
          "An expired plant can still be called, but gives less by the deadline."
        </p>
      </li>
      <li>
        <h3>"Check each readback"</h3>
        <p>
          "It takes {readback_time / seconds(1)} seconds, and about one in {slip_odds} is wrong. "
          "You get only what you confirm. Confirm within the start delay, or the ramp waits for you. "
          "If you confirm a wrong amount, you can call the plant back at no cost."
        </p>
      </li>
      <li>
        <h3>"Declare recovery"</h3>
        <p>
          "You can declare once delivered power covers the loss. "
          "It's in time if the power got there by " <b>{clock(deadline)}</b> ". "
          "A pause freezes everything, and no calls can be made during it."
        </p>
      </li>
    </ol>
    <p class="failures">
      <strong>"With “A plant may fail” on,"</strong>
      " about three drills in four have a plant that fails to start, or sticks partway. "
      "There's no warning until an alert in step 2. "
      "The plant holds that power for good, isn't refunded and can't be called back, "
      "so make up any shortfall from the others."
    </p>
    <ReserveTable deadline={deadline}/>
  </section>
}

data Row {
  reserve: Reserve,
  kind: Text,
  limit: Int,
  delay: Int,
  ramp: Int,
  cost: Int,
  last_call: Ticks,
}

Row is fields.Fields

fn row_for(reserve: Reserve, deadline: Ticks) -> Row {
  Row {
    reserve,
    kind: reserve.kind,
    limit: reserve.limit,
    delay: reserve.delay,
    ramp: reserve.ramp,
    cost: reserve.cost,
    last_call: reserve.last_call(deadline),
  }
}

view ReserveTable(deadline: Ticks) {
  live columns = [
    column("reserve", "Reserve"),
    column("kind", "Type"),
    column("limit", "Full amount"),
    column("delay", "Start delay"),
    column("ramp", "Ramp rate"),
    column("cost", "Cost"),
    column("last_call", "Last call"),
  ]
  live rows = Reserve.all.map(reserve => row_for(reserve, deadline))
  live table = data_table.table(@rows, row => row.reserve.name, @columns)

  <data_table.Table table={@table} label="The reserves" class="reserves">
    view cell(row, field) {
      match field {
        "reserve" => <ReserveName reserve={row.reserve}/>
        "kind" => "{row.kind}"
        "limit" => "{row.limit} MW"
        "delay" => "{row.delay} s"
        "ramp" => "{row.ramp} MW/s"
        "cost" => "{dollars(row.cost)}"
        else => "{last_call_text(row.last_call)}"
      }
    }
  </data_table.Table>
}
