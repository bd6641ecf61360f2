// The drawings that share the board's time axis.
import ./drill { Drill }
import ./reserves { Order, Reserve }
import ./shapes { Axis, area }
import ./units { Power, Ticks, clock, megawatts }

// Every lane has the same scale, so that their slopes and heights can be compared.
const lane_top = megawatts(220)

// One reserve's start delay and ramp. Until it's called, the clock pushes both toward the deadline.
pub view Lane(
  reserve: Reserve,
  axis: Axis,
  called_at: Ticks? = none,
  order: Order? = none,
  if_called_back: Order? = none,
) {
  shown = order else reserve.full_order(called_at else axis.now, axis.now)
  last_call = reserve.last_call(axis.deadline)

  <div class="plot lane">
    <Drawing axis={axis} top={lane_top}>
      if if_called_back is some(put_right) {
        <polygon class="possible" points={area([put_right], axis.end())}/>
      }
      <polygon
        class={if order is none { "possible" } else { "due" }}
        points={area([shown], axis.end())}
      />
      if order is not none {
        <polygon class="delivered" points={area([shown], axis.now)}/>
      }
      <line class="delay" x1={shown.called_at} x2={shown.ramps_from()}/>
    </Drawing>
    if called_at is none and axis.now < last_call {
      <span
        class="window"
        style.left="{axis.percent(axis.now)}%"
        style.width="{axis.percent(last_call - axis.now)}%"
      ></span>
    }
    if last_call >= 0 {
      <span class="last-call" style.left="{axis.percent(last_call)}%"></span>
    }
  </div>
}

// The confirmed reserves, stacked against the loss.
pub view PowerChart(drill: Drill) {
  axis = Axis(drill)
  loss = megawatts(drill.incident.loss())
  top = max(loss, megawatts(drill.ordered())) * 5 / 4
  orders = drill.orders.values()

  <div class="chart" role="img" aria-label="Delivered and expected power, against the loss">
    <div class="plot">
      <Drawing axis={axis} top={top}>
        // Each layer is a running total, and the smaller totals are painted over it.
        for i, order in reverse orders key order.reserve {
          <g class="layer {order.reserve.name}">
            <polygon class="due" points={area(orders[..i + 1], axis.end())}/>
            <polygon class="delivered" points={area(orders[..i + 1], axis.now)}/>
          </g>
        }
        if drill.knows_loss() {
          <line class="loss" x2={axis.end()} y1={loss} y2={loss}/>
        }
      </Drawing>
      <span class="tag deadline-tag" style.left="{axis.percent(axis.deadline)}%">
        "Deadline {clock(axis.deadline)}"
      </span>
      if drill.knows_loss() {
        <span class="tag loss-tag" style.bottom="{100.0 * F64(loss) / F64(top)}%">
          "Loss {drill.incident.loss()} MW"
        </span>
      }
      if orders.is_empty() { <span class="tag nothing">"No reserve is confirmed."</span> }
    </div>
    <div class="marks figure">
      for time in axis.marks() {
        <span style.left="{axis.percent(time)}%">{clock(time)}</span>
      }
    </div>
  </div>
}

view Drawing(axis: Axis, top: Power, children: view()) {
  <svg viewBox="0 {-top} {axis.end()} {top}" preserveAspectRatio="none" aria-hidden="true">
    <g transform="scale(1 -1)">
      for time in axis.marks() { <line class="rule" x1={time} x2={time} y2={top}/> }
      children()
      <rect class="too-late" x={axis.deadline} width={axis.end() - axis.deadline} height={top}/>
      <line class="deadline" x1={axis.deadline} x2={axis.deadline} y2={top}/>
      <line class="now" x1={axis.now} x2={axis.now} y2={top}/>
    </g>
  </svg>
}
