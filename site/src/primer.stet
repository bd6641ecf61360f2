// A few lanes with a slider for a clock, on which to learn the board before it matters.
import ./plots { Lane }
import ./reserves { Reserve }
import ./shapes { Axis }
import ./units { Ticks, clock, dollars, seconds }

pub view Primer(deadline: Ticks) {
  var hesitation = 10
  live axis = Axis { now: seconds(@hesitation), deadline }

  <figure class="primer panel">
    <label>
      <span>"Try hesitating for " <b class="figure">{clock(@axis.now)}</b></span>
      <input
        type="range"
        aria-label="Seconds of hesitation"
        min="0"
        max="140"
        value={edit @hesitation}
      />
    </label>
    <div>
      for reserve in [Reserve.aldermoor, :corran, :eastgate] {
        <Sample reserve={reserve} axis={@axis}/>
      }
    </div>
    <figcaption>
      "A reserve waits out its start delay (dotted), then ramps up. "
      "Call it by its ◆, or it won't reach full power by the red deadline."
    </figcaption>
  </figure>
}

view Sample(reserve: Reserve, axis: Axis) {
  time_left = reserve.last_call(axis.deadline) - axis.now

  <div class="sample {reserve.name}" class.expired={time_left < 0}>
    <p><b>{reserve.title}</b><span class="muted">{dollars(reserve.cost)}</span></p>
    <Lane reserve={reserve} axis={axis}/>
    <strong class="figure">
      if time_left < 0 { "Expired" } else { "{clock(time_left)}" }
    </strong>
  </div>
}
