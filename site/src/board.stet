// The reserves, each with its countdown and the button that calls it.
import ./drill { Drill }
import ./keyboard { KeyHint }
import ./plots { Lane, PowerChart }
import ./readouts { CostReadout, PowerReadout }
import ./reserves { Reserve }
import ./session
import ./shapes { Axis }
import ./standing { Standing }
import ./units { countdown, dollars, seconds, whole_megawatts }

const urgent_time = seconds(10)

pub view Board(drill: Drill) {
  <section class="board panel" aria-label="Reserves">
    <div class="overview">
      <PowerReadout drill={drill}/>
      <PowerChart drill={drill}/>
      <CostReadout drill={drill}/>
    </div>
    for reserve in Reserve.all { <Row reserve={reserve} drill={drill}/> }
  </section>
}

view Row(reserve: Reserve, drill: Drill) {
  state = standing.of(drill, reserve)
  (headline, detail) = describe(state)
  called_at = drill.called_at(reserve)

  <div
    class="reserve {reserve.name}"
    class.expired={state is :expired(_)}
    class.urgent={state is :open(time_left) and time_left < urgent_time}
    class.called={called_at is not none}
    class.failed={state is :failed(_)}
    role="group"
    aria-label={reserve.title}
  >
    <div class="about">
      <span class="letter">{reserve.letter()}</span>
      <h3>"{reserve.title} " <span class="figure">{dollars(reserve.cost)}</span></h3>
      <p><b>"{reserve.limit} MW"</b> " · {reserve.delay} s delay · {reserve.ramp} MW/s"</p>
    </div>
    <Lane
      reserve={reserve}
      axis={Axis(drill)}
      called_at={called_at}
      order={drill.orders.get(reserve)}
      if_called_back={standing.if_called_back(drill, reserve)}
    />
    <div class="side">
      <p class="state"><strong class="figure">{headline}</strong><span>{detail}</span></p>
      if state is not :unconfirmed and not drill.is_settled(reserve) {
        verb = if called_at is none { "Call" } else { "Call back" }
        <button
          class="outlined"
          aria-label="{verb} {reserve.title}"
          disabled={not drill.allows(:call(reserve))}
          on.click={session.act(:call(reserve))}
        >
          {verb}<KeyHint keys={keyboard.call_key(reserve)}/>
        </button>
      }
    </div>
  </div>
}

fn describe(state: Standing) -> (Text, Text) {
  giving = "{whole_megawatts(state.power())} MW"
  match state {
    :open(time_left) => (countdown(time_left), "left to call")
    :expired(power) if whole_megawatts(power) == 0 => ("Expired", "nothing in time")
    :expired(power) => ("Expired", "{whole_megawatts(power)} MW in time")
    :unconfirmed => (giving, "readback not confirmed")
    :starting(time_left) => (giving, "ramps in {countdown(time_left)}")
    :ramping(_) => (giving, "ramping")
    :steady(_) => (giving, "steady")
    :failed(0) => (giving, "failed to start")
    :failed(_) => (giving, "stuck")
  }
}
