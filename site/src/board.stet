// The reserves, each with its countdown and the button that calls it.
import ./drill { Drill }
import ./reserves { Reserve }
import ./session
import ./standing { Standing }
import ./units { countdown, dollars, seconds, whole_megawatts }

const urgent_time = seconds(10)

pub view Board(drill: Drill) {
  <section class="board panel" aria-label="Reserves">
    for reserve in Reserve.all { <Row reserve={reserve} drill={drill}/> }
  </section>
}

view Row(reserve: Reserve, drill: Drill) {
  state = standing.of(drill, reserve)
  (headline, detail) = describe(state)

  <div
    class="reserve {reserve.name}"
    class.expired={state is :expired(_)}
    class.urgent={state is :open(time_left) and time_left < urgent_time}
    class.called={drill.called_at(reserve) is not none}
    role="group"
    aria-label={reserve.title}
  >
    <div class="about">
      <span class="letter">{reserve.letter()}</span>
      <h3>{reserve.title} <span class="figure">{dollars(reserve.cost)}</span></h3>
      <p><b>"{reserve.limit} MW"</b> " · {reserve.delay} s delay · {reserve.ramp} MW/s"</p>
    </div>
    <div class="side">
      <p class="state"><strong class="figure">{headline}</strong><span>{detail}</span></p>
      if drill.called_at(reserve) is none {
        <button
          aria-label="Call {reserve.title}"
          disabled={not drill.allows(:call(reserve))}
          on.click={session.act(:call(reserve))}
        >
          "Call"
        </button>
      }
    </div>
  </div>
}

fn describe(state: Standing) -> (Text, Text) {
  match state {
    :open(time_left) => (countdown(time_left), "left to call")
    :expired(power) if whole_megawatts(power) == 0 => ("Expired", "nothing in time")
    :expired(power) => ("Expired", "{whole_megawatts(power)} MW in time")
    :unconfirmed => ("0 MW", "readback not confirmed")
    :starting(time_left) => ("0 MW", "ramps in {countdown(time_left)}")
    :ramping(power) => ("{whole_megawatts(power)} MW", "ramping")
    :steady(power) => ("{whole_megawatts(power)} MW", "steady")
  }
}
