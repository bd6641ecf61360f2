// The screen on which a drill is run.
import icons { Icon }
import widgets/dialog
import widgets/shortcuts
import ./board { Board }
import ./drill { Drill }
import ./keyboard { KeyHint }
import ./procedure { Procedure }
import ./session
import ./units { clock, countdown }

pub view Desk(drill: Drill) {
  var listener = shortcuts.Listener()

  fn press(event: KeyEvent) {
    // A held key mustn't answer a readback the instant that it arrives.
    if event.repeat { return }
    if @listener.press(event, keyboard.commands(drill)) is some(chosen) { session.act(chosen) }
  }

  <main class="desk" on.keydown={press(event)}>
    <TopBar drill={drill}/>
    <Procedure drill={drill}/>
    <Board drill={drill}/>
    <dialog.ConfirmDialog/>
  </main>
}

// The clock stops while she decides.
action ask_to_end(was_paused: Bool) {
  skip if running

  session.act(:ask_to_end)
  detail = "The record will show that recovery wasn't declared."
  if await dialog.confirm("End the drill?", detail: detail, accept: "End it", decline: "Carry on") {
    session.act(:abandon)
  } else if not was_paused {
    session.act(:resume)
  }
}

view TopBar(drill: Drill) {
  time_left = drill.incident.deadline() - drill.now

  <header class="top-bar" class.paused={drill.is_paused}>
    <div class="name">
      <h1>{drill.incident.exercise.title}</h1>
      <p role="status">
        if drill.is_paused {
          "Paused. Every clock and ramp is frozen."
        } else {
          "Generator tripped. This is a drill."
        }
      </p>
    </div>
    <dl class="clocks">
      <div><dt class="eyebrow">"Since trip"</dt><dd class="figure">{clock(drill.now)}</dd></div>
      <div class.overdue={time_left < 0}>
        <dt class="eyebrow">
          if time_left < 0 { "Past deadline" } else { "To deadline" }
        </dt>
        <dd class="figure">
          if time_left < 0 { "+{clock(-time_left)}" } else { {countdown(time_left)} }
        </dd>
      </div>
    </dl>
    <div class="controls">
      <button
        class="pause"
        class.outlined={not drill.is_paused}
        class.primary={drill.is_paused}
        on.click={session.act(if drill.is_paused { :resume } else { :pause })}
      >
        <Icon name={if drill.is_paused { icons.play } else { icons.pause }}/>
        if drill.is_paused { "Resume" } else { "Pause" }
        <KeyHint keys="p"/>
      </button>
      <button class="ghost" on.click={ask_to_end(drill.is_paused)}>"End drill"</button>
    </div>
  </header>
}
