// The closing record.
import browser
import icons { Icon }
import ./addresses
import ./call_table { CallTable }
import ./debrief
import ./drill { Drill }
import ./event_log { EventLog }
import ./plans
import ./plots { PowerChart }
import ./session
import ./time_spent { TimeSpent }
import ./units { dollars, exact_clock, seconds_text }

pub view Record(drill: Drill) {
  exercise = drill.incident.exercise
  outcome = debrief.outcome(drill)

  <main class="sheet-page">
    <header>
      <p class="eyebrow">"Closing record · {exercise.title}"</p>
      <h1 class={outcome.name} tabindex="-1" autofocus>{outcome.title}</h1>
      <p class="lead">{debrief.summary(drill)}</p>
      <Results drill={drill}/>
      <div class="row actions">
        <button class="primary" on.click={session.start(exercise)}>
          <Icon name={icons.rotate_ccw}/>"Run it again"
        </button>
        <button class="outlined" on.click={session.leave()}>"Back to the briefing"</button>
      </div>
      <DrillLink query={addresses.query_for(drill)}/>
    </header>
    <section><h2>"Where your seconds went"</h2><TimeSpent drill={drill}/></section>
    <section><h2>"Findings"</h2><Findings drill={drill}/></section>
    <section>
      <h2>"What the reserves gave"</h2>
      <div class="power panel"><PowerChart drill={drill}/></div>
      <CallTable drill={drill}/>
    </section>
    <section><h2>"Log"</h2><EventLog entries={drill.journal.entries}/></section>
  </main>
}

view DrillLink(query: Href) {
  var page = window.location.origin + window.location.pathname

  fn follow(event: PointerEvent) {
    // With a key held, the link opens elsewhere, and this tab keeps its record.
    if event.ctrl or event.meta or event.shift or event.alt { return }
    event.prevent_default()
    session.follow(query)
  }

  <p class="drill-link">
    <a href={query} on.click={follow(event)}>"Link to this drill"</a>
    " "
    <span class="figure muted">"{@page}{query}"</span>
  </p>
}

view Results(drill: Drill) {
  (caught, wrong) = debrief.catches(drill)
  pauses = drill.journal.pauses()

  <dl class="results panel">
    <Figure
      label={if drill.stage is :declared { "Declared at" } else { "Ended at" }}
      value={exact_clock(drill.now)}
      note={
        if pauses == 0 { "without a pause" } else { "with {pauses.with_noun("pause", "pauses")}" }
      }
    />
    <Figure
      label="Your own time"
      value={seconds_text(debrief.own_time(drill))}
      note="when the next move was yours"
    />
    <Figure label="Cost" value={dollars(plans.cost_so_far(drill))} note={debrief.benchmark(drill)}/>
    <Figure
      label="Errors caught"
      value={if wrong == 0 { "–" } else { "{caught} of {wrong}" }}
      note={if wrong == 0 { "no wrong readback was answered" } else { "wrong readbacks" }}
    />
  </dl>
}

view Figure(label: Str, value: Str, note: Str) {
  <div><dt class="eyebrow">{label}</dt><dd class="figure">{value}</dd><dd>{note}</dd></div>
}

view Findings(drill: Drill) {
  <ul class="findings">
    for i, finding in debrief.findings(drill) key i {
      <li class.good={finding.is_good}>
        <Icon name={if finding.is_good { icons.circle_check } else { icons.triangle_alert }}/>
        <span>{finding.text}</span>
      </li>
    }
  </ul>
}
