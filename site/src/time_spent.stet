// Where the seconds went, first in the order that they passed and then in total.
import icons { Icon }
import ./drill { Drill }
import ./journal { Activity }
import ./units { Ticks, exact_clock, seconds_text }

fn percent_of_drill(time: Ticks, drill: Drill) -> F64 { 100.0 * F64(time) / F64(max(drill.now, 1)) }

pub view TimeSpent(drill: Drill) {
  <p class="muted">
    "The next move was yours in the colored stretches, and a plant's in the gray ones. "
    "A letter marks a last call that you let pass."
    if drill.failure() is some(failure) { " The red cross marks when {failure.summary()}." }
  </p>
  <div>
    <div class="lapses">
      for i, entry in drill.journal.entries key i {
        :expired(reserve) = entry.event else continue
        <span class="letter {reserve.name}" style.left="{percent_of_drill(entry.at, drill)}%">
          {reserve.letter()}
        </span>
      }
    </div>
    <div class="timeline">
      <div class="ribbon" role="img" aria-label="The drill's activities, in order">
        for i, span in drill.journal.spans key i {
          <span class={span.activity.name} style.flex-grow={span.length}></span>
        }
      </div>
      if drill.failure() is some(failure)
          and drill.journal.time_of(:failed(failure)) is some(time) {
        <span
          class="failure"
          role="img"
          aria-label="{failure.summary()} at {exact_clock(time)}"
          style.left="{percent_of_drill(time, drill)}%"
        >
          <Icon name={icons.x}/>
        </span>
      }
    </div>
    <p class="ends figure"><span>"0:00.0"</span><span>{exact_clock(drill.now)}</span></p>
  </div>
  <dl class="totals">
    for activity in Activity.all {
      spent = drill.journal.spent_on(activity)
      <div class={activity.name}>
        <dt>{activity.title}</dt>
        <dd class="figure">{seconds_text(spent)}</dd>
        <dd class="bar" style.width="{percent_of_drill(spent, drill)}%"></dd>
      </div>
    }
  </dl>
}
