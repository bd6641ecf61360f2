// Where the seconds went, first in the order that they passed and then in total.
import ./drill { Drill }
import ./journal { Activity }
import ./units { exact_clock, seconds_text }

pub view TimeSpent(drill: Drill) {
  <p class="muted">
    "The next move was yours in the colored stretches, and a plant's in the gray ones."
  </p>
  <div>
    <div class="ribbon" role="img" aria-label="The drill's activities, in order">
      for i, span in drill.journal.spans key i {
        <span class={span.activity.name} style.flex-grow={span.length}></span>
      }
    </div>
    <p class="ends figure"><span>"0:00.0"</span><span>{exact_clock(drill.now)}</span></p>
  </div>
  <dl class="totals">
    for activity in Activity.all {
      spent = drill.journal.spent_on(activity)
      <div class={activity.name}>
        <dt>{activity.title}</dt>
        <dd class="figure">{seconds_text(spent)}</dd>
        <dd class="bar" style.width="{100.0 * F64(spent) / F64(max(drill.now, 1))}%"></dd>
      </div>
    }
  </dl>
}
