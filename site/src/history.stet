// The trainee's latest runs, which this browser keeps so that she can see herself improve.
import fields
import json { Json }
import storage
import extra/data_table { column }
import ./debrief { Outcome }
import ./drill { Drill }
import ./incidents { Exercise }
import ./plans
import ./units { Ticks, dollars, seconds_text }

const most_kept = 10

data Run {
  number: Int,
  exercise: Exercise,
  outcome: Outcome,
  own_time: Ticks,
  missed: Int,
  cost: Int,
  had_failure: Bool = false,
}

Run is Json
Run is fields.Fields

// The newest comes first.
live runs = storage.slot("runs", List<Run>())

pub fn add(drill: Drill) {
  (caught, wrong) = debrief.catches(drill)
  run = Run {
    number: 1,
    exercise: drill.incident.exercise,
    outcome: debrief.outcome(drill),
    own_time: debrief.own_time(drill),
    missed: wrong - caught,
    cost: plans.cost_so_far(drill),
    had_failure: drill.failure() is not none,
  }

  @runs.change(saved => {
    number = (saved.first()?.number else 0) + 1
    saved.insert(0, Run { ..run, number })
    saved.truncate(most_kept)
  })
}

pub view History() {
  live columns = [
    column("number", "Run"),
    column("exercise", "Exercise"),
    column("outcome", "Result"),
    column("own_time", "Your own time"),
    column("missed", "Missed readbacks"),
    column("cost", "Cost"),
  ]
  live table = data_table.table(@runs.value, run => "{run.number}", @columns)

  if @runs.value.is_empty() { return }
  <section>
    <h2>"Your latest runs"</h2>
    <data_table.Table table={@table} label="Your latest runs" class="runs">
      view cell(run, field) {
        match field {
          "exercise" => <span>
            "{run.exercise.title}"
            if run.had_failure { " " <span class="badge danger">"Plant failed"</span> }
          </span>
          "outcome" => "{run.outcome.title}"
          "own_time" => "{seconds_text(run.own_time)}"
          "cost" => "{dollars(run.cost)}"
          else => "{@table.cell_text(run, field)}"
        }
      }
    </data_table.Table>
  </section>
}
