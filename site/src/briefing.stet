// The first screen, where the trainee chooses an exercise.
import icons { Icon }
import ./history { History }
import ./incidents { Exercise }
import ./loading
import ./primer { Primer }
import ./rule_sheet { RuleSheet }
import ./session
import ./units { clock, seconds }

var chosen = loading.address().exercise else Exercise.single_trip

pub view Briefing() {
  <main class="sheet-page">
    <header class="opening">
      <div>
        <p class="eyebrow">"Balancing desk · Practice procedure"</p>
        <h1>"Lost Generator Recovery Drill"</h1>
        <p class="lead">
          "A large generator is about to trip. Replace its power before the deadline, as cheaply as "
          "you can. The cheap reserves are the slow ones, and they expire while you hesitate."
        </p>
      </div>
      <Primer deadline={seconds(@chosen.deadline)}/>
    </header>
    <section class="start" aria-label="Exercise">
      <div class="exercises" role="radiogroup" aria-label="Choose an exercise">
        for exercise in Exercise.all { <ExerciseChoice exercise={exercise}/> }
      </div>
      <label class="may-fail">
        <input
          type="checkbox"
          role="switch"
          checked={session.may_fail}
          on.change={session.set_may_fail(checked)}
        />
        "A plant may fail"
      </label>
      <div class="row">
        <button class="primary large" on.click={session.start(@chosen)}>
          <Icon name={icons.zap_off}/>"Start the drill"
        </button>
        <span class="muted">"The clock starts at once. You can pause at any time."</span>
      </div>
    </section>
    <RuleSheet deadline={seconds(@chosen.deadline)}/>
    <History/>
  </main>
}

view ExerciseChoice(exercise: Exercise) {
  <label class="exercise">
    <input
      type="radio"
      name="exercise"
      aria-label={exercise.title}
      checked={exercise == @chosen}
      on.change={@chosen = exercise}
    />
    <strong>{exercise.title}</strong>
    <span>{exercise.summary}</span>
    <span class="figure">"Deadline {clock(seconds(exercise.deadline))}"</span>
  </label>
}
