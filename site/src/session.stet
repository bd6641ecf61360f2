// The drill that's on the screen, and the one task that moves its clock.
import browser
import router
import ./addresses { Address, Switch }
import ./drill { Action, Drill }
import ./history
import ./incidents { Exercise }
import ./loading
import ./pace { Pace }
import ./prompt
import ./stopwatch { Stopwatch }
import ./transcript { Transcript }

const unsaved_warning = "This browser couldn't save the drill. Leave anyway?"

// This is none during the briefing.
pub var current: Drill? = loading.first_drill

pub var is_fast = false

pub var may_fail = loading.kept.may_fail

// The drill is saved with the address that it was started under, even while another one shows it.
var started_under: Address = loading.kept.drill?.started_under() else loading.address()

var timer = Pace(Stopwatch.now())

pub live can_hurry = @current is some(drill) and pace.can_hurry(drill)

live is_running = @current?.is_running() else false

live is_unsaved = loading.saved.has_failed and @current is not none

pub fn start(exercise: Exercise) {
  address = loading.address()
  seed = address.seed else Random.below(1_000_000_000)
  incident = incidents.draw(exercise, seed)
  failure = if @may_fail { address.failure else prompt.draw_failure(incident) } else { none }

  @current = Drill(incident, failure: failure)
  @started_under = address
  @timer = Pace(Stopwatch.now())
  Window.scroll("html", 0, 0)
}

pub fn leave() {
  @current = none
  loading.saved.set(none)
  Window.scroll("html", 0, 0)
}

// A link is read as the page loads, so this loads it again, where the router would only change the
// address. It leaves no drill or switch saved, or the same address would count as a reload.
pub action follow(link: Href) {
  skip if running

  // The browser's own question would come too late, and doesn't tell the page her answer.
  if @is_unsaved and not window.confirm(unsaved_warning) { return }
  leave()
  loading.saved_switch.set(Switch {})

  // This lets `warn_if_unsaved` stop, so that she isn't asked twice.
  await sleep(0s)
  window.location.assign(link)
}

pub fn act(action: Action) {
  if @current?.allows(action) != true { return }

  now = Stopwatch.now()
  if edit @current is some(drill) { @timer.act(edit drill, action, now) }
  if @current is some(drill) and drill.is_closed() { history.add(drill) }
  if not @can_hurry { @is_fast = false }
}

pub fn toggle_speed() { @is_fast = @can_hurry and not @is_fast }

pub fn set_may_fail(is_on: Bool) { @may_fail = is_on }

task keep_time {
  run while @is_running

  loop {
    await sleep(@timer.next_due - Stopwatch.now())
    now = Stopwatch.now()
    if edit @current is some(drill) { @timer.catch_up(edit drill, edit @is_fast, now) }
  }
}

task save {
  restart on @current

  // Only the briefing has the switch, so it's still as it was at the start.
  switch = Switch(@may_fail, @started_under)
  if @current is some(drill) { loading.saved.set(Transcript(drill, switch: switch)) }
}

task save_switch {
  restart on @may_fail

  loading.saved_switch.set(Switch(@may_fail, loading.address()))
}

task warn_if_unsaved {
  run while @is_unsaved

  await router.ask_before_leaving(unsaved_warning)
}

task pause_when_hidden {
  loop {
    await Window.wait_for(["visibilitychange"])
    if not Window.is_visible() { act(:pause) }
  }
}
