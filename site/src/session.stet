// The drill that's on the screen, and the one task that moves its clock.
import router
import ./drill { Action, Drill }
import ./history
import ./incidents { Exercise }
import ./pace { Pace }
import ./stopwatch { Stopwatch }

pub const fast_speed = 10

// This is none during the briefing.
pub var current: Drill? = none

pub var is_fast = false

// Only time in which she has nothing to do can be hurried.
pub live can_hurry = @is_running and @current?.activity() == :waiting

live is_running = @current?.is_running() else false

// With "?seed=7" in the address, everyone gets the same incident.
pub fn start(exercise: Exercise) {
  seed = router.query("seed")?.to_int() else Random.below(1_000_000_000)
  @current = Drill(incidents.draw(exercise, seed))
  Window.scroll("html", 0, 0)
}

pub fn leave() {
  @current = none
  Window.scroll("html", 0, 0)
}

pub fn act(action: Action) {
  if @current?.allows(action) != true { return }

  if edit @current is some(drill) { drill.act(action) }
  if @current is some(drill) and drill.is_closed() { history.add(drill) }
  if not @can_hurry { @is_fast = false }
}

pub fn toggle_speed() { @is_fast = @can_hurry and not @is_fast }

// Real time returns at the very tick that the loss is covered, so that her reaction is timed
// fairly.
fn advance() {
  for _ in 0..fast_speed {
    if edit @current is some(drill) { drill.tick() }
    if not @can_hurry { @is_fast = false }
    if not @is_fast { return }
  }
}

fn catch_up(edit pace: Pace) {
  match pace.wake(Stopwatch.now()) {
    :ticks_due(count) => for _ in 0..count { advance() }
    :stalled => act(:pause)
  }
}

task keep_time {
  run while @is_running

  var pace = Pace(Stopwatch.now())
  loop {
    await sleep(pace.next_due - Stopwatch.now())
    catch_up(edit pace)
  }
}

task pause_when_hidden {
  loop {
    await Window.wait_for(["visibilitychange"])
    if not Window.is_visible() { act(:pause) }
  }
}
