// Helpers that play a drill without the page.
import ./drill { Drill }
import ./failures { Failure }
import ./incidents { Exercise, Incident }
import ./reserves { Reserve }
import ./units { Ticks }

// A drill in which just the given plants mishear.
pub fn begin(
  exercise: Exercise,
  slips: List<(Reserve, Size)> = [],
  failure: Failure? = none,
) -> Drill {
  Drill(
    Incident { ..incidents.draw(exercise, 0), slips: Map.of(slips, slip => slip) },
    failure: failure,
  )
}

pub fn run(edit drill: Drill, ticks: Ticks) {
  for _ in 0..ticks { drill.tick() }
}

// Calls a reserve, and confirms whatever it read back five seconds later.
pub fn order(edit drill: Drill, reserve: Reserve) {
  drill.act(:call(reserve))
  run(edit drill, 50)
  drill.act(:confirm_readback)
}
