// A drill as it's saved, which is just what she did and when. It comes back by being played again,
// so no saved text can make a drill that breaks the rules.
import json { Json }
import ./drill { Action, Drill }
import ./failures { Failure, Switch }
import ./incidents { Exercise }
import ./journal { Event }
import ./links { Link }
import ./units { Ticks }

data Move { at: Ticks, action: Action }

pub type Transcript {
  exercise: Exercise,
  seed: Int,
  pub readonly switch: Switch = Switch {},
  failure: Failure? = none,
  moves: List<Move>,
  now: Ticks,
}

pub Transcript is Json

pub fn Transcript.new(drill: Drill, switch: Switch = Switch {}) -> Transcript {
  moves = drill.journal.entries.filter_map(it => Move { at: it.at, action: try cause_of(it.event) })
  (exercise, seed) = (drill.incident.exercise, drill.incident.seed)
  Transcript { exercise, seed, switch, failure: drill.failure_to_save(), moves, now: drill.now }
}

// Whether opening this link brings the drill back. One with an exercise asks for the briefing,
// unless the drill was saved under it.
pub fn Transcript.fits_link(self, link: Link) -> Bool {
  spec is_own_link = @switch == link.switch(@switch.is_on)

  // A reload never costs her the drill, whichever exercise and switch she chose for it.
  claim if is_own_link and (link.seed is none or link.seed == @seed) { result }

  // No other link with an exercise gets it in place of the briefing.
  claim if link.exercise is not none and not is_own_link { not result }

  if link.exercise is not none { return link.is_reload(@switch) }
  (link.seed is none or link.seed == @seed)
    and (link.failure is none or link.failure == @failure or link.failure == @switch.link)
}

fn cause_of(event: Event) -> Action? {
  match event {
    :wrong_loss(amount) | :loss_confirmed(amount) => :confirm_loss(amount)
    :called(reserve) | :called_back(reserve) => :call(reserve)
    :confirmed(_, _) => :confirm_readback
    :corrected(_, _) => :correct_readback
    :paused => :pause
    :declared => :declare
    :abandoned => :abandon
    :read_back(_, _) | :failed(_) | :expired(_) | :deadline_missed | :covered => none
  }
}

pub fn Transcript.replay(self) -> Drill {
  // The clock doesn't run until she's ready.
  claim not result.is_running()

  var drill = Drill(incidents.draw(@exercise, @seed), failure: @failure)
  for move in @moves {
    run_until(edit drill, move.at)
    drill.act(move.action)
  }

  if drill.now < @now { run_until(edit drill, @now) }
  drill.act(:pause)
  drill
}

// The journal has no resumes, since they take no time.
fn run_until(edit drill: Drill, time: Ticks) {
  drill.act(:resume)
  for _ in drill.now..time { drill.tick() }
}
