// A drill as it's saved, which is just what she did and when. It comes back by being played again,
// so no saved text can make a drill that breaks the rules.
import json { Json }
import ./addresses { Address, Switch }
import ./drill { Action, Drill }
import ./failures { Failure }
import ./incidents { Exercise }
import ./journal { Event }
import ./units { Ticks }

data Move { at: Ticks, action: Action }

pub type Transcript {
  exercise: Exercise,
  pub readonly seed: Int,
  // The switch and the address as they were when she started the drill.
  pub readonly switch: Switch = Switch {},
  failure: Failure? = none,
  moves: List<Move>,
  now: Ticks,
}

pub Transcript is Json

pub fn Transcript.new(drill: Drill, switch: Switch = Switch {}) -> Transcript {
  moves = drill.journal.entries.filter_map(it => Move { at: it.at, action: try cause_of(it.event) })
  (exercise, seed) = (drill.incident.exercise, drill.incident.seed)
  Transcript { exercise, seed, switch, failure: drill.failure_to_save(), moves, now: drill.now }
}

pub fn Transcript.started_under(self) -> Address { @switch.saved_under() }

// Whether this is the drill's failure, even if it's still to come.
pub fn Transcript.has_failure(self, failure: Failure) -> Bool { @failure == failure }

fn cause_of(event: Event) -> Action? {
  match event {
    :wrong_loss(amount) | :loss_confirmed(amount) => :confirm_loss(amount)
    :called(reserve) | :called_back(reserve) => :call(reserve)
    :confirmed(_, _) => :confirm_readback
    :corrected(_, _) => :correct_readback
    :paused => :pause
    :declared => :declare
    :abandoned => :abandon
    :read_back(_, _) | :failed(_) | :expired(_) | :deadline_missed | :covered => none
  }
}

pub fn Transcript.replay(self) -> Drill {
  // The clock doesn't run until she's ready.
  claim not result.is_running()

  var drill = Drill(incidents.draw(@exercise, @seed), failure: @failure)
  for move in @moves {
    run_until(edit drill, move.at)
    drill.act(move.action)
  }

  if drill.now < @now { run_until(edit drill, @now) }
  drill.act(:pause)
  drill
}

// The journal has no resumes, since they take no time.
fn run_until(edit drill: Drill, time: Ticks) {
  drill.act(:resume)
  for _ in drill.now..time { drill.tick() }
}
