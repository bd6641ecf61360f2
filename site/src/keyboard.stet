// The keys that run a drill.
import widgets/shortcuts { Command, KeyCaps, Keys }
import ./drill { Action, Drill }
import ./reserves { Reserve }

pub fn commands(drill: Drill) -> List<Command<Action>> {
  var all: List<Command<Action>> = [
    Command { id: :confirm_readback, label: "That's correct", keys: "y" },
    Command { id: :correct_readback, label: "Wrong amount", keys: "n" },
    Command { id: :declare, label: "Declare recovery", keys: "r" },
    Command { id: :pause, label: "Pause", keys: "p" },
    Command { id: :resume, label: "Resume", keys: "p" },
  ]
  for reserve in Reserve.all {
    all.push(Command { id: :call(reserve), label: "Call {reserve.title}", keys: call_key(reserve) })
  }

  all.filter(command => drill.allows(command.id))
}

pub fn call_key(reserve: Reserve) -> Keys { reserve.letter().lower_ascii() }

// A key's cap on its button, which isn't part of the button's name.
pub view KeyHint(keys: Keys) {
  <span class="key-hint" aria-hidden="true"><KeyCaps keys={keys}/></span>
}
