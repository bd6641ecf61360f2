// What a tab keeps as the page loads at an address: its saved drill, and the switch.
import ./addresses { Address, Switch }
import ./transcript { Transcript }

// With no drill, the page opens at the briefing.
pub data Kept { drill: Transcript?, may_fail: Bool }

pub fn at(address: Address, saved_drill: Transcript?, saved_switch: Switch) -> Kept {
  if saved_drill is some(drill) and keeps_drill(address, drill) {
    // A drill brings its own switch, whatever she has done in a briefing since.
    Kept { drill, may_fail: drill.switch.is_on }
  } else {
    Kept { drill: none, may_fail: switch_in_briefing(address, saved_switch) }
  }
}

fn keeps_drill(address: Address, drill: Transcript) -> Bool {
  // A reload never costs her the drill, whichever exercise and switch she chose for it.
  spec is_reload = address == drill.switch.saved_under()
  claim if is_reload and (address.seed is none or address.seed == drill.seed) { result }

  // No other address with an exercise gets it in place of the briefing.
  claim if address.exercise is not none and not is_reload { not result }

  if address.exercise is not none { return address == drill.started_under() }

  // An address without an exercise shows any drill, unless it asks for another seed or failure.
  if address.seed is some(seed) and seed != drill.seed { return false }
  failure = address.failure else return true

  // If she turned the switch off, the drill lacks the failure that its own address asks for. A
  // reload mustn't take that for another.
  drill.has_failure(failure) or drill.started_under().failure == failure
}

// Whether the switch is on when this address opens the briefing.
fn switch_in_briefing(address: Address, saved: Switch) -> Bool {
  // A reload keeps her choice.
  spec last = saved.saved_under()
  claim if address == last { result == saved.is_on }

  // Under a new address with an exercise, it's on just if that has a failure, whatever the tab had.
  claim if address.exercise is not none and address != last {
    result == (address.failure is not none)
  }

  // Without an exercise, only another failure resets it, and a new seed doesn't.
  claim if address.exercise is none {
    result
      == if address.failure == last.failure { saved.is_on } else { address.failure is not none }
  }

  keeps_choice = if address.exercise is none {
    address.failure == saved.saved_under().failure
  } else {
    address == saved.saved_under()
  }

  if keeps_choice { saved.is_on } else { address.failure is not none }
}
