// What the page finds as it loads. Only `restored` may replay a drill, so it's private to this
// file, whose one use of it runs once.
import browser
import router
import storage
import ./addresses { Address, Switch }
import ./drill { Drill }
import ./failures
import ./keeping
import ./transcript { Transcript }

const nothing_saved: Transcript? = none

// Each tab keeps its own drill, for after a reload. Back can show a page just as it was left, so
// one that finds that the drill has changed since loads again, and doesn't save its old one over
// that.
pub live saved = storage.slot(
  "drill",
  nothing_saved,
  area: :session,
  shows_notice: false,
  on.outside_change: window.location.reload(),
)

// The briefing has no drill to keep the switch with.
pub live saved_switch = storage.slot("switch", Switch {}, area: :session, shows_notice: false)

pub var kept = keeping.at(address(), @saved.value, @saved_switch.value)

pub var first_drill: Drill? = restored()

// The address that the page was opened at.
pub fn address() -> Address {
  Address {
    exercise: addresses.parse_exercise(router.query("exercise") else ""),
    seed: router.query("seed")?.to_int(),
    failure: failures.parse(router.query("fail") else ""),
  }
}

fn restored() -> Drill? { @kept.drill?.replay() }
