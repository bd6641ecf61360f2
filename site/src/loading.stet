// What the page finds as it loads. Only `restored` may replay a drill, so it's private to this
// file, whose one use of it runs once.
import router
import storage
import ./drill { Drill }
import ./failures { Failure, Switch }
import ./transcript { Transcript }

const nothing_saved: Transcript? = none

// Each tab keeps its own drill, for after a reload.
pub live saved = storage.slot("drill", nothing_saved, area: :session, shows_notice: false)

// The briefing has no drill to keep the switch with.
pub live saved_switch = storage.slot("switch", Switch {}, area: :session, shows_notice: false)

pub var first_drill: Drill? = restored()

// Whether the switch is on as the page loads.
pub fn first_may_fail() -> Bool {
  if @first_drill is not none and @saved.value is some(kept) { return kept.switch.is_on }
  link = shared_failure()
  if @saved_switch.value.link == link { @saved_switch.value.is_on } else { link is not none }
}

// With "?seed=7" in the address, everyone gets the same incident.
pub fn shared_seed() -> Int? { router.query("seed")?.to_int() }

// With "?fail=C60", Corran sticks at 60 MW.
pub fn shared_failure() -> Failure? { failures.parse(try router.query("fail")) }

// A link with another seed or failure is for a new drill.
fn restored() -> Drill? {
  kept = try @saved.value
  if kept.fits_link(shared_seed(), shared_failure()) { kept.replay() } else { none }
}
