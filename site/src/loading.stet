// What the page finds as it loads. Only `restored` may replay a drill, so it's private to this
// file, whose one use of it runs once.
import browser
import router
import storage
import ./drill { Drill }
import ./failures { Switch }
import ./links { Link }
import ./transcript { Transcript }

const nothing_saved: Transcript? = none

// Each tab keeps its own drill, for after a reload. Back can show a page just as it was left, so
// one that finds that the drill has changed since loads again, and doesn't save its old one over
// that.
pub live saved = storage.slot(
  "drill",
  nothing_saved,
  area: :session,
  shows_notice: false,
  on.outside_change: window.location.reload(),
)

// The briefing has no drill to keep the switch with.
pub live saved_switch = storage.slot("switch", Switch {}, area: :session, shows_notice: false)

pub var first_drill: Drill? = restored()

// Whether the switch is on as the page loads.
pub fn first_may_fail() -> Bool {
  if @first_drill is not none and @saved.value is some(kept) { return kept.switch.is_on }
  link().may_fail(@saved_switch.value)
}

// The link that the page was opened by.
pub fn link() -> Link {
  Link {
    exercise: links.parse_exercise(router.query("exercise") else ""),
    seed: router.query("seed")?.to_int(),
    failure: failures.parse(router.query("fail") else ""),
  }
}

// A link with another exercise, seed or failure is for a new drill.
fn restored() -> Drill? {
  kept = try @saved.value
  if kept.fits_link(link()) { kept.replay() } else { none }
}
