// What the page finds as it loads. Only `restored` may replay a drill, so it's private to this
// file, whose one use of it runs once.
import router
import storage
import ./drill { Drill }
import ./transcript { Transcript }

const nothing_saved: Transcript? = none

// Each tab keeps its own drill, for after a reload.
pub live saved = storage.slot("drill", nothing_saved, area: :session, shows_notice: false)

pub var first_drill: Drill? = restored()

// With "?seed=7" in the address, everyone gets the same incident.
pub fn shared_seed() -> Int? { router.query("seed")?.to_int() }

// A link with another seed is for a new drill.
fn restored() -> Drill? {
  kept = try @saved.value
  if shared_seed() is some(seed) and seed != kept.seed { none } else { kept.replay() }
}
