// What goes wrong in each exercise: which units trip, and which plants mishear their orders.
import random
import ./reserves { Reserve }
import ./units { Ticks, seconds }

// `deadline` is in seconds after the trip.
pub table Exercise | title: Str         | deadline: Int | summary: Str {
  single_trip      | "Single trip"      | 180           | "One unit drops to zero."
  runback          | "Trip and runback" | 170           | "One unit trips, and drags its twin down."
  short_notice     | "Short notice"     | 140           | "The cheapest plants can only give part."
  unannounced      | "Unannounced"      | 180           | "The loss is drawn at random."
}

// A generating unit's output in MW, before and after the trip.
pub data Meter { key unit: Text, before: Int, after: Int }

pub data Incident {
  exercise: Exercise,
  seed: Int,
  meters: List<Meter>,
  // The wrong amounts, in MW, that these plants will read back the first time.
  slips: Map<Reserve, Size> = Map(),
}

// In MW.
pub fn Incident.loss(self) -> Int {
  claim result == @meters.sum(meter => meter.before) - @meters.sum(meter => meter.after)

  @meters.sum(meter => meter.before - meter.after)
}

pub fn Incident.deadline(self) -> Ticks {
  claim result == 10 * @exercise.deadline

  seconds(@exercise.deadline)
}

pub fn Incident.first_readback(self, reserve: Reserve) -> Size {
  @slips.get(reserve) else reserve.limit
}

// The same seed always gives the same incident.
pub fn draw(exercise: Exercise, seed: Int) -> Incident {
  var rng = random.new(seed)
  drops = draw_drops(exercise, edit rng)
  meters = List.filled_by(generators.size, i => {
    (unit, before) = generators[i]
    Meter { unit, before, after: before - drops[i] }
  })

  Incident { exercise, seed, meters, slips: draw_slips(edit rng) }
}

const generators = [("Harrow 1", 540), ("Harrow 2", 480), ("Selwick 1", 420), ("Selwick 2", 460)]

// The MW that each generator loses.
fn draw_drops(exercise: Exercise, edit rng: random.Rng) -> List<Int> {
  match exercise {
    :single_trip => [0, 480, 0, 0]
    :runback => [0, 0, 420, 190]
    :short_notice => [540, 0, 0, 0]
    :unannounced => {
      var drops = List.filled(generators.size, 0)
      tripped = rng.below(generators.size)
      twin = if tripped % 2 == 0 { tripped + 1 } else { tripped - 1 }
      drops[tripped] = generators[tripped].1
      drops[twin] = 30 * rng.below(8)
      drops
    }
  }
}

// One plant in this many gets its first readback wrong.
pub const slip_odds = 4

fn draw_slips(edit rng: random.Rng) -> Map<Reserve, Size> {
  var slips = Map<Reserve, Size>()
  for reserve in Reserve.all {
    if rng.below(slip_odds) == 0 and rng.choice(mishearings(reserve.limit)) is some(amount) {
      slips[reserve] = amount
    }
  }

  slips
}

// The easy ways to get 160 wrong are 116, 106, 60 and 150. They're all lower, since no plant would
// accept more than it has.
fn mishearings(amount: Int) -> List<Int> {
  (hundreds, tens) = (amount / 100 * 100, amount / 10 % 10)
  [hundreds + 10 + tens, hundreds + tens, amount - hundreds, amount - 10]
}
