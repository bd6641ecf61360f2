// A slow model of the drill, written from README.md. Where the drill works everything out from one
// clock, the model keeps a counter for each thing and steps them all. It calls none of the rules.
import json
import random
import ./addresses
import ./debrief { Outcome }
import ./drill { Action, Drill }
import ./failures { Failure }
import ./incidents { Exercise, Incident }
import ./journal { Activity, Entry, Event }
import ./plans
import ./reserves { Reserve }
import ./standing { Standing }
import ./transcript { Transcript }

// Times and power are in tenths, and `confirmed` is in MW.
data Plant {
  reserve: Reserve,
  delay_left: Int,
  is_called: Bool = false,
  confirmed: Int? = none,
  output: Int = 0,
  cannot_pass: Int? = none,
  has_failed: Bool = false,
  // How long after its last call it was first called, and whether it would then fall short of what
  // was confirmed even if it were sound.
  late_by: Int = 0,
  falls_short: Bool = false,
  is_excused: Bool = false,
}

fn Plant.step(edit self) {
  if not @is_called { return }
  if @delay_left > 0 {
    @delay_left -= 1
  } else if @confirmed is some(amount) {
    @output = min(@output + @reserve.ramp, min(amount, @cannot_pass else amount) * 10)
  }
}

fn Plant.is_wrong(self) -> Bool {
  not @has_failed and @confirmed is some(amount) and amount != @reserve.limit
}

// The MW that the board counts on.
fn Plant.counted(self) -> Int {
  if @has_failed { @output / 10 } else { @confirmed else 0 }
}

// What it would give this much later, if it were heading for this many MW.
fn Plant.forecast(self, time: Int, amount: Int) -> Int {
  min(@output + max(time - @delay_left, 0) * @reserve.ramp, amount * 10)
}

// How long a plant that hasn't been called can still wait.
fn Plant.spare(self, time_left: Int) -> Int {
  time_left - @delay_left - (@reserve.limit * 10).ceil_div(@reserve.ramp)
}

fn Plant.standing(self, time_left: Int) -> Standing {
  if not @is_called {
    spare = @spare(time_left)
    return if spare >= 0 { :open(spare) } else { :expired(@forecast(time_left, @reserve.limit)) }
  }

  amount = @confirmed else return :unconfirmed
  if @has_failed { return :failed(@output) }
  if @delay_left > 0 { return :starting(@delay_left) }
  if @output < amount * 10 { :ramping(@output) } else { :steady(@output) }
}

data Line { reserve: Reserve, amount: Int, wait_left: Int = 40, is_repeat: Bool = false }

data Model {
  loss: Int,
  slips: Map<Reserve, Size>,
  time_left: Int,
  plants: List<Plant>,
  line: Line? = none,
  knows_loss: Bool = false,
  is_paused: Bool = false,
  is_asking: Bool = false,
  is_overdue: Bool = false,
  caught: Int = 0,
  missed: Int = 0,
  bill: Int = 0,
  outcome: Outcome? = none,
  log: List<Entry> = [],
  ticks: List<Activity> = [],
}

fn Model.new(incident: Incident, failure: Failure?) -> Model {
  Model {
    loss: incident.meters.sum(meter => meter.before - meter.after),
    slips: incident.slips,
    time_left: incident.exercise.deadline * 10,
    plants: Reserve.all.map(reserve => Plant {
      reserve,
      delay_left: reserve.delay * 10,
      cannot_pass: if failure?.reserve == reserve { failure?.amount } else { none },
    }),
  }
}

fn Model.note(edit self, event: Event) { @log.push(Entry { at: @ticks.size, event }) }

fn Model.look_for_failure(edit self) {
  for i, plant in copy @plants {
    amount = plant.cannot_pass else continue
    if plant.has_failed or plant.delay_left > 0 { continue }
    if plant.output == amount * 10 and (plant.confirmed else 0) > amount {
      is_on_course = not @is_overdue
        and @plants.sum(it => it.forecast(@time_left, it.confirmed else 0)) >= @loss * 10
      @plants[i].has_failed = true
      @note(:failed(Failure { reserve: plant.reserve, amount }))
      for edit other in @plants {
        other.is_excused = is_on_course and not other.is_called and other.spare(@time_left) <= 0
      }
    }
  }
}

fn Model.is_covered(self) -> Bool { @plants.sum(plant => plant.output) >= @loss * 10 }

fn Model.activity(self) -> Activity {
  if @is_covered() { return :declaring }
  if not @knows_loss { return :confirming }
  if @line is some(line) {
    if line.wait_left == 0 { return :checking }
    return if line.is_repeat { :repeating } else { :listening }
  }

  if @plants.sum(it => it.counted()) < @loss { return :choosing }
  short = @loss * 10 - @plants.sum(it => it.forecast(@time_left, it.counted()))
  callable = @plants.filter(it => not it.is_called or it.is_wrong())
  if short > 0 and can_add(short, callable, @time_left, 0) { :choosing } else { :waiting }
}

// Whether some order of calls, 4 seconds apart and starting after `wait`, adds this much in time.
fn can_add(power: Int, plants: [Plant], time_left: Int, wait: Int) -> Bool {
  plants.any(plant => {
    full = plant.reserve.limit
    added = if plant.confirmed is some(amount) {
      heard = wait + 40
      later = Plant {
        ..plant,
        output: plant.forecast(min(heard, time_left), amount),
        delay_left: max(plant.delay_left - heard, 0),
      }

      later.forecast(time_left - heard, full) - plant.forecast(time_left, amount)
    } else {
      plant.forecast(time_left - wait, full)
    }

    others = plants.filter(it => it.reserve != plant.reserve)
    added >= power or (added > 0 and can_add(power - added, others, time_left, wait + 40))
  })
}

fn Model.tick(edit self) {
  if @is_paused or @outcome is not none { return }
  for plant in copy @plants {
    if plant.standing(@time_left) == :open(0) { @note(:expired(plant.reserve)) }
  }

  if @time_left == 0 and not @is_covered() {
    @is_overdue = true
    @note(:deadline_missed)
  }

  was_covered = @is_covered()
  @ticks.push(@activity())
  @time_left -= 1
  for edit plant in @plants { plant.step() }
  @look_for_failure()
  if @line is some(line) and line.wait_left > 0 {
    if line.wait_left == 1 { @note(:read_back(line.reserve, line.amount)) }
    @line = Line { ..line, wait_left: line.wait_left - 1 }
  }

  if @is_covered() and not was_covered { @note(:covered) }
}

fn Model.act(edit self, action: Action) {
  if @outcome is not none { return }
  if @is_asking and (action is :resume or (action is :declare and @is_covered())) {
    @is_asking = false
    @note(:paused)
  }

  match action {
    :declare if @is_covered() => {
      @outcome = if @is_overdue { :late } else { :in_time }
      @note(:declared)
    }
    :abandon => {
      @outcome = :ended
      @note(:abandoned)
    }
    :resume => @is_paused = false
    _ if @is_paused => {}
    :pause => {
      @is_paused = true
      @note(:paused)
    }
    :ask_to_end => {
      @is_paused = true
      @is_asking = true
    }
    :confirm_loss(amount) if not @knows_loss => {
      @knows_loss = amount == @loss
      @note(if @knows_loss { :loss_confirmed(amount) } else { :wrong_loss(amount) })
    }
    :call(reserve) if @knows_loss and @line is none and not @plants[Int(reserve)].is_called => {
      @plants[Int(reserve)].is_called = true
      @plants[Int(reserve)].late_by = -@plants[Int(reserve)].spare(@time_left)
      @line = Line { reserve, amount: @slips.get(reserve) else reserve.limit }
      @bill += reserve.cost
      @note(:called(reserve))
    }
    :call(reserve) if @line is none and @plants[Int(reserve)].is_wrong() => {
      @line = Line { reserve, amount: reserve.limit, is_repeat: true }
      @note(:called_back(reserve))
    }
    :confirm_readback if @line is some(Line { reserve, amount, wait_left: 0, .. }) => {
      edit plant = @plants[Int(reserve)]
      plant.confirmed = amount
      plant.falls_short = plant.forecast(@time_left, amount) < amount * 10
      if amount != reserve.limit { @missed += 1 }
      @note(:confirmed(reserve, amount))
      @line = none
      @look_for_failure()
    }
    :correct_readback if @line is some(Line { reserve, amount, wait_left: 0, .. }) => {
      if amount != reserve.limit { @caught += 1 }
      @note(:corrected(reserve, amount))
      @line = Line { reserve, amount: reserve.limit, is_repeat: true }
    }
    else => {}
  }
}

// She pays no heed to what's allowed, but the odds usually take her to the end of the procedure.
fn careless_action(edit rng: random.Rng, loss: Int) -> Action {
  if rng.below(1000) == 0 { return :abandon }
  match rng.below(200) {
    0..=6 => :pause
    7..=10 => :ask_to_end
    11..=40 => :resume
    41..=50 => :confirm_loss(loss + rng.below(3) - 1)
    51..=80 => :confirm_loss(loss)
    81..=140 => :call(Reserve.all[rng.below(Reserve.all.size)])
    141..=175 => :confirm_readback
    176..=187 => :correct_readback
    else => :declare
  }
}

fn expect_same_board(drill: Drill, model: Model) {
  expect drill.is_paused == model.is_paused and drill.knows_loss() == model.knows_loss
  expect drill.delivered(drill.now) == model.plants.sum(plant => plant.output)
  expect plans.cost_so_far(drill) == model.bill
  expect drill.ordered() == model.plants.sum(plant => plant.counted())
  for plant in model.plants {
    expect standing.of(drill, plant.reserve) == plant.standing(model.time_left)
  }
}

fn Model.late_calls(self) -> List<Text> {
  @plants.filter_map(plant => {
    called_at = (try @log.first_where(entry => entry.event == :called(plant.reserve))).at
    was_ever_open = plant.late_by <= called_at
    if plant.late_by <= 0 or plant.is_excused or not (was_ever_open and plant.falls_short) {
      return none
    }

    lateness = "{plant.late_by / 10}.{plant.late_by % 10} s"
    "You called {plant.reserve.title} {lateness} after its last call."
  })
}

fn expect_same_record(drill: Drill, model: Model) {
  expect drill.journal.entries == model.log
  expect drill.journal.spans.flat_map(it => List.filled(it.length, it.activity)) == model.ticks
  expect debrief.own_time(drill)
    == model.ticks.count(it => it is not :listening | :repeating | :waiting)
  expect debrief.catches(drill) == (model.caught, model.caught + model.missed)
  expect debrief.outcome(drill) == (model.outcome else Outcome.ended)
  findings = debrief.findings(drill).map(finding => finding.text)
  expect findings.filter(text => text.ends_with("last call.")).sorted() == model.late_calls()
}

// Makes each move on the drill that a link gives, and then waits for that many ticks.
fn play_link(query: Str, moves: [(Action, Int)]) -> Drill {
  parts = Map.of(query.split('&').list(), part => (part.cut('=').0, part.cut('=').1 else ""))
  exercise = addresses.parse_exercise(parts["?exercise"]) else panic("the exercise can't be read")
  seed = parts["seed"].to_int() else panic("the seed can't be read")
  failure = failures.parse(parts.get("fail") else "")
  var drill = Drill(incidents.draw(exercise, seed), failure: failure)
  for (action, ticks) in moves {
    drill.act(action)
    for _ in 0..ticks { drill.tick() }
  }

  drill
}

// Plays one drill on both, and goes on acting after it's over. She leaves the three dearest plants
// alone until `saves_until`.
fn play(exercise: Exercise, seed: Int, failure: Failure? = none, saves_until: Int = 0) -> Model {
  incident = incidents.draw(exercise, seed)
  var drill = Drill(incident, failure: failure), model = Model(incident, failure)
  var rng = random.stream(seed, 1), moves = List<(Action, Int)>()
  for _ in 0..400 {
    var action = careless_action(edit rng, model.loss)
    if drill.now < saves_until and action is :call(reserve) {
      action = :call(Reserve.all[Int(reserve) % 3])
    }

    drill.act(action)
    model.act(action)
    expect_same_board(drill, model)

    // These often end just before a readback, or right on it.
    waits = [0, 0, 1, 1, 39, 40]
    ticks = waits[rng.below(waits.size)]
    moves.push((action, ticks))
    for _ in 0..ticks {
      drill.tick()
      model.tick()
    }
  }

  expect_same_record(drill, model)

  // Its link and the same moves give the same record, and that has the same link.
  query = addresses.query_for(drill)
  again = play_link(query, moves)
  expect_same_record(again, model)
  expect again.incident == incident and addresses.query_for(again) == query

  // It's the same drill after a reload, which pauses it in place of any question about ending.
  restored = json.decode<Transcript>(json.encode(Transcript(drill))).replay()
  if model.is_asking { model.act(:resume) }
  model.act(:pause)
  expect_same_record(restored, model)
  expect restored.stage == drill.stage and restored.orders == drill.orders
  model
}

test "any drill agrees with the model" (exercise: Exercise, seed: Int) {
  set_time_limit(120s)
  _ = play(exercise, seed)
}

test "the careless trainee comes to every ending, activity and kind of readback" {
  set_time_limit(120s)
  played = List.filled_by(40, seed => play(Exercise.all[seed % Exercise.all.size], seed))
  for outcome in Outcome.all { expect played.any(model => model.outcome == outcome) }
  for activity in Activity.all { expect played.any(model => model.ticks.has(activity)) }
  expect played.any(model => model.caught > 0) and played.any(model => model.missed > 0)
  expect played.any(model => model.log.any(entry => entry.event is :called_back(_)))
  expect played.any(model => model.outcome is not none and model.line is not none)
}

fn any_failure(seed: Int) -> Failure {
  var rng = random.stream(seed, 2)
  reserve = Reserve.all[rng.below(Reserve.all.size)]
  Failure {
    reserve,
    amount: if rng.below(4) == 0 { 0 } else { 10 * rng.below(reserve.limit / 10) },
  }
}

test "any drill with a failure agrees with the model" (exercise: Exercise, seed: Int) {
  set_time_limit(120s)
  _ = play(exercise, seed, failure: any_failure(seed))
}

// These are the plants whose failures meet the call backs.
test "a misheard plant that's set to fail near its wrong amount agrees with the model" {
  set_time_limit(120s)
  var logs = List<List<Event>>()
  for seed in 0..40 {
    for reserve, wrong in incidents.draw(:runback, seed).slips {
      amount = min(wrong / 10 * 10 + 10 * (seed % 3 - 1), reserve.limit - 10)
      logs.push(play(:runback, seed, failure: Failure { reserve, amount }).log.map(it => it.event))
    }
  }

  // Some fail as their call back is confirmed.
  expect logs.any(log => {
    at = log.find_where(event => event is :failed(_)) else return false
    :failed(failure) = log[at] else return false
    log[at - 1] == :confirmed(failure.reserve, failure.reserve.limit)
      and log.has(:called_back(failure.reserve))
  })
}

test "a trainee who saves the dear plants until late agrees with the model" {
  set_time_limit(120s)
  cheap = failures.possible_in([Reserve.aldermoor, :brackwater, :corran])
  played = List.filled_by(150, seed => {
    play(:single_trip, seed, failure: cheap[seed % cheap.size], saves_until: 900 + 5 * seed)
  })

  // The failure excuses some of her late calls, and in some of those drills not all.
  excused = played.filter(model => model.plants.any(it => it.is_excused and it.falls_short))
  expect excused.size >= 10 and excused.any(model => not model.late_calls().is_empty())
}
