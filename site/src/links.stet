// What an address says of a drill, as in "?exercise=short-notice&seed=7&fail=C60".
import ./drill { Drill }
import ./failures { Failure, Switch }
import ./incidents { Exercise }

// A part is none if the address lacks it, or has a value that's ignored.
pub data Link { exercise: Exercise? = none, seed: Int? = none, failure: Failure? = none }

table code_for(exercise: Exercise) -> Str {
  :single_trip  => "single-trip"
  :runback      => "trip-and-runback"
  :short_notice => "short-notice"
  :unannounced  => "unannounced"
}

pub fn parse_exercise(code: Str) -> Exercise? {
  Exercise.all.first_where(exercise => code == code_for(exercise))
}

expect ["single-trip", "trip-and-runback", "short-notice", "unannounced"].filter_map(parse_exercise)
  == [Exercise.single_trip, :runback, :short_notice, :unannounced]

// The query that gives this drill again. It leaves out a failure that hasn't happened, since
// nothing on the record may give that away.
pub fn query_for(drill: Drill) -> Href {
  (exercise, seed) = (code_for(drill.incident.exercise), drill.incident.seed)
  match drill.failure() {
    some(failure) => "?exercise={exercise}&seed={seed}&fail={failure.code()}"
    none => "?exercise={exercise}&seed={seed}"
  }
}

// The switch as it's saved under this link.
pub fn Link.switch(self, is_on: Bool) -> Switch {
  Switch { is_on, link: @failure, link_exercise: @exercise, link_seed: @seed }
}

// No two links save the same switch, so a new one is never taken for a reload.
pub proof fn switches_differ(first: Link, second: Link, is_on: Bool) {
  claim (first.switch(is_on) == second.switch(is_on)) == (first == second)
  claim first.switch(is_on).is_on == is_on
}

// Whether opening this link counts as a reload of the one that the switch was saved under.
pub fn Link.is_reload(self, saved: Switch) -> Bool {
  saved.link == @failure
    and (@exercise is none or (saved.link_exercise == @exercise and saved.link_seed == @seed))
}

// Whether the switch is on when this link opens the briefing.
pub fn Link.may_fail(self, saved: Switch) -> Bool {
  // A reload keeps her choice.
  claim if saved == @switch(saved.is_on) { result == saved.is_on }

  // Under a new link with an exercise, it's on just if that has a failure, whatever the tab had.
  claim if @exercise is not none and saved != @switch(saved.is_on) {
    result == (@failure is not none)
  }

  // Without an exercise, only another failure makes a link new.
  claim if @exercise is none {
    result == if saved.link == @failure { saved.is_on } else { @failure is not none }
  }

  if @is_reload(saved) { saved.is_on } else { @failure is not none }
}
