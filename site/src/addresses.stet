// What an address says of a drill, as in "?exercise=short-notice&seed=7&fail=C60".
import format { Flat }
import json { Json }
import ./drill { Drill }
import ./failures { Failure }
import ./incidents { Exercise }

// A part is none if the address lacks it, or has a value that's ignored.
pub data Address { failure: Failure? = none, exercise: Exercise? = none, seed: Int? = none }

// Tabs have already saved addresses under these names.
pub Address is Json {
  failure as "link"
  exercise as "link_exercise"
  seed as "link_seed"
}

// The switch "A plant may fail", with the address that it's saved under. That tells a reload from a
// new link, whatever she has chosen since.
pub data Switch { is_on: Bool = false, address: Flat<Address> = Flat(Address {}) }

pub Switch is Json

pub fn Switch.new(is_on: Bool, address: Address) -> Switch {
  // The claims on what a tab keeps rely on getting both back.
  claim result.is_on == is_on and result.saved_under() == address

  Switch { is_on, address: Flat(address) }
}

pub fn Switch.saved_under(self) -> Address { @address.value }

table code_for(exercise: Exercise) -> Str {
  :single_trip  => "single-trip"
  :runback      => "trip-and-runback"
  :short_notice => "short-notice"
  :unannounced  => "unannounced"
}

pub fn parse_exercise(code: Str) -> Exercise? {
  Exercise.all.first_where(exercise => code == code_for(exercise))
}

expect ["single-trip", "trip-and-runback", "short-notice", "unannounced"].filter_map(parse_exercise)
  == [Exercise.single_trip, :runback, :short_notice, :unannounced]

// The query that gives this drill again. It leaves out a failure that hasn't happened, since
// nothing on the record may give that away.
pub fn query_for(drill: Drill) -> Href {
  (exercise, seed) = (code_for(drill.incident.exercise), drill.incident.seed)
  match drill.failure() {
    some(failure) => "?exercise={exercise}&seed={seed}&fail={failure.code()}"
    none => "?exercise={exercise}&seed={seed}"
  }
}
