// The ways in which a called plant can fail.
import ./reserves { Reserve }

// A plant, and the MW that it can't pass. At 0 it fails to start.
pub data Failure { reserve: Reserve, amount: Size }
  where amount % 10 == 0 and amount < reserve.limit

// As in "Corran stuck at 60 MW".
pub fn Failure.summary(self) -> Text {
  "{@reserve.title} {if @amount == 0 { "failed to start" } else { "stuck at {@amount} MW" }}"
}

// Every amount at which one of these plants could fail.
pub fn possible_in(plants: [Reserve]) -> List<Failure> {
  plants.flat_map(reserve => List.filled_by(reserve.limit.ceil_div(10), i => Failure {
    reserve,
    amount: 10 * i,
  }))
}

// As an address gives it, as in "C60".
pub fn Failure.code(self) -> Text { "{@reserve.letter()}{@amount}" }

pub fn parse(code: Str) -> Failure? {
  possible_in(Reserve.all).first_where(it => code == it.code())
}

expect parse("C60") == Failure { reserve: :corran, amount: 60 }
expect possible_in(Reserve.all).all(failure => parse(failure.code()) == failure)
expect ["A0", "C130", "F120"].all(code => parse(code) is not none)

expect ["C140", "C65", "G0", "c60", "C", "", "60", "C-10", "C+60", "C060", "C60 "].all(
  code => parse(code) is none
)
