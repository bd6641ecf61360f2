// The ways in which a called plant can fail.
import ./reserves { Reserve }

// A plant, and the MW that it can't pass. At 0 it fails to start.
pub data Failure { reserve: Reserve, amount: Size }
  where amount % 10 == 0 and amount < reserve.limit

// As in "Corran stuck at 60 MW".
pub fn Failure.summary(self) -> Text {
  "{@reserve.title} {if @amount == 0 { "failed to start" } else { "stuck at {@amount} MW" }}"
}
