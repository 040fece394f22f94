// Short ways for tests to write times and figures.
import ./ledger { Amount, Stamp, Version }

pub fn hour(number: Int) -> Moment { Moment.epoch() + 1h * number }

pub fn stamp() -> Stamp { Stamp { by: "ed", at: hour(100) } }

pub fn version(amount: Str, as_of_hour: Int) -> Version {
  Version {
    amount: Amount.read(amount) else panic("the test's amount is valid"),
    as_of: hour(as_of_hour),
    source: "council",
    logged: stamp(),
  }
}
