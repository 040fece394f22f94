import ./samples { hour, version }

// 12 roads were closed at 09:00, and 15 at 12:00.
fn twelve_then_fifteen() -> Ledger {
  var ledger = Ledger.new()
  ledger.add("roads", version("12", 9))
  _ = ledger.update("roads", version("15", 12))
  ledger
}

fn Ledger.roads(self, timing: Timing, pin: Size? = none) -> Text? {
  id = try @version_of(Reference { name: "roads", pin }, timing)
  "{id} {(try @version("roads", id)).amount}"
}

test "an update holds from its own time on" {
  ledger = twelve_then_fifteen()
  expect ledger.roads(:stated(hour(8))) is none
  expect ledger.roads(:stated(hour(each(9, 11)))) == "v1 12"
  expect ledger.roads(:stated(hour(12))) == "v2 15"
  expect ledger.roads(:latest) == "v2 15"
  expect ledger.roads(:latest, pin: 0) == "v1 12"
  expect ledger.roads(:latest, pin: 2) is none
}

test "a minute takes in its last instant, and not the next minute's first" {
  var ledger = twelve_then_fifteen()
  _ = ledger.update("roads", Version { ..version("18", 12), as_of: hour(12) + 1m })
  expect ledger.roads(:minute(hour(12) - 1m)) == "v1 12"
  expect ledger.roads(:minute(hour(12))) == "v2 15"
  _ = ledger.update("roads", Version { ..version("17", 12), as_of: hour(12) + 1m - 1us })
  _ = ledger.update("roads", Version { ..version("16", 12), as_of: hour(12) + 30s })
  expect ledger.roads(:minute(hour(12))) == "v4 17"
  expect ledger.roads(:stated(hour(12))) == "v2 15"
}

test "a correction changes the past, and leaves later reports alone" {
  var ledger = twelve_then_fifteen()
  _ = ledger.correct("roads", 0, version("10", 9))
  expect ledger.roads(:stated(hour(10))) == "v1.1 10"
  expect ledger.roads(:logged(1)) == "v1.1 10"
  expect ledger.roads(:latest) == "v2 15"
  expect ledger.version("roads", VersionId { report: 0, corrections: 0 })?.amount.written == "12"
}

test "an update that's logged late only counts for a stated time" {
  var ledger = twelve_then_fifteen()
  _ = ledger.update("roads", version("13", 10))
  expect ledger.roads(:stated(hour(11))) == "v3 13"
  expect ledger.roads(:logged(1)) == "v1 12"
  expect ledger.roads(:latest) == "v2 15"
}

test "a correction can mend a report's time" {
  var ledger = twelve_then_fifteen()
  _ = ledger.correct("roads", 1, version("15", 8))
  expect ledger.roads(:latest) == "v1 12"
  expect ledger.roads(:stated(hour(8))) == "v2.1 15"
}

test "what's refused changes nothing" {
  var ledger = twelve_then_fifteen()
  expect ledger.add("roads", version("1", 13)) fails :name_taken(_)
  expect ledger.add("homes", version("1", 101)) fails :in_future
  expect ledger.update("homes", version("1", 13)) fails :no_figure(_)
  expect ledger.update("roads", version("1", 9)) fails :same_time(_, 0)
  expect ledger.correct("roads", 0, version("1", 12)) fails :same_time(_, 1)
  expect ledger.correct("roads", 2, version("1", 13)) fails :no_report(_, 2)
  expect ledger == twelve_then_fifteen()
}
