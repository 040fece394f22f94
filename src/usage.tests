import ./samples { hour, stamp, version }

// At 09:00, 12 of 100 roads were closed.
fn twelve_of_a_hundred() -> Ledger {
  var ledger = Ledger.new()
  ledger.add("closed", version("12", 9))
  ledger.add("roads", version("100", 9))
  ledger
}

// A use in copy that speaks of 10:00.
fn said(wording: Str, source: Str) -> Usage {
  Usage {
    wording: Wording.read(wording) else panic("the test's wording is valid"),
    formula: formula.parse(source),
    timing: :stated(hour(10)),
    versions: [],
    rules: Rules {},
    filed: stamp(),
  }
}

// Returns the letter of each need.
fn Usage.due(self, place: Place, ledger: Ledger, rules: Rules = Rules {}) -> Text {
  Need.all.filter(need => @needs(need, place, ledger, rules)).map(need => need.letter).join("")
}

test "an update overtakes an article, and calls for no correction" {
  var ledger = twelve_of_a_hundred()
  _ = ledger.update("closed", version("15", 12))
  usage = said("12%", "closed / roads")
  expect usage.due(each(:fixed, :replaced, :discarded), ledger) == ""
  expect usage.is_overtaken(ledger, Rules {})
  expect usage.due(:live, ledger) == "U"
  expect usage.due(:draft, ledger) == ""
  expect Usage { ..usage, timing: :latest }.due(:draft, ledger) == "D"
  expect said("more than 10%", "closed / roads").due(:live, ledger) == ""
}

test "a correction reaches wording that it makes untrue, through either side of a share" {
  var ledger = twelve_of_a_hundred()
  _ = ledger.correct("roads", 0, version("110", 9))
  expect said("12%", "closed / roads").due(each(:fixed, :live, :replaced), ledger) == "C"
  expect said("12%", "closed / roads").due(:discarded, ledger) == ""
  expect said("more than 10%", "closed / roads").due(:fixed, ledger) == ""
  expect said("12", "closed").due(:fixed, ledger) == ""
}

test "a live page that was wrong needs an update too once the figure moves on" {
  var ledger = twelve_of_a_hundred()
  _ = ledger.update("closed", version("15", 12))
  expect said("11", "closed").due(:live, ledger) == "CU"
}

test "being right later doesn't excuse being wrong at the time" {
  var ledger = twelve_of_a_hundred()
  _ = ledger.update("closed", version("15", 12))
  expect said("15", "closed").due(:live, ledger) == "C"
}

test "stricter house rules call for an update, but not a correction" {
  expect said("nearly 13", "closed").due(:live, twelve_of_a_hundred(), Rules { nearly: 5 }) == "U"
}

test "a share of nothing can't be right" {
  var ledger = twelve_of_a_hundred()
  _ = ledger.correct("roads", 0, version("0", 9))
  expect said("12%", "closed / roads").due(:fixed, ledger) == "C"
}
