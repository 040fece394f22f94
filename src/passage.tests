import ./formula
import ./samples { hour, stamp, version }
import ./wording { Wording }

// At 09:00, 12 of 100 roads were closed.
fn twelve_of_a_hundred() -> Ledger {
  var ledger = Ledger.new()
  ledger.add("closed", version("12", 9))
  ledger.add("roads", version("100", 9))
  ledger
}

// A use in copy that speaks of 10:00.
fn said(wording: Str, source: Str) -> Usage {
  Usage {
    wording: Wording.read(wording) else panic("the test's wording is valid"),
    formula: formula.parse(source),
    timing: :stated(hour(10)),
    versions: [],
    rules: Rules {},
    filed: stamp(),
  }
}

// Returns the letter of each list that a passage with this use belongs on.
fn due(usage: Usage, place: Place, ledger: Ledger, rules: Rules = Rules {}) -> Text {
  passage = Passage { article: "a", usage, place, line: 1, excerpt: "" }
  Need.all.filter(need => passage.needs_editor(need, ledger, rules)).map(it => it.letter).join("")
}

test "an update overtakes an article, and calls for no correction" {
  var ledger = twelve_of_a_hundred()
  _ = ledger.update("closed", version("15", 12))
  usage = said("12%", "closed / roads")
  expect due(usage, each(:fixed, :replaced, :discarded), ledger) == ""
  expect usage.was_right(ledger) and not usage.is_true_at(ledger, :latest, Rules {})
  expect due(usage, :live, ledger) == "U"
  expect due(usage, :draft, ledger) == ""
  expect due(Usage { ..usage, timing: :latest }, :draft, ledger) == "D"
  expect due(said("more than 10%", "closed / roads"), :live, ledger) == ""
}

test "a correction reaches wording that it makes untrue, through either side of a share" {
  var ledger = twelve_of_a_hundred()
  _ = ledger.correct("roads", 0, version("110", 9))
  expect due(said("12%", "closed / roads"), each(:fixed, :live, :replaced), ledger) == "C"
  expect due(said("12%", "closed / roads"), :discarded, ledger) == ""
  expect due(said("more than 10%", "closed / roads"), :fixed, ledger) == ""
  expect due(said("12", "closed"), :fixed, ledger) == ""
}

test "a live page that was wrong needs an update too once the figure moves on" {
  var ledger = twelve_of_a_hundred()
  _ = ledger.update("closed", version("15", 12))
  expect due(said("11", "closed"), :live, ledger) == "CU"
}

test "being right later doesn't excuse being wrong at the time" {
  var ledger = twelve_of_a_hundred()
  _ = ledger.update("closed", version("15", 12))
  expect due(said("15", "closed"), :live, ledger) == "C"
}

test "stricter house rules call for an update, but not a correction" {
  expect due(said("nearly 13", "closed"), :live, twelve_of_a_hundred(), Rules { nearly: 5 }) == "U"
}

test "a share of nothing can't be right" {
  var ledger = twelve_of_a_hundred()
  _ = ledger.correct("roads", 0, version("0", 9))
  expect due(said("12%", "closed / roads"), :fixed, ledger) == "C"
}
