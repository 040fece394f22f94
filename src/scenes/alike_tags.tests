// Telling apart tags that are spelled alike, from one edition to the next.
import server/scenarios
import ./newsroom { in_newsroom, listed, ok, refused }

test "mending the first of two tags that are alike leaves the second as it was" with scenarios {
  in_newsroom(() => {
    _ = ok("publish a -", input: "[[12|roads]] are shut.\nDrivers face [[12|roads]] diversions.")
    _ = ok("correct roads 10 --source mayor")
    _ = ok("publish a -", input: "[[10|roads]] are shut.\nDrivers face [[12|roads]] diversions.")
    expect ok("report").lines().filter(line => line.contains(" a, ")) == [
      "C1  a, line 1 (since taken out): [12] are shut.",
      "C2  a, line 2: Drivers face [12] diversions.",
    ]
    expect refused(1, "resolve C2 --note mended").starts_with("C2 is still untrue")
    _ = ok("resolve C1 --note mended")
  })
}

test "a decision to keep one sentence doesn't pass to another with the same tag" with scenarios {
  in_newsroom(() => {
    _ = ok("publish a - --live", input: "She said [[12|roads]].\nNow [[12|roads]] are shut.")
    _ = ok("update roads 15 --source police")
    _ = ok("resolve U1 --keep --note 'a quote'")
    _ = ok("publish a -", input: "Now [[12|roads]] are shut.")
    expect refused(1, "resolve U2 --note mended").starts_with("U2 is still untrue")
  })
}

// Pairs of sentences whose tags are hard to tell apart.
table Lookalikes | dawn: Str                                 | now: Str {
  wrapped        | "At dawn the county had\n[[12|roads]] roads shut."
    | "Right now it has\n[[12|roads]] roads shut."
  times          | "At 6.30am [[12|roads]] roads were shut." | "At 11.30am [[12|roads]] roads were shut."
  far_ends       | "At dawn, said the county highways department in a statement, [[12|roads]] were shut."
    | "Right now, said the county highways department in a statement, [[12|roads]] were shut."
  abbreviated    | "At dawn in St. Ives: [[12|roads]] roads shut."
    | "Right now in St. Ives: [[12|roads]] roads shut."
  hindi          | "सुबह ज़िले में कुल [[12|roads]] सड़कें बंद होने की खबर थी।\n\n"
    | "अभी ज़िले में कुल [[12|roads]] सड़कें बंद होने की खबर है।\n\n"
}

test "a keep doesn't pass to a sentence that looks like its own" with scenarios {
  in_newsroom(() => {
    pair = each(Lookalikes.all)
    _ = ok("publish p - --live", input: "{pair.dawn} {pair.now}")
    _ = ok("update roads 15 --source police")
    _ = ok("resolve U1 --keep --note history")
    _ = ok("publish p -", input: pair.now)
    expect listed() == "U2"
    expect refused(1, "resolve U2 --note 'Taken out'").starts_with("U2 is still untrue")
  })
}

test "a keep stays with its sentence when one that looks like it is mended" with scenarios {
  in_newsroom(() => {
    pair = each(Lookalikes.all)
    _ = ok("publish p - --live", input: "{pair.now} {pair.dawn}")
    _ = ok("update roads 15 --source police")
    _ = ok("resolve U2 --keep --note history")
    _ = ok("publish p -", input: "{pair.now.replace("12", "15")} {pair.dawn}")
    _ = ok("resolve U1 --note mended")
    expect listed() == ""
  })
}

test "a sentence that was right doesn't get the correction of one that looks like it"
    with scenarios {
  in_newsroom(() => {
    pair = each(Lookalikes.all)
    _ = ok("publish p - --live", input: pair.dawn)
    _ = ok("update roads 15 --source police")
    _ = ok("publish p - --anyway", input: "{pair.now}\n\n{pair.dawn}")
    expect ok("report").contains("C2  p, line {1 + Int(pair is :wrapped)} (live)")
  })
}

test "tags that only their order tells apart keep that order within a line" with scenarios {
  in_newsroom(() => {
    dawn = "At dawn [[12|roads]] roads were shut."
    _ = ok("publish p - --live", input: dawn)
    _ = ok("publish p -", input: "Now [[12|roads]] roads are shut. {dawn}")
    _ = ok("update roads 15 --source police")
    _ = ok("publish p -", input: "Tonight [[12|roads]] remain. Early on, [[12|roads]] had shut.")
    expect ok("report").contains("U2  p, line 1 (live): Tonight [12]")
  })
}

test "of two sentences that are just the same, it's the kept one that was taken out"
    with scenarios {
  in_newsroom(() => {
    sentence = "Still [[12|roads]] are shut.{each(" ", "\n\n")}"
    (top, bottom) = each(("", ""), ("Floods. ", "More soon."))
    (kept, other) = each(("U1", "U2"), ("U2", "U1"))
    _ = ok("publish p - --live", input: "{top}{sentence}{sentence}{bottom}")
    _ = ok("update roads 15 --source police")
    _ = ok("resolve {kept} --keep --note history")
    _ = ok("publish p -", input: "{top}{sentence}{bottom}")
    expect refused(1, "resolve {other} --note 'Taken out'").contains("is still untrue")
  })
}

test "a wrong sentence that's added above an overtaken one gets the correction" with scenarios {
  in_newsroom(() => {
    _ = ok("publish a - --live", input: "At dawn [[12|roads]] were shut.")
    _ = ok("update roads 15 --source police")
    page = "Now [[12|roads]] are shut.\nAt dawn [[12|roads]] were shut."
    expect ok("publish a - --anyway", input: page).contains("C2  a, line 1 (live): Now [12] are")
  })
}
