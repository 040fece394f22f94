// Copy that states a time with no seconds.
import server/scenarios { move_clock, write_file }
import ./newsroom { in_newsroom, listed, ok, refused }
import ./stories { busy_minute }

test "copy that states a minute speaks of the latest report within it" with scenarios {
  in_newsroom(() => {
    write_file("figures.json", busy_minute)
    expect ok(
      "publish morning - --as-of '2026-11-03 10:45'",
      input: "At 10.45am [[15|roads]] roads were shut.\n",
    ) == "morning is published, as of 2026-11-03 10:45, with 1 tagged passage.\n"
    expect refused(
      1,
      "publish ahead - --as-of '2026-11-03 10:45'",
      input: "At 10.45am [[18|roads]] roads were shut.\n",
    ).contains("roads v3 = 15 (Police)")
    expect ok(
      "publish exact - --as-of '2026-11-03 10:45:30'",
      input: "Then [[14|roads]] roads were shut.\n",
    ) == "exact is published, as of 2026-11-03 10:45:30, with 1 tagged passage.\n"
    blog = """
      [[post noon]]
      [[as of 2026-11-03 11:20]]
      By 11.20am [[40|homes]] homes had flooded.
      [[as of 2026-11-03 10:45:00]]
      Earlier [[12|roads]] roads were shut.
      """
    expect ok("publish blog - --live", blog) == "blog is a live page, with 2 tagged passages.\n"
    expect ok(
      "draft recap - --as-of 2026-11-03T11:45+01:00",
      input: "By then [[15|roads]] roads were shut.\n",
    ) == "recap is a draft, as of 2026-11-03 10:45, with 1 tagged passage.\n"
    expect ok("correct roads 16 --version 3 --source Police") == """
      roads v3.1 is 16 as of 2026-11-03 10:45:42, correcting 15.

      New corrections needed: 1
      C1  morning, line 1: At 10.45am [15] roads were shut.
          used:  roads v3 = 15 (Police), as of 2026-11-03 10:45
          right: roads v3.1 = 16 (Police)

      New stale drafts: 1
      D5  recap, line 1 (draft): By then [15] roads were shut.
          used:  roads v3 = 15 (Police), as of 2026-11-03 10:45
          right: roads v3.1 = 16 (Police)

      """
    expect ok("publish morning -", input: "At 10.45am [[16|roads]] roads were shut.\n")
      == "morning is published, as of 2026-11-03 10:45, with 1 tagged passage.\n"
    expect ok("list") == """
      roads  v4  18  as of 2026-11-03 10:46     County
      homes  v1  40  as of 2026-11-03 11:20:59  Council

      """
  })
}

test "a minute can be stated as soon as it has begun" with scenarios {
  in_newsroom(() => {
    _ = ok("add homes 40 --source council")
    command = each("publish a -", "draft a -")
    expect refused(1, "{command} --as-of {each("18:01", "18:00:59")}").contains("still to come")
    expect refused(1, "{command} --as-of 18:00:00", input: "[[40|homes]]").contains("no report")
    expect ok("{command} --as-of 18:00", input: "[[40|homes]]").contains("2027-01-09 18:00, with")
  })
}

test "a mark with no seconds states a minute, in this edition and the next" with scenarios {
  in_newsroom(() => {
    _ = ok("update roads 15 --source police")
    mark = each("[[as of 2027-01-09 18:00]]", "[[as of 2027-01-09T19:00+01:00]]")
    _ = ok("draft blog -", input: "{mark} [[15|roads]]")
    _ = ok("publish blog -", input: "{mark} [[15|roads]]")
    move_clock(1m)
    _ = ok("update roads 18 --source police --as-of 18:01")
    _ = ok("TZ=HST10 publish blog -", input: "{mark} [[15|roads]], or [[fifteen|roads]]")
    expect listed() == ""
    expect refused(1, "publish blog -", input: "{mark} [[18|roads]]").contains("roads v2 = 15")
  })
}

test "a late update corrects copy that states its minute, and no earlier one" with scenarios {
  in_newsroom(() => {
    _ = ok("publish minute - --as-of 10:45", input: "[[12|roads]]")
    _ = ok("publish exact - --as-of 10:45:00", input: "[[12|roads]]")
    _ = ok("update roads 18 --source police --as-of 10:46")
    expect listed() == ""
    _ = ok("update roads 15 --source police --as-of 10:45:59.999")
    expect listed() == "C1"

    // To drop the seconds is to state a new time.
    expect refused(1, "publish exact - --as-of 10:45", input: "[[12|roads]]").contains("v3 = 15")
  })
}

test "events that move on later in the minute only overtake what was published" with scenarios {
  in_newsroom(() => {
    stretch = "[[as of 2027-01-09 18:00]] [[12|roads]]"
    move_clock(20s)
    _ = ok("publish morning - --as-of 18:00", input: "[[12|roads]]")
    _ = ok("publish latest - --as-of 18:00 --live", input: "[[12|roads]] [[post a]] {stretch}")
    _ = ok("draft evening - --as-of 18:00", input: "[[12|roads]]")
    move_clock(each(22s, 1h))
    _ = ok("update roads 15 --source police --as-of 18:00:42")
    expect listed() == "U2 D4"
    expect ok("report").contains("no action needed: 2")

    // The report counts for every tag that's filed from now on.
    _ = ok("publish morning - --as-of 18:00", input: "[[12|roads]], and then [[15|roads]]")
    expect refused(1, "publish late - --as-of 18:00", input: "[[12|roads]]").contains("v2 = 15")

    // This one shows that they were wrong as they went out.
    _ = ok("update roads 14 --source police --as-of 18:00:10")
    expect listed() == "C1 C2 C3 U2 D4"
  })
}

test "wording that's published just ahead of its report is right for the minute" with scenarios {
  in_newsroom(() => {
    _ = ok("publish a - --as-of 18:00 --anyway", input: "[[15|roads]]")
    _ = ok("update roads 15 --source police")
    expect ok("resolve C1 --note 'it was right'") == "C1 is resolved.\n"
  })
}

test "a figure's own time is exact, even with no seconds" with scenarios {
  in_newsroom(() => {
    _ = ok("update roads 15 --source police --as-of 10:45")
    _ = ok("update roads 18 --source police --as-of 12:00")
    _ = ok("correct roads 18 --source police --as-of 11:00")
    (time, count) = each(("09:00:00", 12), ("10:45:00", 15), ("11:00:00", 18))
    _ = ok("publish a - --as-of {time}", input: "[[{count}|roads]]")
  })
}
