// Posts and stretches, which have times of their own.
import server/scenarios { write_file }
import ./newsroom { in_newsroom, listed, ok, refused }
import ./stories { recap, twelve_roads }

test "a post is overtaken, and only the rest of a live page needs an update" with scenarios {
  in_newsroom(() => {
    blog = "[[post 09:00]]\n[[12|roads]] are shut.\n[[end]]\nNow [[12|roads]]."
    expect ok("publish blog - --live", blog) == "blog is a live page, with 2 tagged passages.\n"
    _ = ok("update roads 15 --source police{each("", " --as-of 09:30")}")
    expect listed() == "U2"
    expect ok("report --overtaken").contains("-   blog, post 09:00, line 2: [12] are shut.\n")
    expect ok("history roads").contains("used by blog, post 09:00, line 2: 12\n")
    _ = ok("publish blog -", input: "Now [[15|roads]].")
    _ = ok("correct roads 10 --version 1 --source council")
    expect ok("report").contains("C1  blog, post 09:00, line 2 (since taken out): [12] are")
  })
}

test "a post keeps its time, even if it had no tags, until it's taken out" with scenarios {
  in_newsroom(() => {
    _ = ok("publish blog -{each("", " --live")}", input: "[[post a]] Rain.")
    _ = ok("update roads 15 --source police")
    blog = "[[post b]] [[15|roads]]\n[[post a]] [[12|roads]]"
    _ = ok("publish blog -{each("", " --live", " --as-of 08:00")}", blog)
    _ = ok("correct roads 10 --version 1 --source council")
    expect listed() == "C2"
    _ = ok("publish blog -", input: "[[post b]] [[15|roads]]")
    expect refused(1, "publish blog -", input: "[[post a]] [[10|roads]]").contains("roads v2 = 15")
  })
}

test "a draft's posts follow the latest figures until they're published" with scenarios {
  in_newsroom(() => {
    _ = ok("draft blog -{each("", " --as-of 10:00")}", input: "[[post a]] [[12|roads]]")
    expect ok("update roads 15 --source police").contains("D1  blog, post a, line 1 (draft): [12]")
    expect refused(1, "publish blog -", input: "[[post a]] [[12|roads]]").contains("isn't true")
    _ = ok("publish blog -", input: "[[post a]] [[15|roads]]")
  })
}

test "marks don't stand in for tags" with scenarios {
  in_newsroom(() => {
    _ = ok("publish blog - --live", input: "[[post a]] [[12|roads]]")
    expect refused(1, "publish blog -", input: "[[post a]] 12").contains("--untagged")
    expect ok("publish blog - --untagged", input: "[[post a]] 12").contains("0 tagged passages")
  })
}

test "a label that's used twice is refused, with its line" with scenarios {
  in_newsroom(() => {
    blog = """
      [[post 09:00]]
      Still [[12|roads]] roads are shut.
      [[post  09:00]]
      So far [[12|roads]] roads are shut.
      """
    expect refused(2, each("publish blog - --live", "draft blog -", "plain -"), blog)
      == "line 3: there's a post 09:00 already, so give this one another label"
  })
}

test "a live blog is followed through its posts and stretches" with scenarios {
  in_newsroom(() => {
    write_file("figures.json", twelve_roads)
    first = "[[post 09:00]]\nSo far [[12|roads]] roads are shut.\n"
    expect ok("publish blog - --live", input: "Now [[12|roads]] roads are shut.\n{first}")
      == "blog is a live page, with 2 tagged passages.\n"
    expect ok("update roads 15 --source Police --as-of '2026-11-03 12:30'") == """
      roads v2 is 15 as of 2026-11-03 12:30.

      New live updates needed: 1
      U1  blog, line 1 (live): Now [12] roads are shut.
          used:  roads v1 = 12 (County)
          now:   roads v2 = 15 (Police)

      """
    blog = """
      Now [[15|roads]] roads are shut.
      [[post 13:00]]
      It's [[15|roads]], up from [[as of 2026-11-03 10:00]][[12|roads]][[end]] at 10am.
      That's [[more than a dozen|roads]].
      {first}
      """
    expect ok("publish blog -", blog) == "blog is a live page, with 5 tagged passages.\n"
    late = """
      C5  blog, post 13:00, line 3: It's 15, up from [12] at 10am.
          used:  roads v1 = 12 (County), as of 2026-11-03 10:00
          right: roads v3 = 14 (Highways)
      """
    expect ok("update roads 14 --source Highways --as-of '2026-11-03 08:45'") == """
      roads v3 is 14 as of 2026-11-03 08:45.
      The latest is still v2, which is 15 as of 2026-11-03 12:30.

      New corrections needed: 1
      {late}

      """
    wrong = """
      C3  blog, line 1 (live): Now [15] roads are shut.
          used:  roads v2 = 15 (Police)
          right: roads v2.1 = 16 (Police)
      C4  blog, post 13:00, line 3: It's [15], up from 12 at 10am.
          used:  roads v2 = 15 (Police)
          right: roads v2.1 = 16 (Police)
      """
    expect ok("correct roads 16 --source Police") == """
      roads v2.1 is 16 as of 2026-11-03 12:30, correcting 15.

      New corrections needed: 2
      {wrong}

      """
    expect ok("report --overtaken") == """
      Corrections needed: 3
      {wrong}
      {late}

      Live updates needed: 1
      U1  blog, line 1 (since taken out): Now [12] roads are shut.
          used:  roads v1 = 12 (County)
          now:   roads v2.1 = 16 (Police)

      Stale drafts: 0

      Overtaken by events, no action needed: 1
      -   blog, post 09:00, line 6: So far [12] roads are shut.
          used:  roads v1 = 12 (County)
          now:   roads v2.1 = 16 (Police)

      """
    expect ok("plain -", input: "{blog}[[end]]\nSend us your pictures [end].\n") == """
      Now 15 roads are shut.
      It's 15, up from 12 at 10am.
      That's more than a dozen.
      So far 12 roads are shut.
      Send us your pictures [end].

      """
  })
}

test "show gives a stretch's time, and not its article's" with scenarios {
  in_newsroom(() => {
    write_file("figures.json", recap)
    expect ok("show recap") == """
      recap is published, as of 2026-11-03 10:00, with 2 tagged passages.

      recap, line 1: Some [12] roads are shut.
        used:  roads v1 = 12 (County highways)
        filed: by ed at 2026-11-03 10:05

      recap, line 2: At 9am [a dozen] were shut.
        used:  roads v1 = 12 (County highways), as of 2026-11-03 09:00
        filed: by ed at 2026-11-03 10:05

      """
  })
}

fn used_line(output: Str) -> Text {
  (output.cut_text("used:  ").1 else panic("it shows a passage")).cut('\n').0
}

test "show gives a time as the lists do, for a stretch and for nothing else" with scenarios {
  in_newsroom(() => {
    command = each("draft a -", "publish a - --anyway", "publish a - --anyway --live")
    time = each("", " --as-of 11:00")
    stretch = each("", "[[as of 2027-01-09 10:00]]", "[[as of 2027-01-09T11:00:30+01:00]]")
    reply = ok("{command}{time}", input: "{each("", "[[post a]]")}{stretch} [[13|roads]]")
    expected: Text = if stretch.is_empty() { "roads v1 = 12 (council)" } else { used_line(reply) }
    expect used_line(ok("show a")) == expected
  })
}

const london = "TZ=GMT0BST,M3.5.0/1,M10.5.0"

test "a published mark keeps its moment in another time zone, and a draft's doesn't"
    with scenarios {
  in_newsroom(() => {
    _ = ok("update roads 15 --source police --as-of 12:00")
    (bare, tagged) = ("[[as of 2027-01-09 13:00]]", "[[as of  2027-01-09 13:00]] [[15|roads]]")
    _ = ok("draft blog -", bare)
    expect refused(1, "TZ=EET-2 publish blog -", tagged).contains("but roads v1 = 12")

    // The clocks in London showed this time twice.
    autumn = "[[as of 2026-10-25 01:30]]"
    _ = ok("publish blog -", autumn + bare)
    _ = ok("{each("TZ=EET-2", "TZ=HST10", london)} publish blog -", autumn + tagged)

    // Once it's been left out of an edition, it's read afresh.
    _ = ok("publish blog - --untagged", input: "Rain.")
    expect refused(1, "TZ=EET-2 publish blog -", tagged).contains("but roads v1 = 12")
  })
}

test "a mark whose time can't be used is refused, with its line" with scenarios {
  in_newsroom(() => {
    command = each("publish blog - --anyway", "draft blog -", "plain -")
    (time, reason) = each(
      ("10:00", "isn't a date and a time"),
      ("2026-10-25 01:30", "twice"),
      ("2026-03-29 01:30", "skipped"),
    )
    message = refused(2, "{london} {command}", input: "Rain.\n[[as of {time}]]")
    expect message.starts_with("line 2: ") and message.contains(reason)
  })
}

test "a mark can't be filed before its time" with scenarios {
  in_newsroom(() => {
    blog = "Rain.\n[[as of 2027-01-09 19:00]]"
    expect refused(1, each("publish blog - --anyway", "draft blog -"), blog)
      == "line 2: copy can't be as of a time that's still to come"
    expect ok("plain -", blog) == "Rain.\n"
  })
}

test "the advice for a tag under marks names the as of mark" with scenarios {
  in_newsroom(() => {
    mark = each("[[post a]]", "[[as of 2027-01-09 10:00]]")
    _ = ok("publish blog -", mark)
    _ = ok("add homes 5 --source council")
    expect refused(1, "publish blog -", input: "{mark}\n[[11|roads]] are shut.") == """
      this copy isn't true of the time that it speaks of:
        line 2: [11] are shut.
          but roads v1 = 12 (council)
      Mend it, give its time with an [[as of TIME]] mark, or add --anyway if it has gone out like this.
      """
    expect refused(1, "publish blog -", input: "{mark}\n[[5|homes]]")
      == "line 2: homes has no report for the time that this copy speaks of, which an"
        + " [[as of TIME]] mark sets"
    expect refused(1, "publish blog -", input: "[[5|homes]] {mark}").ends_with("which --as-of sets")
    expect refused(1, "publish blog -", input: "[[11|roads]] {mark} [[12|roads]]")
      .contains("with --as-of, or")
    expect refused(1, "publish blog -", input: "[[11|roads]] {mark} [[11|roads]]")
      .contains("with an [[as of TIME]] mark (or --as-of, outside posts and stretches), or")
  })
}
