// These tests run the real command on a simulated machine.
import server/scenarios {
  check_all_or_nothing, check_concurrent, move_clock, read_file, write_file,
}
import ./scenes/newsroom { in_newsroom, listed, ok, refused }
import ./scenes/stories { before_minutes, busy_minute, first_layout, kept_page }
import ./scenes/stories { mixed_units, recap, twelve_roads }

test "a story that already has an ordinal still opens" with scenarios {
  in_newsroom(() => {
    _ = ok("draft a -", input: "[[12|roads]]")
    saved = read_file("figures.json") else panic("it has just been saved")
    write_file("figures.json", saved.replace(`"12"`, `"twenty-third"`))
    expect ok("show a").contains("roads v1 = twenty-third")
  })
}

test "a missing or damaged story isn't taken for an empty one" with scenarios {
  in_newsroom(() => {
    expect refused(2, "--story other.json list").starts_with("there's no story here")
    write_file("figures.json", "\{")
    expect refused(2, "add homes 1 --source x").starts_with("the story's file is damaged")
  })
}

test "a story whose parts don't agree is refused as damaged" with scenarios {
  (intact, broken) = each(
    (`"formula":"roads"`, `"formula":"s"`),
    (`"versions":[{"report":0,"corrections":0}]`, `"versions":[]`),
    (`"article":"a"`, `"article":"b"`),
    (`"report_count":1`, `"report_count":0`),
    (`"report_count":1`, `"report_count":2`),
    (`"serial":0`, `"serial":1`),
    (`"place":"fixed"`, `"place":"live"`),
    (`"fixed","timing":{"logged":1}`, `"fixed","timing":"latest"`),
    (`"roads","timing":{"logged":1}`, `"roads","timing":{"logged":2}`),
    (`"figures":{`, `"figures":{"homes":[],`),
  )
  in_newsroom(() => {
    _ = ok("publish a -", input: "[[12|roads]]")
    saved = read_file("figures.json") else panic("it has just been saved")
    write_file("figures.json", saved.replace(intact, broken))
    expect refused(2, "report").starts_with("the story's file is damaged")
  })
}

test "a blog whose parts don't agree is refused as damaged" with scenarios {
  (intact, broken) = each(
    (`"posts":{"a":1,"b":1}`, `"posts":{"b":1}`),
    (`"posts":{"a":1,"b":1}`, `"posts":{"a":0,"b":1}`),
    (`"posts":{"a":1,"b":1}`, `"posts":{"a":1,"b":2}`),
    (`10:00":"2027-01-09T10`, `10:00":"2027-01-09T11`),
    (`"place":"fixed"`, `"place":"live"`),
    (`"post":"gone"`, `"stretch":"gone"`),
  )
  in_newsroom(() => {
    _ = ok("publish a - --live", input: "[[post gone]] [[12|roads]]")
    blog = "[[post a]] [[12|roads]] [[as of 2027-01-09 10:00]] [[12|roads]] [[post b]]"
    _ = ok("publish a -", blog)
    saved = read_file("figures.json") else panic("it has just been saved")
    write_file("figures.json", saved.replace(intact, broken))
    expect refused(2, "report").starts_with("the story's file is damaged")
  })
}

test "a story that the first version saved is read, and saved again unchanged" with scenarios {
  in_newsroom(() => {
    write_file("figures.json", first_layout)
    expect listed() == "C1 D3"
    _ = ok("rules --beyond 50")
    expect read_file("figures.json") == first_layout.utf8()
  })
}

test "a keep has lapsed if its wording was true again when it was saved" with scenarios {
  in_newsroom(() => {
    write_file("figures.json", kept_page.replace(`"amount":"1"`, `"amount":"0"`))
    _ = ok("update deaths 1 --source Coroner")
    expect listed() == "U1"
  })
}

test "an older story's keep lasts just while its sentence is seen to be the same" with scenarios {
  in_newsroom(() => {
    write_file("figures.json", kept_page)
    (page, ids) = each(
      ("[[No|deaths]] deaths have been reported.", ""),
      ("Floods. [[No|deaths]] deaths have\nbeen reported. More soon.", ""),
      ("[[No|deaths]] deaths have been confirmed.", "U1"),
      ("Police say\n[[No|deaths]] deaths have been reported.", "U1"),
      ("[[No|deaths]] deaths have been reported, say police.", "U1"),
    )
    _ = ok("publish latest -", page)
    expect listed() == ids
  })
}

test "a story still loads after a value of over 5,000 digits is resolved" with scenarios {
  in_newsroom(() => {
    _ = ok("add drops {"9".repeat(2600)} --source x")
    _ = ok("publish a - --anyway", input: "[[1|drops * drops]] [[1|1 / drops / drops]]")
    _ = ok("resolve C1 C2 --keep --note x")
    _ = ok("update roads 15 --source police")
    expect listed() == ""
  })
}

test "a story that mixes units opens, and its copy is listed at the next change" with scenarios {
  in_newsroom(() => {
    write_file("figures.json", mixed_units)
    expect refused(1, "update cost '$13m' --source Council").starts_with("cost is £12m, and")
    _ = ok("update cost £13m --source Council")
    expect listed() == "C1"
  })
}

test "a post is overtaken, and only the rest of a live page needs an update" with scenarios {
  in_newsroom(() => {
    blog = "[[post 09:00]]\n[[12|roads]] are shut.\n[[end]]\nNow [[12|roads]]."
    expect ok("publish blog - --live", blog) == "blog is a live page, with 2 tagged passages.\n"
    _ = ok("update roads 15 --source police{each("", " --as-of 09:30")}")
    expect listed() == "U2"
    expect ok("report --overtaken").contains("-   blog, post 09:00, line 2: [12] are shut.\n")
    expect ok("history roads").contains("used by blog, post 09:00, line 2: 12\n")
    _ = ok("publish blog -", input: "Now [[15|roads]].")
    _ = ok("correct roads 10 --version 1 --source council")
    expect ok("report").contains("C1  blog, post 09:00, line 2 (since taken out): [12] are")
  })
}

test "a post keeps its time, even if it had no tags, until it's taken out" with scenarios {
  in_newsroom(() => {
    _ = ok("publish blog -{each("", " --live")}", input: "[[post a]] Rain.")
    _ = ok("update roads 15 --source police")
    blog = "[[post b]] [[15|roads]]\n[[post a]] [[12|roads]]"
    _ = ok("publish blog -{each("", " --live", " --as-of 08:00")}", blog)
    _ = ok("correct roads 10 --version 1 --source council")
    expect listed() == "C2"
    _ = ok("publish blog -", input: "[[post b]] [[15|roads]]")
    expect refused(1, "publish blog -", input: "[[post a]] [[10|roads]]").contains("roads v2 = 15")
  })
}

test "a draft's posts follow the latest figures until they're published" with scenarios {
  in_newsroom(() => {
    _ = ok("draft blog -{each("", " --as-of 10:00")}", input: "[[post a]] [[12|roads]]")
    expect ok("update roads 15 --source police").contains("D1  blog, post a, line 1 (draft): [12]")
    expect refused(1, "publish blog -", input: "[[post a]] [[12|roads]]").contains("isn't true")
    _ = ok("publish blog -", input: "[[post a]] [[15|roads]]")
  })
}

test "marks don't stand in for tags" with scenarios {
  in_newsroom(() => {
    _ = ok("publish blog - --live", input: "[[post a]] [[12|roads]]")
    expect refused(1, "publish blog -", input: "[[post a]] 12").contains("--untagged")
    expect ok("publish blog - --untagged", input: "[[post a]] 12").contains("0 tagged passages")
  })
}

test "a label that's used twice is refused, with its line" with scenarios {
  in_newsroom(() => {
    blog = """
      [[post 09:00]]
      Still [[12|roads]] roads are shut.
      [[post  09:00]]
      So far [[12|roads]] roads are shut.
      """
    expect refused(2, each("publish blog - --live", "draft blog -", "plain -"), blog)
      == "line 3: there's a post 09:00 already, so give this one another label"
  })
}

test "a live blog is followed through its posts and stretches" with scenarios {
  in_newsroom(() => {
    write_file("figures.json", twelve_roads)
    first = "[[post 09:00]]\nSo far [[12|roads]] roads are shut.\n"
    expect ok("publish blog - --live", input: "Now [[12|roads]] roads are shut.\n{first}")
      == "blog is a live page, with 2 tagged passages.\n"
    expect ok("update roads 15 --source Police --as-of '2026-11-03 12:30'") == """
      roads v2 is 15 as of 2026-11-03 12:30.

      New live updates needed: 1
      U1  blog, line 1 (live): Now [12] roads are shut.
          used:  roads v1 = 12 (County)
          now:   roads v2 = 15 (Police)

      """
    blog = """
      Now [[15|roads]] roads are shut.
      [[post 13:00]]
      It's [[15|roads]], up from [[as of 2026-11-03 10:00]][[12|roads]][[end]] at 10am.
      That's [[more than a dozen|roads]].
      {first}
      """
    expect ok("publish blog -", blog) == "blog is a live page, with 5 tagged passages.\n"
    late = """
      C5  blog, post 13:00, line 3: It's 15, up from [12] at 10am.
          used:  roads v1 = 12 (County), as of 2026-11-03 10:00
          right: roads v3 = 14 (Highways)
      """
    expect ok("update roads 14 --source Highways --as-of '2026-11-03 08:45'") == """
      roads v3 is 14 as of 2026-11-03 08:45.
      The latest is still v2, which is 15 as of 2026-11-03 12:30.

      New corrections needed: 1
      {late}

      """
    wrong = """
      C3  blog, line 1 (live): Now [15] roads are shut.
          used:  roads v2 = 15 (Police)
          right: roads v2.1 = 16 (Police)
      C4  blog, post 13:00, line 3: It's [15], up from 12 at 10am.
          used:  roads v2 = 15 (Police)
          right: roads v2.1 = 16 (Police)
      """
    expect ok("correct roads 16 --source Police") == """
      roads v2.1 is 16 as of 2026-11-03 12:30, correcting 15.

      New corrections needed: 2
      {wrong}

      """
    expect ok("report --overtaken") == """
      Corrections needed: 3
      {wrong}
      {late}

      Live updates needed: 1
      U1  blog, line 1 (since taken out): Now [12] roads are shut.
          used:  roads v1 = 12 (County)
          now:   roads v2.1 = 16 (Police)

      Stale drafts: 0

      Overtaken by events, no action needed: 1
      -   blog, post 09:00, line 6: So far [12] roads are shut.
          used:  roads v1 = 12 (County)
          now:   roads v2.1 = 16 (Police)

      """
    expect ok("plain -", input: "{blog}[[end]]\nSend us your pictures [end].\n") == """
      Now 15 roads are shut.
      It's 15, up from 12 at 10am.
      That's more than a dozen.
      So far 12 roads are shut.
      Send us your pictures [end].

      """
  })
}

test "show gives a stretch's time, and not its article's" with scenarios {
  in_newsroom(() => {
    write_file("figures.json", recap)
    expect ok("show recap") == """
      recap is published, as of 2026-11-03 10:00, with 2 tagged passages.

      recap, line 1: Some [12] roads are shut.
        used:  roads v1 = 12 (County highways)
        filed: by ed at 2026-11-03 10:05

      recap, line 2: At 9am [a dozen] were shut.
        used:  roads v1 = 12 (County highways), as of 2026-11-03 09:00
        filed: by ed at 2026-11-03 10:05

      """
  })
}

fn used_line(output: Str) -> Text {
  (output.cut_text("used:  ").1 else panic("it shows a passage")).cut('\n').0
}

test "show gives a time as the lists do, for a stretch and for nothing else" with scenarios {
  in_newsroom(() => {
    command = each("draft a -", "publish a - --anyway", "publish a - --anyway --live")
    time = each("", " --as-of 11:00")
    stretch = each("", "[[as of 2027-01-09 10:00]]", "[[as of 2027-01-09T11:00:30+01:00]]")
    reply = ok("{command}{time}", input: "{each("", "[[post a]]")}{stretch} [[13|roads]]")
    expected: Text = if stretch.is_empty() { "roads v1 = 12 (council)" } else { used_line(reply) }
    expect used_line(ok("show a")) == expected
  })
}

const london = "TZ=GMT0BST,M3.5.0/1,M10.5.0"

test "a published mark keeps its moment in another time zone, and a draft's doesn't"
    with scenarios {
  in_newsroom(() => {
    _ = ok("update roads 15 --source police --as-of 12:00")
    (bare, tagged) = ("[[as of 2027-01-09 13:00]]", "[[as of  2027-01-09 13:00]] [[15|roads]]")
    _ = ok("draft blog -", bare)
    expect refused(1, "TZ=EET-2 publish blog -", tagged).contains("but roads v1 = 12")

    // The clocks in London showed this time twice.
    autumn = "[[as of 2026-10-25 01:30]]"
    _ = ok("publish blog -", autumn + bare)
    _ = ok("{each("TZ=EET-2", "TZ=HST10", london)} publish blog -", autumn + tagged)

    // Once it's been left out of an edition, it's read afresh.
    _ = ok("publish blog - --untagged", input: "Rain.")
    expect refused(1, "TZ=EET-2 publish blog -", tagged).contains("but roads v1 = 12")
  })
}

test "a mark whose time can't be used is refused, with its line" with scenarios {
  in_newsroom(() => {
    command = each("publish blog - --anyway", "draft blog -", "plain -")
    (time, reason) = each(
      ("10:00", "isn't a date and a time"),
      ("2026-10-25 01:30", "twice"),
      ("2026-03-29 01:30", "skipped"),
    )
    message = refused(2, "{london} {command}", input: "Rain.\n[[as of {time}]]")
    expect message.starts_with("line 2: ") and message.contains(reason)
  })
}

test "a mark can't be filed before its time" with scenarios {
  in_newsroom(() => {
    blog = "Rain.\n[[as of 2027-01-09 19:00]]"
    expect refused(1, each("publish blog - --anyway", "draft blog -"), blog)
      == "line 2: copy can't be as of a time that's still to come"
    expect ok("plain -", blog) == "Rain.\n"
  })
}

test "the advice for a tag under marks names the as of mark" with scenarios {
  in_newsroom(() => {
    mark = each("[[post a]]", "[[as of 2027-01-09 10:00]]")
    _ = ok("publish blog -", mark)
    _ = ok("add homes 5 --source council")
    expect refused(1, "publish blog -", input: "{mark}\n[[11|roads]] are shut.") == """
      this copy isn't true of the time that it speaks of:
        line 2: [11] are shut.
          but roads v1 = 12 (council)
      Mend it, give its time with an [[as of TIME]] mark, or add --anyway if it has gone out like this.
      """
    expect refused(1, "publish blog -", input: "{mark}\n[[5|homes]]")
      == "line 2: homes has no report for the time that this copy speaks of, which an"
        + " [[as of TIME]] mark sets"
    expect refused(1, "publish blog -", input: "[[5|homes]] {mark}").ends_with("which --as-of sets")
    expect refused(1, "publish blog -", input: "[[11|roads]] {mark} [[12|roads]]")
      .contains("with --as-of, or")
    expect refused(1, "publish blog -", input: "[[11|roads]] {mark} [[11|roads]]")
      .contains("with an [[as of TIME]] mark (or --as-of, outside posts and stretches), or")
  })
}

test "copy that states a minute speaks of the latest report within it" with scenarios {
  in_newsroom(() => {
    write_file("figures.json", busy_minute)
    expect ok(
      "publish morning - --as-of '2026-11-03 10:45'",
      input: "At 10.45am [[15|roads]] roads were shut.\n",
    ) == "morning is published, as of 2026-11-03 10:45, with 1 tagged passage.\n"
    expect refused(
      1,
      "publish ahead - --as-of '2026-11-03 10:45'",
      input: "At 10.45am [[18|roads]] roads were shut.\n",
    ).contains("roads v3 = 15 (Police)")
    expect ok(
      "publish exact - --as-of '2026-11-03 10:45:30'",
      input: "Then [[14|roads]] roads were shut.\n",
    ) == "exact is published, as of 2026-11-03 10:45:30, with 1 tagged passage.\n"
    blog = """
      [[post noon]]
      [[as of 2026-11-03 11:20]]
      By 11.20am [[40|homes]] homes had flooded.
      [[as of 2026-11-03 10:45:00]]
      Earlier [[12|roads]] roads were shut.
      """
    expect ok("publish blog - --live", blog) == "blog is a live page, with 2 tagged passages.\n"
    expect ok(
      "draft recap - --as-of 2026-11-03T11:45+01:00",
      input: "By then [[15|roads]] roads were shut.\n",
    ) == "recap is a draft, as of 2026-11-03 10:45, with 1 tagged passage.\n"
    expect ok("correct roads 16 --version 3 --source Police") == """
      roads v3.1 is 16 as of 2026-11-03 10:45:42, correcting 15.

      New corrections needed: 1
      C1  morning, line 1: At 10.45am [15] roads were shut.
          used:  roads v3 = 15 (Police), as of 2026-11-03 10:45
          right: roads v3.1 = 16 (Police)

      New stale drafts: 1
      D5  recap, line 1 (draft): By then [15] roads were shut.
          used:  roads v3 = 15 (Police), as of 2026-11-03 10:45
          right: roads v3.1 = 16 (Police)

      """
    expect ok("publish morning -", input: "At 10.45am [[16|roads]] roads were shut.\n")
      == "morning is published, as of 2026-11-03 10:45, with 1 tagged passage.\n"
    expect ok("list") == """
      roads  v4  18  as of 2026-11-03 10:46     County
      homes  v1  40  as of 2026-11-03 11:20:59  Council

      """
  })
}

test "a minute can be stated as soon as it has begun" with scenarios {
  in_newsroom(() => {
    _ = ok("add homes 40 --source council")
    command = each("publish a -", "draft a -")
    expect refused(1, "{command} --as-of {each("18:01", "18:00:59")}").contains("still to come")
    expect refused(1, "{command} --as-of 18:00:00", input: "[[40|homes]]").contains("no report")
    expect ok("{command} --as-of 18:00", input: "[[40|homes]]").contains("2027-01-09 18:00, with")
  })
}

test "a mark with no seconds states a minute, in this edition and the next" with scenarios {
  in_newsroom(() => {
    _ = ok("update roads 15 --source police")
    mark = each("[[as of 2027-01-09 18:00]]", "[[as of 2027-01-09T19:00+01:00]]")
    _ = ok("draft blog -", input: "{mark} [[15|roads]]")
    _ = ok("publish blog -", input: "{mark} [[15|roads]]")
    move_clock(1m)
    _ = ok("update roads 18 --source police --as-of 18:01")
    _ = ok("TZ=HST10 publish blog -", input: "{mark} [[15|roads]], or [[fifteen|roads]]")
    expect listed() == ""
    expect refused(1, "publish blog -", input: "{mark} [[18|roads]]").contains("roads v2 = 15")
  })
}

test "a late update corrects copy that states its minute, and no earlier one" with scenarios {
  in_newsroom(() => {
    _ = ok("publish minute - --as-of 10:45", input: "[[12|roads]]")
    _ = ok("publish exact - --as-of 10:45:00", input: "[[12|roads]]")
    _ = ok("update roads 18 --source police --as-of 10:46")
    expect listed() == ""
    _ = ok("update roads 15 --source police --as-of 10:45:59.999")
    expect listed() == "C1"

    // To drop the seconds is to state a new time.
    expect refused(1, "publish exact - --as-of 10:45", input: "[[12|roads]]").contains("v3 = 15")
  })
}

test "events that move on later in the minute only overtake what was published" with scenarios {
  in_newsroom(() => {
    stretch = "[[as of 2027-01-09 18:00]] [[12|roads]]"
    move_clock(20s)
    _ = ok("publish morning - --as-of 18:00", input: "[[12|roads]]")
    _ = ok("publish latest - --as-of 18:00 --live", input: "[[12|roads]] [[post a]] {stretch}")
    _ = ok("draft evening - --as-of 18:00", input: "[[12|roads]]")
    move_clock(each(22s, 1h))
    _ = ok("update roads 15 --source police --as-of 18:00:42")
    expect listed() == "U2 D4"
    expect ok("report").contains("no action needed: 2")

    // The report counts for every tag that's filed from now on.
    _ = ok("publish morning - --as-of 18:00", input: "[[12|roads]], and then [[15|roads]]")
    expect refused(1, "publish late - --as-of 18:00", input: "[[12|roads]]").contains("v2 = 15")

    // This one shows that they were wrong as they went out.
    _ = ok("update roads 14 --source police --as-of 18:00:10")
    expect listed() == "C1 C2 C3 U2 D4"
  })
}

test "wording that's published just ahead of its report is right for the minute" with scenarios {
  in_newsroom(() => {
    _ = ok("publish a - --as-of 18:00 --anyway", input: "[[15|roads]]")
    _ = ok("update roads 15 --source police")
    expect ok("resolve C1 --note 'it was right'") == "C1 is resolved.\n"
  })
}

test "a figure's own time is exact, even with no seconds" with scenarios {
  in_newsroom(() => {
    _ = ok("update roads 15 --source police --as-of 10:45")
    _ = ok("update roads 18 --source police --as-of 12:00")
    _ = ok("correct roads 18 --source police --as-of 11:00")
    (time, count) = each(("09:00:00", 12), ("10:45:00", 15), ("11:00:00", 18))
    _ = ok("publish a - --as-of {time}", input: "[[{count}|roads]]")
  })
}

test "an article from before minutes counted keeps its moment, and its keep" with scenarios {
  in_newsroom(() => {
    write_file("figures.json", before_minutes)
    time = each("", " --as-of '2026-11-03 10:45'")
    _ = ok("publish morning -{time}", input: "Still [[12|roads]]")
    _ = ok("publish quote -{time}", input: "Floods. [[11|roads]]")
    _ = ok("update roads 14 --source Police --as-of '2026-11-03 10:45:10'")
    expect listed() == "C2 C5"
    _ = ok("correct roads 13 --version 1 --source County")
    expect listed() == "C1 C2 C3 C4 C5"
  })
}

test "an older article can give the figure for its minute, once that's stated" with scenarios {
  in_newsroom(() => {
    write_file("figures.json", before_minutes)
    _ = ok("publish morning - --as-of '2026-11-03 10:45'", input: "[[15|roads]]")
    _ = ok("publish early - --as-of '2026-11-03 10:45'", input: "[[15|roads]]")
    _ = ok("resolve C2 --note 'it was right'")
    expect listed() == "C5"
    _ = ok("correct roads 16 --source Police")
    expect listed() == "C5 C6 C7"
  })
}

test "an older stretch's tags keep their moment, and new ones get its minute" with scenarios {
  in_newsroom(() => {
    write_file("figures.json", before_minutes)
    post = "[[post a]] [[as of 2026-11-03 10:45]] [[12|roads]] [[15|roads]]"
    _ = ok("publish blog -", input: "[[post b]] Rain.\n{post}")
    _ = ok("publish blog -", input: "{post} [[fifteen|roads]]")
    expect refused(1, "publish blog -", input: "{post} [[twelve|roads]]").contains("roads v2 = 15")
    expect not ok("show blog").contains("taken out")
    _ = ok("correct roads 16 --source Police")
    expect listed() == "C2 C5 C6"
  })
}

const reads: List<Text> = ["list", "show", "report"]

fn with_correction_listed(scene: fn()) {
  in_newsroom(() => {
    write_file("copy.txt", "[[12|roads]]")
    write_file("blog.txt", "[[post a]] [[12|roads]] [[as of 2027-01-09 10:00]] [[12|roads]]")
    _ = ok("publish a - --live --anyway", input: "[[11|roads]] [[12|roads]]")
    scene()
  })
}

table Concurrent | arguments: Str {
  add            | "add homes 100 --source x --as-of 10:00"
  update         | "update roads 15 --source x --as-of 12:00"
  correct        | "correct roads 10 --source x"
  publish        | "publish b copy.txt --as-of 10:00"
  blog           | "publish c blog.txt --live"
  resolve        | "resolve C1 --keep --note x"
  report         | "report"
  list           | "list"
}

test "two commands at once act as if one ran after the other" (
  first: Concurrent,
  second: Concurrent,
) with scenarios {
  with_correction_listed(() => check_concurrent(first.arguments, second.arguments, reads: reads))
}

test "whatever fails, the story is the old one or the new one" with scenarios {
  command = each(Concurrent.correct, Concurrent.publish, Concurrent.resolve).arguments
  with_correction_listed(() => check_all_or_nothing(command, reads: reads))
}
