// What goes on each list, and resolving it.
import server/scenarios
import ./newsroom { file_everywhere, in_newsroom, listed, ok, refused }

test "an update lists the live page and the draft, and only overtakes the article" with scenarios {
  in_newsroom(() => {
    file_everywhere("[[12|roads]] are shut.\n[[More than 10|roads]] are shut.")
    expect ok("update roads 15 --source police") == """
      roads v2 is 15 as of 2027-01-09 18:00:01.

      New live updates needed: 1
      U3  latest, line 1 (live): [12] are shut.
          used:  roads v1 = 12 (council)
          now:   roads v2 = 15 (police)

      New stale drafts: 1
      D5  evening, line 1 (draft): [12] are shut.
          used:  roads v1 = 12 (council)
          now:   roads v2 = 15 (police)

      """
    expect listed() == "U3 D5"
    expect ok("report").starts_with("Corrections needed: 0\n")
    expect ok("report").ends_with("no action needed: 1 (--overtaken lists them)\n")
    expect ok("report --overtaken").ends_with("""
      Overtaken by events, no action needed: 1
      -   morning, line 1: [12] are shut.
          used:  roads v1 = 12 (council), as of 2027-01-09 10:00
          now:   roads v2 = 15 (police)

      """)
  })
}

test "a correction is followed through a sum, even after events have moved on" with scenarios {
  in_newsroom(() => {
    _ = ok("add lanes 7 --source council --as-of 09:00")
    _ = ok("publish morning -", input: "[[Nearly 20|roads + lanes]], or [[over 15|roads + lanes]]")
    _ = ok("update roads 30 --source police")
    expect ok("correct roads 10 --version 1 --source mayor") == """
      roads v1.1 is 10 as of 2027-01-09 09:00, correcting 12.

      New corrections needed: 1
      C1  morning, line 1: [Nearly 20], or over 15
          used:  roads + lanes = 19, with roads v1 = 12 (council), lanes v1 = 7 (council)
          right: roads + lanes = 17, with roads v1.1 = 10 (mayor), lanes v1 = 7 (council)

      """
  })
}

test "a passage stays listed if it comes true again, is taken out or is closed" with scenarios {
  in_newsroom(() => {
    file_everywhere("[[12|roads]]")
    _ = ok("update roads 15 --source police")
    _ = ok("correct roads 10 --version 1 --source mayor")
    expect listed() == "C1 C2 U2 D3"
    _ = ok("correct roads 12 --version 1 --source mayor")
    _ = ok("update roads 12 --source police")
    expect ok("report").count("The wording is true now") == 4
    _ = ok("publish morning - --untagged", input: "No figures.")
    _ = ok("close latest")
    _ = ok("close evening")
    expect listed() == "C1 C2 U2 D3"
  })
}

test "a passage is resolved once its copy is mended" with scenarios {
  in_newsroom(() => {
    file_everywhere("[[12|roads]]")
    _ = ok("correct roads 10 --source mayor")
    expect listed() == "C1 C2 D3"
    _ = ok("publish morning -", input: "[[10|roads]]")
    expect refused(1, "resolve C1 C2 --note mended").starts_with("C2 is still untrue")
    expect refused(1, "resolve {each("U1", "C4", "C99")} --note mended").ends_with("isn't listed")
    expect refused(2, "resolve {each("7", "C0", "C")} --note mended").contains("such as C7")
    expect ok("resolve c1 --note 'note added' --by Sam") == "C1 is resolved.\n"
    expect ok("show morning").contains("C1 resolved by Sam at 2027-01-09 18:00:01: note added\n")
    _ = ok("update roads 10 --source police")
    expect listed() == "C2 D3"
  })
}

test "a late update only corrects copy that states a time which it covers" with scenarios {
  in_newsroom(() => {
    _ = ok("publish unstated -", input: "[[12|roads]]")
    _ = ok("publish before - --as-of 10:59", input: "[[12|roads]]")
    _ = ok("publish same - --as-of 11:00", input: "[[12|roads]]")
    _ = ok("draft evening - --as-of 10:59", input: "[[12|roads]]")
    _ = ok("update roads 13 --source police --as-of 11:00")
    expect listed() == "C3"
  })
}

test "wording that readers saw gets its correction after it's been taken out" with scenarios {
  in_newsroom(() => {
    file_everywhere("[[12|roads]]")
    for command in ["publish morning -", "publish latest -", "draft evening -"] {
      _ = ok("{command} --untagged", input: "No figures.")
    }

    _ = ok("correct roads 10 --source mayor")
    expect listed() == "C1 C2"
    expect ok("show morning").ends_with("  C1 listed since 2027-01-09 18:00:01\n")
    expect ok("show evening") == "evening is a draft, with 0 tagged passages.\n"
  })
}

test "a correction that ran in print is followed if it's filed as copy" with scenarios {
  in_newsroom(() => {
    _ = ok("publish print -", input: "[[12|roads]]")
    _ = ok("update roads 15 --source police")
    _ = ok("correct roads 10 --version 1 --source mayor")
    _ = ok("resolve C1 --keep --note 'ran on page 2'")
    _ = ok("publish correction -", input: "It was [[10|roads@1]].")
    _ = ok("correct roads 12 --version 1 --source council")
    expect listed() == "C2"
  })
}

test "a page that says none is listed as soon as there are some" with scenarios {
  in_newsroom(() => {
    _ = ok("add closed 0 --source council")
    _ = ok("publish latest - --live", input: "[[None|closed / roads]] of the roads is shut.")
    _ = ok("update closed 5 --source police")
    expect listed() == "U1"
  })
}

test "wording whose value can no longer be worked out is listed, with the reason" with scenarios {
  in_newsroom(() => {
    _ = ok("publish a - --as-of 10:00", input: "[[half|6 / roads]]")
    expect ok("correct roads 0 --source x").contains("right: 6 / roads divides by zero")
    _ = ok("correct roads 12 --source x --as-of 11:00")
    expect ok("report").contains("right: roads has no report for that time")
  })
}
