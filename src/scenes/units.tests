// Currencies and shares.
import server/scenarios { write_file }
import ./newsroom { in_newsroom, listed, ok, refused }
import ./stories { cost_and_reservoir }

test "a correction from dollars to pounds lists the article that said dollars" with scenarios {
  in_newsroom(() => {
    write_file("figures.json", cost_and_reservoir)
    expect ok("correct cost £12m --source Council") == """
      cost v1.1 is £12m as of 2026-11-03 09:00, correcting $12m.

      New corrections needed: 1
      C1  bill, line 1: Repairs will cost [$12m].
          used:  cost v1 = $12m (Council), as of 2026-11-03 10:00
          right: cost v1.1 = £12m (Council)

      """
    abroad = """
      Repairs will cost [[12 million|cost]] pounds [sic], or [[about $16m|cost * 1.3]], says
      [the council|https://example.org]. The reservoir is [[more than two-thirds|full]] full.
      """
    expect ok("publish abroad -", input: abroad) == "abroad is published, with 3 tagged passages.\n"
    expect refused(1, "publish home -", input: "[[$12m|cost]]").contains("but cost v1.1 = £12m")
  })
}

test "an update can't turn 95% into 97" with scenarios {
  in_newsroom(() => {
    write_file("figures.json", cost_and_reservoir)
    expect refused(1, "update full 97 --source 'Water board' --as-of '2026-11-03 13:00'")
      .contains("95%")
  })
}

test "a correction doesn't stand in for an update in another unit" with scenarios {
  in_newsroom(() => {
    _ = ok("add cost '$12m' --source council --as-of 09:00")
    _ = ok("publish latest - --live", input: "[[$12m|cost]]")
    _ = ok("update cost '$12m' --source council")
    _ = ok("correct cost £12m --version 1 --source council")
    _ = ok("correct cost €12m --version 2 --source council")
    expect listed() == "C1 U1"
  })
}
