// Changing the house rules.
import server/scenarios { write_file }
import ./newsroom { file_everywhere, in_newsroom, listed, ok, refused }
import ./stories { closed_of_roads }

test "new house rules apply to live pages and drafts, and don't reach back" with scenarios {
  in_newsroom(() => {
    file_everywhere("[[nearly 13|roads]] [[over 10|roads]]")
    _ = ok("rules --nearly 2.5")
    expect listed() == "U3 D5"
    _ = ok("rules --beyond 15")
    expect listed() == "U3 U4 D5 D6"
    expect ok("rules --any-beyond") == ok("rules")
    expect ok("rules") == """
      about    10%   about, around, roughly
      nearly   2.5%  nearly, almost
      just     5%    just over, just under
      rounded  5%    2 million, a dozen, half
      beyond   any   more than, less than, at least, at most

      """
    expect refused(2, "rules --about 101").contains("from 0 to 100")
    expect refused(2, "rules --beyond 5 --any-beyond").contains("only one of")
  })
}

test "each option sets its own margin, and the others stay as they were" with scenarios {
  in_newsroom(() => {
    for option in ["--beyond 5", "--about 1", "--nearly 2", "--just 3", "--rounded 4"] {
      _ = ok("rules {option}")
    }

    expect ok("rules").lines().map(line => line.words().list()[..2].join(" "))
      == ["about 1%", "nearly 2%", "just 3%", "rounded 4%", "beyond 5%"]
  })
}

test "a page that's closed after a stricter rule listed it still gets corrections" with scenarios {
  in_newsroom(() => {
    write_file("figures.json", closed_of_roads)
    page = """
      [[Nearly 40%|closed / roads]] of roads are shut.
      [[More than 100|roads - closed]] are open.

      """
    expect ok("publish latest - --live", page) == "latest is a live page, with 2 tagged passages.\n"
    share = "closed / roads = 37.5%, with closed v1 = 75 (County), roads v1 = 200 (County)"
    expect ok("rules --nearly 5") == """
      about    10%  about, around, roughly
      nearly   5%   nearly, almost
      just     5%   just over, just under
      rounded  5%   2 million, a dozen, half
      beyond   any  more than, less than, at least, at most

      New live updates needed: 1
      U1  latest, line 1 (live): [Nearly 40%] of roads are shut.
          used:  {share}
          now:   {share}

      """
    expect ok("history closed") == """
      v1: 75 as of 2026-11-03 09:00 (first report)
        from County, logged by sam at 2026-11-03 09:05
        used by latest, line 1 (live): Nearly 40%
        used by latest, line 2 (live): More than 100

      """
    expect refused(1, "resolve U1 U2 --keep --note 'Close enough'") == "U2 isn't listed"
    expect ok("close latest") == "latest is closed.\n"
    expect ok("resolve U1 --note 'Page closed'") == "U1 is resolved.\n"
    expect ok("correct roads 0 --source Council") == """
      roads v1.1 is 0 as of 2026-11-03 09:00, correcting 200.

      New corrections needed: 2
      C1  latest, line 1: [Nearly 40%] of roads are shut.
          used:  {share}
          right: closed / roads divides by zero, with closed v1 = 75 (County), roads v1.1 = 0 (Council)
      C2  latest, line 2: [More than 100] are open.
          used:  roads - closed = 125, with roads v1 = 200 (County), closed v1 = 75 (County)
          right: roads - closed = -75, with roads v1.1 = 0 (Council), closed v1 = 75 (County)

      """
    expect ok("show") == "latest  published\n"
  })
}
