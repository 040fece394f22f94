// Changing the house rules.
import server/scenarios
import ./newsroom { file_everywhere, in_newsroom, listed, ok, refused }

test "new house rules apply to live pages and drafts, and don't reach back" with scenarios {
  in_newsroom(() => {
    file_everywhere("[[nearly 13|roads]] [[over 10|roads]]")
    _ = ok("rules --nearly 2.5")
    expect listed() == "U3 D5"
    _ = ok("rules --beyond 15")
    expect listed() == "U3 U4 D5 D6"
    expect ok("rules --any-beyond") == ok("rules")
    expect ok("rules") == """
      about    10%   about, around, roughly
      nearly   2.5%  nearly, almost
      just     5%    just over, just under
      rounded  5%    2 million, a dozen, half
      beyond   any   more than, less than, at least, at most

      """
    expect refused(2, "rules --about 101").contains("from 0 to 100")
    expect refused(2, "rules --beyond 5 --any-beyond").contains("only one of")
  })
}

test "each option sets its own margin, and the others stay as they were" with scenarios {
  in_newsroom(() => {
    for option in ["--beyond 5", "--about 1", "--nearly 2", "--just 3", "--rounded 4"] {
      _ = ok("rules {option}")
    }

    expect ok("rules").lines().map(line => line.words().list()[..2].join(" "))
      == ["about 1%", "nearly 2%", "just 3%", "rounded 4%", "beyond 5%"]
  })
}
