// Reading copy, and filing it as a draft or an edition.
import server/scenarios { write_file }
import ./newsroom { in_newsroom, listed, ok, refused }
import ./stories { cost_and_reservoir }

test "plain takes the tags out of copy, and nothing else" with scenarios {
  in_newsroom(() => {
    write_file("copy.txt", "\t[[Twelve|roads]] roads\r\n")
    expect ok("plain copy.txt") == "\tTwelve roads\r\n"
    expect refused(2, "plain -", input: "\n[[12|roads") == "line 2: this [[ has no ]] after it"
    write_file("copy.txt", [0xff])
    expect refused(2, "plain copy.txt") == "the copy isn't UTF-8 text"
  })
}

test "a tag in single brackets is refused, with its line" with scenarios {
  in_newsroom(() => {
    input = "Repairs will cost [[£12m|cost]].\nThe reservoir is [95%|full] full.\n"
    command = each("draft evening -", "publish evening -", "plain -")
    expect refused(2, command, input) == "line 2: a tag needs double brackets, as in [[95%|full]]"
  })
}

test "a Markdown link can begin with a tag, or end with other brackets" with scenarios {
  in_newsroom(() => {
    links = "[[[12|roads]] roads are shut](https://example.org). [Read the\n"
      + "report [PDF]](https://example.org/a)\n"
    expect ok("plain -", links) == links.replace("[[12|roads]]", "12")
    expect ok("publish a -", links) == "a is published, with 1 tagged passage.\n"
    for slip in ["[12|roads]]", "[see [12|roads]]"] {
      expect refused(2, "publish b -", slip) == "line 1: this ]] has no [[ before it"
    }
  })
}

test "the story remembers which copy used which version" with scenarios {
  in_newsroom(() => {
    _ = ok("update roads 15 --source police --as-of 12:00")
    expect ok("publish morning - --as-of 10:00", input: "[[Twelve|roads]] are shut.")
      == "morning is published, as of 2027-01-09 10:00, with 1 tagged passage.\n"
    _ = ok("publish latest - --live", input: "Up [[25%|roads / roads@1 - 1]].")
    _ = ok("draft evening -", input: "[[15|roads]] are shut.")
    expect ok("history roads").lines().filter(line => not line.contains("logged")) == [
      "v1: 12 as of 2027-01-09 09:00 (first report)",
      "  used by morning, line 1: Twelve",
      "  used by latest, line 1 (live): 25%",
      "v2: 15 as of 2027-01-09 12:00 (update)",
      "  used by latest, line 1 (live): 25%",
    ]
    expect ok("show latest") == """
      latest is a live page, with 1 tagged passage.

      latest, line 1 (live): Up [25%].
        used:  roads / roads@1 - 1 = 25%, with roads v2 = 15 (police), roads v1 = 12 (council)
        filed: by ed at 2027-01-09 18:00:01

      """
    expect ok("close latest") == "latest is closed.\n"
    expect ok("show") == """
      morning  published, as of 2027-01-09 10:00
      latest   published
      evening  a draft

      """
  })
}

test "copy that's refused says why" with scenarios {
  in_newsroom(() => {
    expect refused(1, "publish a -", input: "[[Nearly 12|roads]] are shut.") == """
      this copy isn't true of the time that it speaks of:
        line 1: [Nearly 12] are shut.
          but roads v1 = 12 (council)
      Mend it, give its time with --as-of, or add --anyway if it has gone out like this.
      """
    expect refused(1, "draft a -", input: "[[1|homes]]") == "line 1: there's no figure called homes"
    expect refused(1, "draft a -", input: "[[1|roads@2]]") == "line 1: roads has no v2"
    expect refused(1, "draft a - --as-of 08:00", input: "[[1|roads]]").contains("has no report")
    expect refused(1, each("show a", "close a")) == "there's no article called a"
    expect refused(1, "publish a - --as-of 19:00").contains("still to come")
    _ = ok("publish a -")
    expect refused(1, "draft a -") == "a has been published, so give the draft another name"
    expect refused(1, "close a") == "a isn't a live page or a draft"
  })
}

test "a live page that's filed again unchanged needs an update, and no correction" with scenarios {
  in_newsroom(() => {
    page = "[[12|roads]] [[over 10|roads]] [[12|roads]]"
    _ = ok("publish latest - --live{each("", " --as-of 10:00")}", input: page)
    _ = ok("update roads 15 --source police")
    _ = ok("publish latest -{each("", " --anyway")}", input: "A typo is mended.\n{page}")
    expect listed() == "U1 U3"
    expect refused(1, "publish latest -", input: "{page} [[12|roads]]").contains("isn't true")
    _ = ok("close latest")
    _ = ok("publish latest - --anyway", input: page)
    expect listed() == "U1 U3"
  })
}

test "a page isn't dropped by copy from a failed pipe, or from plain" with scenarios {
  in_newsroom(() => {
    write_file("figures.json", cost_and_reservoir)
    input = each("", ok("plain -", input: "The reservoir is [[95%|full]] full.\n"))
    expect refused(1, "publish latest -{each("", " --anyway")}", input).contains("--untagged")
    _ = ok("update full 97% --source 'Water board'")
    expect listed() == "U2"
  })
}

test "only --untagged lets an article's last tags go" with scenarios {
  in_newsroom(() => {
    write_file("figures.json", cost_and_reservoir)
    expect ok("publish latest - --untagged", input: "The reservoir is back to normal.\n")
      == "latest is a live page, with 0 tagged passages.\n"
    _ = ok("publish latest -", input: "It's still normal.")
    _ = ok("draft evening -", input: "No figures yet.")
    _ = ok("draft evening - --untagged", input: "[[95%|full]]")
    expect refused(1, "{each("draft", "publish")} evening -")
      == "this copy has no tags, and evening has some: add --untagged if that's meant"
    expect refused(1, "publish bill - --untagged", input: "[[$9m|cost]]").contains("isn't true")
  })
}
