// What's printed of other people's text, and output that's lost.
import shlex
import server/scenarios { run_command, start_command, write_file }
import ./newsroom { in_newsroom, ok, refused }
import ./stories { recap }

test "a source can't drive the terminal" with scenarios {
  in_newsroom(() => {
    _ = ok("update roads 15 --source 'a\u{1b}[2Jb'")
    expect ok("history roads").contains("from a\u{fffd}[2Jb,")
  })
}

test "a colour code in copy can't hide the right figure in a refusal" with scenarios {
  in_newsroom(() => {
    expect refused(1, "publish q -", input: "Now \u{1b}[8m[[13|roads]] roads are shut.\n")
      .contains("line 1: Now \u{fffd}[8m[13] roads are shut.\n    but roads v1 = 12 (council)")
  })
}

test "a line break in a source doesn't split its entry" with scenarios {
  in_newsroom(() => {
    write_file("figures.json", recap)
    expect ok("history roads").contains("from County highways, logged by ed")
  })
}

// What may be pasted into a source, a note or a name, and how it should be shown.
table Pasted | text: Str   | shown: Str {
  word       | "é"         | "é"
  line_feed  | "\n"        | " "
  crlf       | "\r\n"      | " "
  bare_cr    | "\r."       | "\u{fffd}."
  colour     | "\u{1b}[8m" | "\u{fffd}[8m"
  bell       | "\u{7}"     | "\u{fffd}"
  tab        | "\t"        | "\u{fffd}"
  direction  | "\u{202e}"  | "\u{fffd}"
}

// Runs each command that prints other people's text in a story of its own, and returns it all.
fn transcript(story: Str, words: Str, prose: Str) -> Text {
  quoted = shlex.join([words])
  commands: List<Text> = [
    "add homes 12 --source {quoted} --as-of 09:00",
    "publish a - --live",
    "update homes 15 --source {quoted} --as-of 10:00",
    "publish refused -",
    "draft b -",
    "correct homes 10 --version 1 --source {quoted}",
    "report",
    "resolve U1 --keep --note {quoted}",
    "list",
    "history homes",
    "show a",
  ]

  commands
    .map(command => {
      result = run_command("{command} --story {story} --by {quoted}", input: "{prose} [[12|homes]]")
      expect result.exit_code == Int(command.contains("refused"))
      result.stdout + result.stderr
    })
    .join("")
}

type Paste = List<Pasted> where it.size <= 5

test "pasted text is printed just as its harmless form would be" (paste: Paste) with scenarios {
  in_newsroom(() => {
    (text, shown) = (paste.map(it => it.text).join(""), paste.map(it => it.shown).join(""))
    expect transcript("pasted.json", "<{text}>", "\u{1b}[8m")
      == transcript("typed.json", "<{shown}>", "\u{fffd}[8m")
  })
}

test "a reader that goes away ends the command quietly" with scenarios {
  in_newsroom(() => {
    process = start_command("report")
    process.close_output()
    expect process.wait_for_exit(1m) == 141
  })
}
