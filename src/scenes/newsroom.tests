// The tests in this folder run the real command on a simulated machine. Each file has one subject,
// and these are their helpers.
import time
import server/scenarios { move_clock, read_file, run_command }
import ../main

// Runs a scene at 18:00 on 9 January 2027, in a story where 12 roads were closed at 09:00.
// Each command takes a few milliseconds, so the time is soon shown as 18:00:01.
pub fn in_newsroom(scene: fn()) {
  scenarios.run(main.main, autostart: false, settings: ["USER=ed", "TZ=UTC"], () => {
    evening = time.parse("2027-01-09T18:00:00Z") else panic("that's a time")
    move_clock(evening - Clock.now())
    expect ok("add roads 12 --source council --as-of 09:00")
      == "roads v1 is 12 as of 2027-01-09 09:00.\n"
    scene()
  })
}

// Runs a command that has to succeed, and returns what it printed.
pub fn ok(arguments: Str, input: Str = "") -> Text {
  result = run_command(arguments, input: input)
  expect result.stderr == "" and result.exit_code == 0
  result.stdout
}

// Runs a command that has to fail and leave the story as it was, and returns its message.
pub fn refused(exit_code: Int, arguments: Str, input: Str = "") -> Text {
  before = read_file("figures.json")
  result = run_command(arguments, input: input)
  expect result.exit_code == exit_code and result.stdout == ""
  expect read_file("figures.json") == before
  result.stderr.trim_prefix("figures: ").trim_end()
}

// Returns the ids on the lists.
pub fn listed() -> Text {
  ok("report")
    .lines()
    .filter(line => line.get(1) is some('0'..='9'))
    .map(line => line.cut(' ').0)
    .join(" ")
}

// Files the same copy as an article, a live page and a draft.
pub fn file_everywhere(text: Str) {
  _ = ok("publish morning - --as-of 10:00", input: text)
  _ = ok("publish latest - --live", input: text)
  _ = ok("draft evening -", input: text)
}
