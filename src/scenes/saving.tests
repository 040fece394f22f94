// The story's file: damage, failures and several editors at once.
import server/scenarios { check_all_or_nothing, check_concurrent, read_file, write_file }
import ./newsroom { in_newsroom, listed, ok, refused }

test "a missing or damaged story isn't taken for an empty one" with scenarios {
  in_newsroom(() => {
    expect refused(2, "--story other.json list").starts_with("there's no story here")
    write_file("figures.json", "\{")
    expect refused(2, "add homes 1 --source x").starts_with("the story's file is damaged")
  })
}

test "a story whose parts don't agree is refused as damaged" with scenarios {
  (intact, broken) = each(
    (`"formula":"roads"`, `"formula":"s"`),
    (`"versions":[{"report":0,"corrections":0}]`, `"versions":[]`),
    (`"article":"a"`, `"article":"b"`),
    (`"report_count":1`, `"report_count":0`),
    (`"report_count":1`, `"report_count":2`),
    (`"serial":0`, `"serial":1`),
    (`"place":"fixed"`, `"place":"live"`),
    (`"fixed","timing":{"logged":1}`, `"fixed","timing":"latest"`),
    (`"roads","timing":{"logged":1}`, `"roads","timing":{"logged":2}`),
    (`"figures":{`, `"figures":{"homes":[],`),
  )
  in_newsroom(() => {
    _ = ok("publish a -", input: "[[12|roads]]")
    saved = read_file("figures.json") else panic("it has just been saved")
    write_file("figures.json", saved.replace(intact, broken))
    expect refused(2, "report").starts_with("the story's file is damaged")
  })
}

test "a blog whose parts don't agree is refused as damaged" with scenarios {
  (intact, broken) = each(
    (`"posts":{"a":1,"b":1}`, `"posts":{"b":1}`),
    (`"posts":{"a":1,"b":1}`, `"posts":{"a":0,"b":1}`),
    (`"posts":{"a":1,"b":1}`, `"posts":{"a":1,"b":2}`),
    (`10:00":"2027-01-09T10`, `10:00":"2027-01-09T11`),
    (`"place":"fixed"`, `"place":"live"`),
    (`"post":"gone"`, `"stretch":"gone"`),
  )
  in_newsroom(() => {
    _ = ok("publish a - --live", input: "[[post gone]] [[12|roads]]")
    blog = "[[post a]] [[12|roads]] [[as of 2027-01-09 10:00]] [[12|roads]] [[post b]]"
    _ = ok("publish a -", blog)
    saved = read_file("figures.json") else panic("it has just been saved")
    write_file("figures.json", saved.replace(intact, broken))
    expect refused(2, "report").starts_with("the story's file is damaged")
  })
}

test "a story still loads after a value of over 5,000 digits is resolved" with scenarios {
  in_newsroom(() => {
    _ = ok("add drops {"9".repeat(2600)} --source x")
    _ = ok("publish a - --anyway", input: "[[1|drops * drops]] [[1|1 / drops / drops]]")
    _ = ok("resolve C1 C2 --keep --note x")
    _ = ok("update roads 15 --source police")
    expect listed() == ""
  })
}

const reads: List<Text> = ["list", "show", "report"]

fn with_correction_listed(scene: fn()) {
  in_newsroom(() => {
    write_file("copy.txt", "[[12|roads]]")
    write_file("blog.txt", "[[post a]] [[12|roads]] [[as of 2027-01-09 10:00]] [[12|roads]]")
    _ = ok("publish a - --live --anyway", input: "[[11|roads]] [[12|roads]]")
    scene()
  })
}

table Concurrent | arguments: Str {
  add            | "add homes 100 --source x --as-of 10:00"
  update         | "update roads 15 --source x --as-of 12:00"
  correct        | "correct roads 10 --source x"
  publish        | "publish b copy.txt --as-of 10:00"
  blog           | "publish c blog.txt --live"
  resolve        | "resolve C1 --keep --note x"
  report         | "report"
  list           | "list"
}

test "two commands at once act as if one ran after the other" (
  first: Concurrent,
  second: Concurrent,
) with scenarios {
  with_correction_listed(() => check_concurrent(first.arguments, second.arguments, reads: reads))
}

test "whatever fails, the story is the old one or the new one" with scenarios {
  command = each(Concurrent.correct, Concurrent.publish, Concurrent.resolve).arguments
  with_correction_listed(() => check_all_or_nothing(command, reads: reads))
}
