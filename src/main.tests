// These tests run the real command on a simulated machine.
import server/scenarios { check_all_or_nothing, check_concurrent, read_file, write_file }
import ./scenes/newsroom { in_newsroom, listed, ok, refused }
import ./scenes/stories { before_minutes, first_layout, kept_page, mixed_units }

test "a story that already has an ordinal still opens" with scenarios {
  in_newsroom(() => {
    _ = ok("draft a -", input: "[[12|roads]]")
    saved = read_file("figures.json") else panic("it has just been saved")
    write_file("figures.json", saved.replace(`"12"`, `"twenty-third"`))
    expect ok("show a").contains("roads v1 = twenty-third")
  })
}

test "a missing or damaged story isn't taken for an empty one" with scenarios {
  in_newsroom(() => {
    expect refused(2, "--story other.json list").starts_with("there's no story here")
    write_file("figures.json", "\{")
    expect refused(2, "add homes 1 --source x").starts_with("the story's file is damaged")
  })
}

test "a story whose parts don't agree is refused as damaged" with scenarios {
  (intact, broken) = each(
    (`"formula":"roads"`, `"formula":"s"`),
    (`"versions":[{"report":0,"corrections":0}]`, `"versions":[]`),
    (`"article":"a"`, `"article":"b"`),
    (`"report_count":1`, `"report_count":0`),
    (`"report_count":1`, `"report_count":2`),
    (`"serial":0`, `"serial":1`),
    (`"place":"fixed"`, `"place":"live"`),
    (`"fixed","timing":{"logged":1}`, `"fixed","timing":"latest"`),
    (`"roads","timing":{"logged":1}`, `"roads","timing":{"logged":2}`),
    (`"figures":{`, `"figures":{"homes":[],`),
  )
  in_newsroom(() => {
    _ = ok("publish a -", input: "[[12|roads]]")
    saved = read_file("figures.json") else panic("it has just been saved")
    write_file("figures.json", saved.replace(intact, broken))
    expect refused(2, "report").starts_with("the story's file is damaged")
  })
}

test "a blog whose parts don't agree is refused as damaged" with scenarios {
  (intact, broken) = each(
    (`"posts":{"a":1,"b":1}`, `"posts":{"b":1}`),
    (`"posts":{"a":1,"b":1}`, `"posts":{"a":0,"b":1}`),
    (`"posts":{"a":1,"b":1}`, `"posts":{"a":1,"b":2}`),
    (`10:00":"2027-01-09T10`, `10:00":"2027-01-09T11`),
    (`"place":"fixed"`, `"place":"live"`),
    (`"post":"gone"`, `"stretch":"gone"`),
  )
  in_newsroom(() => {
    _ = ok("publish a - --live", input: "[[post gone]] [[12|roads]]")
    blog = "[[post a]] [[12|roads]] [[as of 2027-01-09 10:00]] [[12|roads]] [[post b]]"
    _ = ok("publish a -", blog)
    saved = read_file("figures.json") else panic("it has just been saved")
    write_file("figures.json", saved.replace(intact, broken))
    expect refused(2, "report").starts_with("the story's file is damaged")
  })
}

test "a story that the first version saved is read, and saved again unchanged" with scenarios {
  in_newsroom(() => {
    write_file("figures.json", first_layout)
    expect listed() == "C1 D3"
    _ = ok("rules --beyond 50")
    expect read_file("figures.json") == first_layout.utf8()
  })
}

test "a keep has lapsed if its wording was true again when it was saved" with scenarios {
  in_newsroom(() => {
    write_file("figures.json", kept_page.replace(`"amount":"1"`, `"amount":"0"`))
    _ = ok("update deaths 1 --source Coroner")
    expect listed() == "U1"
  })
}

test "an older story's keep lasts just while its sentence is seen to be the same" with scenarios {
  in_newsroom(() => {
    write_file("figures.json", kept_page)
    (page, ids) = each(
      ("[[No|deaths]] deaths have been reported.", ""),
      ("Floods. [[No|deaths]] deaths have\nbeen reported. More soon.", ""),
      ("[[No|deaths]] deaths have been confirmed.", "U1"),
      ("Police say\n[[No|deaths]] deaths have been reported.", "U1"),
      ("[[No|deaths]] deaths have been reported, say police.", "U1"),
    )
    _ = ok("publish latest -", page)
    expect listed() == ids
  })
}

test "a story still loads after a value of over 5,000 digits is resolved" with scenarios {
  in_newsroom(() => {
    _ = ok("add drops {"9".repeat(2600)} --source x")
    _ = ok("publish a - --anyway", input: "[[1|drops * drops]] [[1|1 / drops / drops]]")
    _ = ok("resolve C1 C2 --keep --note x")
    _ = ok("update roads 15 --source police")
    expect listed() == ""
  })
}

test "a story that mixes units opens, and its copy is listed at the next change" with scenarios {
  in_newsroom(() => {
    write_file("figures.json", mixed_units)
    expect refused(1, "update cost '$13m' --source Council").starts_with("cost is £12m, and")
    _ = ok("update cost £13m --source Council")
    expect listed() == "C1"
  })
}

test "an article from before minutes counted keeps its moment, and its keep" with scenarios {
  in_newsroom(() => {
    write_file("figures.json", before_minutes)
    time = each("", " --as-of '2026-11-03 10:45'")
    _ = ok("publish morning -{time}", input: "Still [[12|roads]]")
    _ = ok("publish quote -{time}", input: "Floods. [[11|roads]]")
    _ = ok("update roads 14 --source Police --as-of '2026-11-03 10:45:10'")
    expect listed() == "C2 C5"
    _ = ok("correct roads 13 --version 1 --source County")
    expect listed() == "C1 C2 C3 C4 C5"
  })
}

test "an older article can give the figure for its minute, once that's stated" with scenarios {
  in_newsroom(() => {
    write_file("figures.json", before_minutes)
    _ = ok("publish morning - --as-of '2026-11-03 10:45'", input: "[[15|roads]]")
    _ = ok("publish early - --as-of '2026-11-03 10:45'", input: "[[15|roads]]")
    _ = ok("resolve C2 --note 'it was right'")
    expect listed() == "C5"
    _ = ok("correct roads 16 --source Police")
    expect listed() == "C5 C6 C7"
  })
}

test "an older stretch's tags keep their moment, and new ones get its minute" with scenarios {
  in_newsroom(() => {
    write_file("figures.json", before_minutes)
    post = "[[post a]] [[as of 2026-11-03 10:45]] [[12|roads]] [[15|roads]]"
    _ = ok("publish blog -", input: "[[post b]] Rain.\n{post}")
    _ = ok("publish blog -", input: "{post} [[fifteen|roads]]")
    expect refused(1, "publish blog -", input: "{post} [[twelve|roads]]").contains("roads v2 = 15")
    expect not ok("show blog").contains("taken out")
    _ = ok("correct roads 16 --source Police")
    expect listed() == "C2 C5 C6"
  })
}

const reads: List<Text> = ["list", "show", "report"]

fn with_correction_listed(scene: fn()) {
  in_newsroom(() => {
    write_file("copy.txt", "[[12|roads]]")
    write_file("blog.txt", "[[post a]] [[12|roads]] [[as of 2027-01-09 10:00]] [[12|roads]]")
    _ = ok("publish a - --live --anyway", input: "[[11|roads]] [[12|roads]]")
    scene()
  })
}

table Concurrent | arguments: Str {
  add            | "add homes 100 --source x --as-of 10:00"
  update         | "update roads 15 --source x --as-of 12:00"
  correct        | "correct roads 10 --source x"
  publish        | "publish b copy.txt --as-of 10:00"
  blog           | "publish c blog.txt --live"
  resolve        | "resolve C1 --keep --note x"
  report         | "report"
  list           | "list"
}

test "two commands at once act as if one ran after the other" (
  first: Concurrent,
  second: Concurrent,
) with scenarios {
  with_correction_listed(() => check_concurrent(first.arguments, second.arguments, reads: reads))
}

test "whatever fails, the story is the old one or the new one" with scenarios {
  command = each(Concurrent.correct, Concurrent.publish, Concurrent.resolve).arguments
  with_correction_listed(() => check_all_or_nothing(command, reads: reads))
}
