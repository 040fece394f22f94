// Stories that earlier versions saved.
import server/scenarios { read_file, write_file }
import ./newsroom { in_newsroom, listed, ok, refused }
import ./stories { before_minutes, first_layout, kept_page, kept_sentence, mixed_units }

test "a story that the first version saved is read, and saved again unchanged" with scenarios {
  in_newsroom(() => {
    write_file("figures.json", first_layout)
    expect listed() == "C1 D3"
    _ = ok("rules --beyond 50")
    expect read_file("figures.json") == first_layout.utf8()
  })
}

test "a story that already has an ordinal still opens" with scenarios {
  in_newsroom(() => {
    _ = ok("draft a -", input: "[[12|roads]]")
    saved = read_file("figures.json") else panic("it has just been saved")
    write_file("figures.json", saved.replace(`"12"`, `"twenty-third"`))
    expect ok("show a").contains("roads v1 = twenty-third")
  })
}

test "a keep has lapsed if its wording was true again when it was saved" with scenarios {
  in_newsroom(() => {
    write_file("figures.json", kept_page.replace(`"amount":"1"`, `"amount":"0"`))
    _ = ok("update deaths 1 --source Coroner")
    expect listed() == "U1"
  })
}

test "a story that mixes units opens, and its copy is listed at the next change" with scenarios {
  in_newsroom(() => {
    write_file("figures.json", mixed_units)
    expect refused(1, "update cost '$13m' --source Council").starts_with("cost is £12m, and")
    _ = ok("update cost £13m --source Council")
    expect listed() == "C1"
  })
}

test "an article from before minutes counted keeps its moment, and its keep" with scenarios {
  in_newsroom(() => {
    write_file("figures.json", before_minutes)
    time = each("", " --as-of '2026-11-03 10:45'")
    _ = ok("publish morning -{time}", input: "Still [[12|roads]]")
    _ = ok("publish quote -{time}", input: "Floods. [[11|roads]]")
    _ = ok("update roads 14 --source Police --as-of '2026-11-03 10:45:10'")
    expect listed() == "C2 C5"
    _ = ok("correct roads 13 --version 1 --source County")
    expect listed() == "C1 C2 C3 C4 C5"
  })
}

test "an older article can give the figure for its minute, once that's stated" with scenarios {
  in_newsroom(() => {
    write_file("figures.json", before_minutes)
    _ = ok("publish morning - --as-of '2026-11-03 10:45'", input: "[[15|roads]]")
    _ = ok("publish early - --as-of '2026-11-03 10:45'", input: "[[15|roads]]")
    _ = ok("resolve C2 --note 'it was right'")
    expect listed() == "C5"
    _ = ok("correct roads 16 --source Police")
    expect listed() == "C5 C6 C7"
  })
}

test "an older stretch's tags keep their moment, and new ones get its minute" with scenarios {
  in_newsroom(() => {
    write_file("figures.json", before_minutes)
    post = "[[post a]] [[as of 2026-11-03 10:45]] [[12|roads]] [[15|roads]]"
    _ = ok("publish blog -", input: "[[post b]] Rain.\n{post}")
    _ = ok("publish blog -", input: "{post} [[fifteen|roads]]")
    expect refused(1, "publish blog -", input: "{post} [[twelve|roads]]").contains("roads v2 = 15")
    expect not ok("show blog").contains("taken out")
    _ = ok("correct roads 16 --source Police")
    expect listed() == "C2 C5 C6"
  })
}

test "an older story's keep lasts just while its sentence is seen to be the same" with scenarios {
  in_newsroom(() => {
    write_file("figures.json", kept_page)
    (page, ids) = each(
      ("[[No|deaths]] deaths have been reported.", ""),
      ("Floods. [[No|deaths]] deaths have\nbeen reported. More soon.", ""),
      ("[[No|deaths]] deaths have been confirmed.", "U1"),
      ("Police say\n[[No|deaths]] deaths have been reported.", "U1"),
      ("[[No|deaths]] deaths have been reported, say police.", "U1"),
    )
    _ = ok("publish latest -", page)
    expect listed() == ids
  })
}

test "a recorded sentence is read, found again and saved just as it was" with scenarios {
  in_newsroom(() => {
    write_file("figures.json", kept_sentence)
    _ = ok("publish latest -", input: "Floods. At dawn [[12|roads]] roads were shut. More soon.")
    saved = read_file("figures.json") else panic("it has just been saved")
    expect saved == kept_sentence.utf8_lossy()
      .replace(`"live","timing":{"logged":1}`, `"live","timing":{"logged":2}`)
  })
}
