import ./article { Status }
import ./samples { filing, hour, story_of_twelve_roads, version }

fn Story.uses(self) -> List<Text> {
  @passages.map(passage => {
    versions = passage.usage.versions.map(id => "{id}").join(" ")
    "{passage.usage.wording} {versions} {passage.place.name}"
  })
}

test "a draft's passages give way to the published ones" {
  var story = story_of_twelve_roads()
  story.file(filing(:draft, "[[over 10|roads]]"))
  _ = story.update_figure("roads", version("15", 12))
  story.file(filing(:fixed, "[[over 10|roads]], up [[3|roads - roads@1]]"))
  expect story.uses() == ["over 10 v1 discarded", "over 10 v2 fixed", "3 v2 v1 fixed"]
  expect story.file(filing(:draft, "")) fails :published(_)
}

test "an article that's mended later still speaks of its own time" {
  var story = story_of_twelve_roads()
  story.file(filing(:fixed, "[[12|roads]] rods"))
  _ = story.update_figure("roads", version("15", 12))
  story.file(filing(:fixed, "Flood\n[[12|roads]] roads, or [[a dozen|roads]]"))
  expect story.uses() == ["12 v1 fixed", "a dozen v1 fixed"]
  expect story.passages[0].line == 2

  expect story.file(filing(:fixed, "[[15|roads]]")) fails :untrue(_)
  story.file(filing(:fixed, "[[15|roads]]", :stated(hour(13))))
  expect story.uses() == ["12 v1 replaced", "a dozen v1 replaced", "15 v2 fixed"]
}

test "each version that a live page has used is remembered once" {
  var story = story_of_twelve_roads()
  page = "[[over 10|roads]] [[12|roads]]"
  story.file(filing(:live, page))
  story.add_figure("homes", version("1", 9))
  story.file(filing(:fixed, page))
  expect story.uses() == ["over 10 v1 live", "12 v1 live"]

  _ = story.update_figure("roads", version("15", 12))
  story.file(filing(:live, page))
  expect story.uses() == ["over 10 v1 replaced", "12 v1 live", "over 10 v2 live"]

  story.close("a")
  expect story.uses() == ["over 10 v1 replaced", "12 v1 fixed", "over 10 v2 fixed"]
  expect story.close("a") fails :not_open(_)
}

test "a tag that's used twice is two passages" {
  var story = story_of_twelve_roads()
  story.file(filing(:fixed, "[[12|roads]] [[12|roads]]"))
  story.file(filing(:fixed, "[[12|roads]]"))
  expect story.uses() == ["12 v1 fixed", "12 v1 replaced"]
}

test "copy that's refused changes nothing" {
  var story = story_of_twelve_roads()
  expect story.file(filing(:draft, "[[1|homes]]")) fails :no_version(1, _, _)
  expect story.file(filing(:draft, "[[12|roads@2]]")) fails :no_version(1, _, _)
  expect story.file(filing(:fixed, "[[12|roads]]", :stated(hour(8)))) fails :no_version(1, _, _)
  expect story.file(filing(:fixed, "[[12|roads]]", :stated(hour(101)))) fails :in_future
  expect story.file(filing(:live, "[[12|roads]] [[11|roads]]")) fails :untrue([_])
  expect story == story_of_twelve_roads()
}

test "untrue copy can be drafted, or recorded as published on purpose" {
  var story = story_of_twelve_roads()
  story.file(filing(:draft, "[[11|roads]]"))
  story.file(Filing { ..filing(:fixed, "[[11|roads]]"), allows_untrue: true })
  expect story.uses() == ["11 v1 discarded", "11 v1 fixed"]
}

test "a draft that drops its stated time is judged by the latest figures" {
  var story = story_of_twelve_roads()
  _ = story.update_figure("roads", version("15", 12))
  story.file(filing(:draft, "[[12|roads]]", :stated(hour(10))))
  expect story.listed().is_empty()
  story.file(filing(:draft, "[[12|roads]]"))
  expect story.listed() == [Item { need: :redraft, passage: 1 }]
}

// Ways to write a half, each with its unit.
table Half    | text: Str           | unit: Str? {
  plain       | "0.5"               | none
  in_millions | "0.0000005 million" | none
  dollars     | "$0.50"             | "$"
  dollars_k   | "$0.0005k"          | "$"
  pounds      | "£0.50"             | "£"
  euros       | "€0.50"             | "€"
  yen         | "¥0.5"              | "¥"
  rupees      | "₹0.5"              | "₹"
  percent     | "50%"               | "share"
  per_cent    | "fifty per cent"    | "share"
  half        | "half"              | "share"
  quarters    | "two quarters"      | "share"
  one_in_two  | "one in two"        | "share"
}

// Each comes to a half when a and b do, so only a unit can make it untrue.
table Working | formula: Str      | is_plain: Bool {
  figure      | "a"               | true
  pinned      | "a@1"             | true
  sum         | "a + (b - 50%)"   | true
  cancelled   | "b - b + a"       | true
  product     | "a * b * 2"       | false
  quotient    | "a + b - (1 / 2)" | false
}

test "wording in one unit is never true of a plain sum in another" (
  said: Half,
  a: Half,
  b: Half,
  working: Working,
  status: Status,
) {
  var story = Story.new()
  for name in ["a", "b"] { story.add_figure(name, version(said.text, 9)) }
  tag = "[[{said.text}|{working.formula}]]"
  story.file(filing(status, tag))
  _ = story.correct_figure("a", 0, version(a.text, 9))
  _ = story.correct_figure("b", 0, version(b.text, 9))

  used = if working.formula.has('b') { [a, b][..] } else { [a][..] }
  is_untrue = working.is_plain
    and said.unit is not none
    and used.any(it => it.unit is not none and it.unit != said.unit)
  expect story.listed().size == if is_untrue { 1 } else { 0 }

  another = Filing { ..filing(:fixed, tag), article: "another" }
  if is_untrue {
    expect story.file(another) fails :untrue(_)
  } else {
    expect story.file(another) succeeds
  }
}

test "an update has to be in the unit of the latest version" {
  (latest, next) = (each(Half.all), each(Half.all))
  var story = story_of_twelve_roads()
  _ = story.update_figure("roads", version("15", 12))
  _ = story.update_figure("roads", version("13", 10))
  _ = story.correct_figure("roads", 1, version(latest.text, 12))
  update = version(next.text, each(11, 13))
  if next.unit == latest.unit {
    expect story.update_figure("roads", update) succeeds
  } else {
    expect story.update_figure("roads", update) fails _
  }
}
