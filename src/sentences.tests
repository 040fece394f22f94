import ./markup

fn settings(text: Str) -> List<Setting> { markup.parse(text).tags.map(tag => tag.setting) }

// Gives the first tag's sentence, with a # for its wording.
fn sentence(text: Str) -> Text {
  setting = settings(text)[0]
  "{setting.before}#{setting.after}"
}

test sentence {
  "Rain. Now [[1|a]] shut. More"                        => "Now # shut."
  "Rain!\r\nNow [[1|a]]?\u{a0}More"                     => "Now #?"
  "At 6.30am [[1.5|a]] shut.\" More"                    => "At 6.30am # shut.\" More"
  "In St. Ives [[1|a]]"                                 => "Ives #"
  "Rain\r\n \r\nNow [[1|a]]\n\nMore"                    => "Now #"
  "\u{feff} Now\n[[1|a]]\n[[2|b]]\t \u{a0}shut\n"       => "Now # 2 shut"
  "Rain [[post a]] Now [[1|a]] [[end]] More"            => "Now #"
  "[[post a]] Now [[1|a]] [[post b]] More"              => "Now #"
  "Up from\n[[as of 2027-01-09 10:00]]\n[[1|a]]\n[[end]]\nat ten" => "Up from # at ten"
  "Rain.[[as of 2027-01-09 10:00]] [[[1|a]] shut](url)" => "[# shut](url)"
}

test "any change to a sentence makes it another, however far it is from the tag" {
  words = "and so on ".repeat(50)
  text = "Now {words}[[1|a]] or 1, {words}shut."
  (from, to) =
    each(("Now", "Then"), ("Now", "now"), ("shut.", "shut!"), ("[[1|a]] or 1", "1 or [[1|a]]"))
  expect settings(text.replace(from, to))[0].spot != settings(text)[0].spot
}

test "other sentences, and how it's tagged, don't make a sentence another" {
  expect settings("Rain. Now [[nearly\n2 | a]] or [[3|b]]. More.")[0].spot
    == settings("Now [[nearly 2|a]] or 3.")[0].spot
}

test "a tag's neighbours are the nearest sentences that its post doesn't repeat" {
  text = "Gone. [[post a]] First. Again. [[1|a]]. Again. [[1|a]]. Last. [[post b]] [[1|a]]. Last."
  expect settings(text).map(setting => (setting.previous, setting.next)) == [
    (some(digest("First.")), some(digest("Last."))),
    (some(digest("First.")), some(digest("Last."))),
    (none, some(digest("Last."))),
  ]
}
