// Times as the newsroom's clocks show them.
import time
import zone { LocalResult, LocalTime, ParsedTime, Zone }
import ./ledger { StatedTime }

pub type BadTime = unreadable(Text) | ambiguous(Text) | skipped(Text)

pub BadTime is Shown {
  fn text(self) -> Text {
    match self {
      :unreadable(text) => "\"{text}\" isn't a time, such as 14:00, \"2027-01-09 14:00\" or now"
      :ambiguous(text) => "the clocks showed {text} twice, so give the date and an offset too"
      :skipped(text) => "the clocks skipped {text}"
    }
  }
}

// A time with no date is today's. A date with no time is refused, and not taken to be midnight.
pub fn parse(text: Str, local: Zone, now: Moment) -> Moment {
  if text == "now" { return now }
  padded = if text.find(':') == 1 { "0{text}" } else { "{text}" }
  time_of_day = time.TimeOfDay.parse(padded) else return parse_dated(text, local)
  only_moment(text, local.to_moment(LocalTime {
    date: local.to_local(now).date,
    time: time_of_day,
  }))
}

pub fn parse_dated(text: Str, local: Zone) -> Moment {
  only_moment(text, (date_and_time(text) else fail BadTime.unreadable(text)).moment_in(local))
}

pub fn date_and_time(text: Str) -> ParsedTime? {
  if text.has(':') { zone.parse_iso8601(text) } else { none }
}

// What copy speaks of, if it gives this moment in these words.
pub fn stated(text: Str, moment: Moment) -> StatedTime {
  if text == "now" or has_seconds(text) { :stated(moment) } else { :minute(moment) }
}

const after_date = ascii_set("Tt ")
const in_clock = ascii_set("0123456789:")

// This counts digits, since an offset may have a colon, and 20270109T140000+01:00 has no other.
fn has_seconds(text: Str) -> Bool {
  clock = if text.find_in(after_date) is some(at) { text[at + 1..] } else { text }
  clock[..clock.skip(0, in_clock)].bytes.count(byte => byte.is_digit()) > 4
}

fn only_moment(text: Str, found: LocalResult) -> Moment {
  match found {
    :unique(moment) => if time.parse(time.format(moment)) == moment {
      moment
    } else {
      fail BadTime.unreadable(text)  // It's outside the years that can be saved.
    }
    :ambiguous(_, _) => fail BadTime.ambiguous(text)
    :skipped(_, _) => fail BadTime.skipped(text)
  }
}

// This rounds up to a second, so that copy which states the time shown for a report is covered by
// that report.
pub fn format(moment: Moment, local: Zone) -> Text {
  seconds = moment.micros().ceil_div(1_000_000)
  pattern = if seconds % 60 == 0 { "%Y-%m-%d %H:%M" } else { "%Y-%m-%d %H:%M:%S" }
  local.format(pattern, Moment.from_seconds(seconds))
}
