fn london() -> Zone {
  zone.parse_posix("GMT0BST,M3.5.0/1,M10.5.0") else panic("that's a zone")
}

fn utc(text: Str) -> Moment { time.parse(text) else panic("the test's time is valid") }

// It's just after midnight on 2 July in London, and still 1 July in UTC.
fn read(text: Str) -> Moment { parse(text, london(), utc("2027-07-01T23:30:00Z")) }

expect read("now") == utc("2027-07-01T23:30:00Z")
expect read(each("0:15", "00:15", "2027-07-02 00:15")) == utc("2027-07-01T23:15:00Z")
expect read("2027-10-31 01:30+01:00") == utc("2027-10-31T00:30:00Z")
expect read("2027-10-31 01:30") fails :ambiguous(_)
expect read("2027-03-28 01:30") fails :skipped(_)
expect read(each("", "noon", "25:00", "2027-07-01", "0000-01-01T00:00+05:00")) fails :unreadable(_)

fn said(text: Str) -> StatedTime { stated(text, read(text)) }

test "a time with no seconds is a minute, however it's spelled" {
  text = each(
    "0:15",
    "00:15",
    "2027-07-02 00:15",
    "2027-07-01t23:15z",
    "2027-07-02T00:15+01:00",
    "2027-07-02 00:15 +0100",
    "2027-07-01T18:15-05:00",
    "2027-07-02T05+05:45",
    "20270702T0015+01:00",
    "2027-W26-5T00:15",
    "2027-07-01T23:15Z[GMT+08:00]",
  )
  expect said(text) == :minute(utc("2027-07-01T23:15:00Z"))
}

test "a time with seconds is exact, even if they're zero, and so is now" {
  text = each(
    "now",
    "0:30:00",
    "00:30:00.000",
    "2027-07-02 00:30:00",
    "2027-07-01t23:30:00,0z",
    "2027-07-02 00:30:00 +01:00",
    "20270702T003000+01:00",
  )
  expect said(text) == :stated(utc("2027-07-01T23:30:00Z"))
}

expect format(utc("2027-07-01T13:00:00Z"), london()) == "2027-07-01 14:00"
expect format(utc("2027-07-01T13:00:07.2Z"), london()) == "2027-07-01 14:00:08"
