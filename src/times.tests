fn london() -> Zone {
  zone.parse_posix("GMT0BST,M3.5.0/1,M10.5.0") else panic("that's a zone")
}

fn utc(text: Str) -> Moment { time.parse(text) else panic("the test's time is valid") }

// It's just after midnight on 2 July in London, and still 1 July in UTC.
fn read(text: Str) -> Moment { parse(text, london(), utc("2027-07-01T23:30:00Z")) }

expect read("now") == utc("2027-07-01T23:30:00Z")
expect read(each("0:15", "00:15", "2027-07-02 00:15")) == utc("2027-07-01T23:15:00Z")
expect read("2027-10-31 01:30+01:00") == utc("2027-10-31T00:30:00Z")
expect read("2027-10-31 01:30") fails :ambiguous(_)
expect read("2027-03-28 01:30") fails :skipped(_)
expect read(each("", "noon", "25:00", "2027-07-01", "0000-01-01T00:00+05:00")) fails :unreadable(_)

expect format(utc("2027-07-01T13:00:00Z"), london()) == "2027-07-01 14:00"
expect format(utc("2027-07-01T13:00:07.2Z"), london()) == "2027-07-01 14:00:08"
