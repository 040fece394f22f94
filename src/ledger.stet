// Every version of every figure. An update adds a report, which holds from its own time on. A
// correction adds a version to a report, and takes the place of what that report said all along.
import json { Json }
import ./fraction { Fraction }
import ./quantity { Quantity, Unit }

pub const name_letters = ascii_set("abcdefghijklmnopqrstuvwxyz0123456789_")

pub type Name = Text where is_name(it), "has to begin with a-z, and have only a-z, 0-9 and _"

pub fn is_name(text: Str) -> Bool {
  text.get(0) is some('a'..='z') and text.skip(0, name_letters) == text.size
}

// A figure's value, as an editor typed it.
pub type Amount { pub readonly written: Text, pub readonly quantity: Quantity }

pub Amount is Shown, FromText {
  misfit = "must be a number, such as 1,200 or $4.5m or 95%"

  fn text(self) -> Text { @written }

  fn read(text: Str) -> Amount? {
    Amount { written: text.words().list().join(" "), quantity: try quantity.parse(text) }
  }
}

// Who did something, and when.
pub data Stamp { by: Text, at: Moment }
pub data Version { amount: Amount, as_of: Moment, source: Text, logged: Stamp }

pub data Report {
  serial: Size,  // How many reports, of any figure, were logged before this one.
  original: Version,
  corrections: List<Version> = [],
}

pub fn Report.current(self) -> read Version {
  if @corrections.is_empty() { @original } else { @corrections[@corrections.size - 1] }
}

// It's written v2 for a figure's second report, and v2.1 for that report's first correction.
pub data VersionId { report: Size, corrections: Size }

pub VersionId is Shown {
  fn text(self) -> Text {
    if @corrections == 0 { "v{@report + 1}" } else { "v{@report + 1}.{@corrections}" }
  }
}

// The point in the story that some copy speaks of.
pub type Timing =
  | stated(Moment)  // The copy gives this exact time.
  | minute(Moment)  // It gives a time with no seconds, and so the whole minute that starts here.
  | logged(Size)    // It gives none, and was published when this many reports had been logged.
  | latest

pub type StatedTime = Timing where it is :stated(_) | :minute(_)

// The time that the copy gives, if it gives one.
pub fn Timing.start(self) -> Moment? {
  match self {
    :stated(time) | :minute(time) => time
    :logged(_) | :latest => none
  }
}

pub fn Timing.covers(self, report: Report) -> Bool {
  match self {
    :stated(time) => report.current().as_of <= time
    :minute(start) => report.current().as_of - start < 1m
    :logged(count) => report.serial < count
    :latest => true
  }
}

// Returns the position of the report that holds at that point.
pub fn in_force(reports: [Report], timing: Timing) -> Size? {
  claim (result is none) == every report in reports { not timing.covers(report) }
  claim if result is some(chosen) {
    chosen < reports.size and timing.covers(reports[chosen]) and every at, report in reports {
      if timing.covers(report) and at != chosen {
        report.current().as_of < reports[chosen].current().as_of
          or (report.current().as_of == reports[chosen].current().as_of and at < chosen)
      }
    }
  }

  // Every report within a stated minute counts for it, and none that's dated after it does.
  claim if timing is :minute(start) {
    if result is some(chosen) {
      reports[chosen].current().as_of - start < 60s and every report in reports {
        report.current().as_of <= reports[chosen].current().as_of
          or report.current().as_of - start >= 60s
      }
    } else {
      every report in reports { report.current().as_of - start >= 60s }
    }
  }

  var best: Size? = none
  for at, report in reports {
    if not timing.covers(report) { continue }
    if best is some(rival) and report.current().as_of < reports[rival].current().as_of { continue }
    best = at
  }

  best
}

// A figure as the copy names it. With a pin, as in roads@2, it means that report at any time.
pub data Reference { name: Text, pin: Size? = none }

pub type Ledger {
  pub readonly figures: Map<Text, List<Report>> = Map(),
  pub readonly report_count: Size = 0,
}
  claim every method { keeps_versions(old self, self) }
  claim every method {
    if (old self).is_whole() { @is_whole() }
  }

// Its parts agree. A saved ledger is checked for this as it's read.
pub spec fn Ledger.is_whole(self) -> Bool {
  @report_count == @figures.values().sum(reports => reports.size) and every _, reports in @figures {
    not reports.is_empty() and every report in reports { report.serial < @report_count }
  }
}

// No version of a figure is changed or lost.
pub spec fn keeps_versions(was: Ledger, now: Ledger) -> Bool {
  every name: Text, id: VersionId {
    if was.version(name, id) is not none { now.version(name, id) == was.version(name, id) }
  }
}

pub Ledger is Json
pub Stamp is Json
pub Timing is Json
pub VersionId is Json

pub fn Ledger.new() -> Ledger { Ledger {} }

// Whether it's a fixed point in the story, which reports that are logged from now on come after.
pub fn Ledger.has_reached(self, timing: Timing) -> Bool {
  match timing {
    :stated(_) | :minute(_) => true
    :logged(count) => count <= @report_count
    :latest => false
  }
}

pub fn Ledger.version_of(self, reference: Reference, timing: Timing) -> VersionId? {
  reports = try @figures.get(reference.name)
  at = reference.pin else try in_force(reports, timing)
  VersionId { report: at, corrections: (try reports.get(at)).corrections.size }
}

pub fn Ledger.version(self, name: Str, id: VersionId) -> read Version? {
  report = try (try @figures.get(name)).get(id.report)
  if id.corrections == 0 { report.original } else { report.corrections.get(id.corrections - 1) }
}

pub fn Ledger.value_of(self, reference: Reference, timing: Timing) -> Fraction? {
  // It's the last word on the report that holds at that point.
  claim if reference.pin is none and @figures.get(reference.name) is some(reports) {
    if in_force(reports, timing) is some(at) {
      result == reports[at].current().amount.quantity.value()
    } else {
      result is none
    }
  }

  // With a pin, it's the last word on that report, whatever the time.
  claim if reference.pin is some(pin) and @figures.get(reference.name) is some(reports) {
    if pin < reports.size {
      result == reports[pin].current().amount.quantity.value()
    } else {
      result is none
    }
  }

  claim if not @figures.has(reference.name) { result is none }

  id = try @version_of(reference, timing)
  (try @version(reference.name, id)).amount.quantity.value()
}

pub fn Ledger.unit_of(self, reference: Reference, timing: Timing) -> Unit? {
  // It's that of the version which gives the value.
  claim if @figures.get(reference.name) is some(reports)
      and (reference.pin else in_force(reports, timing)) is some(at)
      and at < reports.size {
    result == reports[at].current().amount.quantity.unit
  } else {
    result is none
  }

  id = try @version_of(reference, timing)
  (try @version(reference.name, id)).amount.quantity.unit
}

// Copy that states no time speaks of the latest figures, at the moment that it's published.
pub proof fn logged_so_far_is_latest(ledger: Ledger, reference: Reference) {
  require ledger.is_whole()
  claim ledger.version_of(reference, :logged(ledger.report_count))
    == ledger.version_of(reference, :latest)
}

pub type Refusal =
  | name_taken(Text)
  | no_figure(Text)
  | no_report(Text, Int)
  | same_time(Text, Size)
  | other_unit(Text, latest: Amount)
  | in_future

pub Refusal is Shown {
  fn text(self) -> Text {
    match self {
      :name_taken(name) => "{name} is logged already, so update it or correct it"
      :no_figure(name) => "there's no figure called {name}"
      :no_report(name, at) => "{name} has no v{at + 1}"
      :same_time(name, at) => "{name} v{at + 1} is for that very time, so correct that version"
      :other_unit(name, latest) => "{name} is {latest}, and an update can't change, add or drop a"
        + " unit: write it in the same way, or correct that version first"
      :in_future => "a figure can't be as of a time that's still to come"
    }
  }
}

spec fn is_past(version: Version) -> Bool { version.as_of <= version.logged.at }

pub spec fn keeps_others(was: Ledger, now: Ledger, name: Str) -> Bool {
  every other: Text {
    other == name or identical(now.figures.get(other), was.figures.get(other))
  }
}

// Whether a report as of `start` has begun at that point, and none of the others has taken over.
pub spec fn lasts_until(start: Moment, timing: Timing, others: [Report]) -> Bool {
  match timing {
    :stated(time) => start <= time
      and every report in others { not (start < report.current().as_of <= time) }
    :minute(first) => start - first < 1m and every report in others {
      report.current().as_of <= start or report.current().as_of - first >= 1m
    }
    :latest => every report in others { report.current().as_of < start }
    :logged(_) => false
  }
}

pub fn Ledger.add(edit self, name: Name, take version: Version) {
  claim succeeds == (not (old @figures).has(name) and is_past(old version))
  claim keeps_others(old self, self, name)
  claim every timing: Timing {
    if succeeds and lasts_until((old version).as_of, timing, []) {
      @value_of(Reference { name }, timing) == (old version).amount.quantity.value()
    }
  }

  if @figures.has(name) { fail Refusal.name_taken(name) }
  check_time(name, [], none, version)
  @figures[name] = [Report { serial: @report_count, original: version }]
  @report_count += 1
}

// Whether copy with this timing speaks of a point before an update that's about to be logged.
pub spec fn Ledger.precedes(self, timing: Timing, update_as_of: Moment) -> Bool {
  match timing {
    :stated(time) => time < update_as_of
    :minute(start) => update_as_of - start >= 1m
    :logged(count) => count <= @report_count
    :latest => false
  }
}

// An update as of this moment leaves the past as it was.
pub spec fn keeps_past(was: Ledger, now: Ledger, as_of: Moment) -> Bool {
  every reference: Reference, timing: Timing {
    if was.precedes(timing, as_of) and was.value_of(reference, timing) is not none {
      now.value_of(reference, timing) == was.value_of(reference, timing)
        and now.unit_of(reference, timing) == was.unit_of(reference, timing)
    }
  }
}

pub fn Ledger.update(edit self, name: Str, take version: Version) -> VersionId {
  claim keeps_past(old self, self, (old version).as_of)

  // The new value holds from its own time on, until a later report's.
  claim every timing: Timing {
    if succeeds
        and (old @figures).get(name) is some(earlier)
        and lasts_until((old version).as_of, timing, earlier) {
      @value_of(Reference { name }, timing) == (old version).amount.quantity.value()
    }
  }

  claim keeps_others(old self, self, name)
  claim succeeds
    == ((old @figures).get(name) is some(earlier)
      and is_past(old version)
      and (old version).amount.quantity.unit == (old self).unit_of(Reference { name }, :latest)
      and every report in earlier { report.current().as_of != (old version).as_of })

  edit reports = @figures.get(name) else fail Refusal.no_figure(name)
  check_time(name, reports, none, version)
  check_unit(name, reports, version)
  reports.push(Report { serial: @report_count, original: version })
  id = VersionId { report: reports.size - 1, corrections: 0 }
  @report_count += 1
  id
}

pub fn Ledger.correct(edit self, name: Str, report: Size, take version: Version) -> VersionId {
  // From now on, the report says what the correction does.
  claim if succeeds {
    @value_of(Reference { name, pin: report }, :latest) == (old version).amount.quantity.value()
  }

  // It changes that report alone, which keeps its place in the order they were logged.
  claim keeps_others(old self, self, name) and @report_count == old @report_count
  claim if succeeds {
    (old @figures).get(name) is some(was)
      and @figures.get(name) is some(now)
      and report < was.size
      and now.size == was.size
      and now[report].serial == was[report].serial
      and identical(now[report].current(), old version)
      and every at in 0..was.size { at == report or identical(now[at], was[at]) }
  }

  edit reports = @figures.get(name) else fail Refusal.no_figure(name)
  if report >= reports.size { fail Refusal.no_report(name, report) }
  check_time(name, reports, report, version)
  reports[report].corrections.push(version)
  VersionId { report, corrections: reports[report].corrections.size }
}

// Two values for one moment can't both be right, so the second would be a correction in disguise.
fn check_time(name: Str, reports: [Report], corrected: Size?, version: Version) {
  if version.as_of > version.logged.at { fail Refusal.in_future }
  for at, report in reports {
    if at != corrected and report.current().as_of == version.as_of {
      fail Refusal.same_time(name, at)
    }
  }
}

// A figure that has only moved on is still in the same unit.
fn check_unit(name: Str, reports: [Report], version: Version) {
  latest = in_force(reports, :latest) else panic("a figure has a report")
  amount = reports[latest].current().amount
  if version.amount.quantity.unit != amount.quantity.unit { fail Refusal.other_unit(name, amount) }
}
