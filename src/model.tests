// Runs random stories through the real code and through a slow model, which is written from
// README.md in whole numbers, and compares their lists after every step.
import json
import zone { Zone }
import ./article { Status }
import ./edition { Filing }
import ./house { Rules }
import ./ledger { Stamp, StatedTime, Version }
import ./lists
import ./passage { Decision }
import ./samples { filing, hour, stamp, version }
import ./story { Item, Story }
import ./times
import ./usage { Need }

table Figure | position: Size {
  north      | 0
  south      | 1
}

table Value   | sign: Str | number: Int {
  zero        | ""        | 0
  nine        | ""        | 9
  ten         | ""        | 10
  eleven      | ""        | 11
  twenty      | ""        | 20
  ten_dollars | "$"       | 10
  ten_pounds  | "£"       | 10
  ten_euros   | "€"       | 10
}

fn Value.written(self) -> Text { "{@sign}{@number}" }

// A report's time, in seconds from midnight.
table Dated   | second: Int {
  one         | 3600
  two         | 7200
  two_00_01   | 7201
  three       | 10800
  three_00_59 | 10859
  three_01    | 10860
  four        | 14400
  five        | 18000
  five_00_40  | 18040
}

// A time that copy states, and the last second that it takes in.
table Stated  | clock: Str | until: Int {
  one         | "01:00"    | 3659
  two         | "02:00"    | 7259
  two_sharp   | "02:00:00" | 7200
  three       | "03:00"    | 10859
  three_00_30 | "03:00:30" | 10830
  four        | "04:00"    | 14459
  five        | "05:00"    | 18059
}

fn Stated.written(self) -> Text { "1970-01-01 {@clock}" }

fn Stated.as_read(self) -> StatedTime {
  times.stated(@written(), times.parse_dated(@written(), Zone.new_utc()))
}

// All copy is filed at 05:00:20, before the last of those minutes is over.
const filed_second = 18020

fn version_at(amount: Str, second: Int) -> Version {
  Version { ..version(amount, 0), as_of: Moment.from_seconds(second) }
}

table Few | number: Size {
  first   | 0
  second  | 1
  third   | 2
}

table Phrase | tag: Str {
  ten        | "[[10|north]]"
  over_ten   | "[[more than 10|south]]"
  nearly_21  | "[[nearly 21|north + south]]"
  about_half | "[[about 50%|north / (north + south)]]"
  no_rise    | "[[at most 0|north - north@1]]"
  dollars    | "[[$10|north]]"
  up_to_20   | "[[up to $20|north + south]]"
}

type Phrases = List<Phrase> where it.size <= 3

data Edition {
  status: Status,
  phrases: Phrases,
  time: Stated?,
  anyway: Bool,
  untagged: Bool = false,
  is_reworded: Bool = false,  // Each tag's sentence has another word.
}

// A line of copy, with the post and the stretch that it's in.
data Line { post: Few? = none, stretch: Stated? = none, phrase: Phrase? }

// What a new edition does to the lines that follow an article's phrases.
type Rework = add(Line) | drop(Few) | move(Few, post: Few?, stretch: Stated?) | turn_over

type Step =
  | update(Figure, Value, Dated)
  | correct(Figure, Few, Value, Dated?)
  | file(Edition)
  | replace(Few, Edition)
  | file_again(Few, Phrase?)  // The same copy with no time, and perhaps one more tag.
  | rework(Few, Rework, time: Stated?, anyway: Bool)
  | reword(Few)
  | take_out(Few)
  | close(Few)
  | resolve(Few, keeps_wording: Bool)
  | set_strict(Bool)

data Known { figure: Figure, value: Value, second: Int }

// `bottom` is 0 if there's no value. `signs` has the currencies that are at odds with the phrase.
data Worth { top: Int, bottom: Int = 1, signs: Text = "" }

// What copy speaks of: a time, the reports that were known, or the latest figures.
type Point = at(Int) | known(Size) | now

// `posts` has the point of each post that readers can see.
data Page {
  status: Status,
  point: Point,
  phrases: Phrases,
  lines: List<Line>,
  posts: Map<Few, Point>,
  is_reworded: Bool,
}

// How a passage stands with one list. `accepted` is the value that an editor last resolved it at.
data Standing { is_listed: Bool = false, accepted: Worth? = none, is_kept: Bool = false }

// One passage.
data Piece {
  page: Size,
  status: Status,
  phrase: Phrase,
  line: Line,
  position: Size,  // How far down the copy it is.
  point: Point,
  reports: List<Size>,
  was_strict: Bool,
  is_in_copy: Bool = true,
  correction: Standing = Standing {},
  update: Standing = Standing {},
  redraft: Standing = Standing {},
}

fn Piece.on(self, list: Need) -> edit Standing {
  match list {
    :correction => @correction
    :update => @update
    :redraft => @redraft
  }
}

data Model {
  known: List<Known>,
  pages: List<Page> = [],
  pieces: List<Piece> = [],
  is_strict: Bool = false,
  filings: Size = 0,
}

fn Model.known_at(self, point: Point) -> List<Known> {
  match point {
    :at(time) => @known.filter(it => it.second <= time)
    :known(count) => copy @known[..count]
    :now => @known
  }
}

// Returns the position of each report that the phrase uses, or none if a figure has no report yet.
fn Model.reports(self, phrase: Phrase, point: Point) -> List<Size>? {
  var positions = List<Size>()
  for figure in Figure.all {
    if not phrase.tag.contains(figure.name) { continue }
    used = try @known_at(point).filter(it => it.figure == figure).max_by(it => it.second)
    positions.push(try @known.find(used))
  }

  positions
}

fn Model.value(self, phrase: Phrase, known: [Known]) -> Worth {
  north = known.filter(it => it.figure is :north).max_by(it => it.second)?.value
  south = known.filter(it => it.figure is :south).max_by(it => it.second)?.value
  not_dollars = [north, south].map(value => (value?.sign else "").replace("$", ""))
  match (phrase, north?.number, south?.number) {
    (:ten, some(n), _) => Worth { top: n }
    (:over_ten, _, some(s)) => Worth { top: s }
    (:nearly_21, some(n), some(s)) => Worth { top: n + s }
    (:about_half, some(n), some(s)) if n + s > 0 => Worth {
      top: n / n.gcd(n + s),
      bottom: (n + s) / n.gcd(n + s),
    }
    (:no_rise, some(n), _) => Worth { top: n - @known[0].value.number }
    (:dollars, some(n), _) => Worth { top: n, signs: not_dollars[0] }
    (:up_to_20, some(n), some(s)) => Worth { top: n + s, signs: not_dollars.join("") }
    (:up_to_20, _, _) => Worth { top: 0, bottom: 0, signs: not_dollars.join("") }
    else => Worth { top: 0, bottom: 0 }
  }
}

fn is_true(phrase: Phrase, value: Worth, is_strict: Bool) -> Bool {
  Worth { top, bottom, signs } = value
  bottom != 0 and signs.is_empty() and match phrase {
    :ten | :dollars => top == 10
    :over_ten => top > 10
    :nearly_21 => top == 20 or (top == 19 and not is_strict)
    :about_half => 45 * bottom <= 100 * top <= 55 * bottom
    :no_rise => top <= 0
    :up_to_20 => top <= 20
  }
}

// Copy isn't wrong for what happened after it went out, even within the minute that it states.
fn Model.is_right(self, phrase: Phrase, point: Point, is_strict: Bool) -> Bool {
  as_it_went_out: Point = if point is :at(until) { :at(min(until, filed_second)) } else { point }
  [point, as_it_went_out].any(it => is_true(phrase, @value(phrase, @known_at(it)), is_strict))
}

// Returns the value that's at odds with the piece, if it belongs on this list.
fn Model.problem(self, piece: Piece, list: Need) -> Worth? {
  now = @value(piece.phrase, @known)
  then = @value(piece.phrase, @known_at(piece.point))
  was_wrong = not @is_right(piece.phrase, piece.point, piece.was_strict)
  if list is :correction and piece.status is not :draft and was_wrong { return then }
  if not piece.is_in_copy { return none }
  if list is :update and piece.status is :live and not is_true(piece.phrase, now, @is_strict) {
    if not was_wrong or now != then or piece.correction.accepted == then { return now }
  }

  if list is :redraft and piece.status is :draft and not is_true(piece.phrase, then, @is_strict) {
    return then
  }

  none
}

// Returns the value that an editor accepts by taking the piece off this list.
fn Model.untrue_of(self, piece: Piece, list: Need) -> Worth? {
  now = @value(piece.phrase, @known)
  is_live = piece.status is :live and piece.is_in_copy
  if list is :update and is_live and not is_true(piece.phrase, now, @is_strict) { return now }
  @problem(piece, list)
}

fn Model.is_true_for(self, piece: Piece, list: Need) -> Bool {
  if list is :correction {
    return @is_right(piece.phrase, piece.point, piece.was_strict)
  }

  value = @value(piece.phrase, @known_at(if list is :update { :now } else { piece.point }))
  is_true(piece.phrase, value, @is_strict)
}

fn Model.review(edit self) {
  for at in 0..@pieces.size {
    for list in Need.all {
      if @pieces[at].on(list).is_kept and @is_true_for(@pieces[at], list) {
        @pieces[at].on(list).accepted = none
      }

      problem = @problem(@pieces[at], list)
      if problem is not none and problem != @pieces[at].on(list).accepted {
        @pieces[at].on(list).is_listed = true
      }
    }
  }
}

fn Model.listed(self) -> List<Item> {
  var items = List<Item>()
  for at, piece in @pieces {
    for need in Need.all {
      if piece.on(need).is_listed { items.push(Item { need, passage: at }) }
    }
  }

  items
}

type Outcome = filed | published | untagged | no_report | untrue

// The whole copy, with each post's lines together.
fn all_lines(phrases: [Phrase], lines: [Line]) -> List<Line> {
  phrases.map(phrase => Line { phrase })
    + lines.sorted_by(line => lines.find_where(it => it.post == line.post) else panic("it's there"))
}

fn has_tags(phrases: [Phrase], lines: [Line]) -> Bool {
  all_lines(phrases, lines).any(line => line.phrase is not none)
}

fn Model.file(edit self, page: Size, sent: Edition, lines: [Line]) -> Outcome {
  was = @pages.get(page)?.status else :draft
  if sent.status is :draft and was is not :draft { return :published }
  had_tags = @pages.get(page) is some(last) and has_tags(last.phrases, last.lines)
  if had_tags and not has_tags(sent.phrases, lines) and not sent.untagged { return :untagged }
  status = if was is :live { was } else { sent.status }
  page_point: Point = match (sent.time, was, status) {
    (some(time), _, _) => :at(time.until)
    (none, _, :draft) => :now
    (none, :fixed, :fixed) => @pages[page].point
    else => :known(@known.size)
  }

  var posts = Map<Few, Point>()
  for label in lines.filter_map(line => line.post) {
    first_published = @pages.get(page)?.posts.get(label) else :known(@known.size)
    if status is not :draft { posts[label] = first_published }
  }

  var pieces = copy @pieces, paired = Set<Size>(), is_refused = false
  for edit piece in pieces {
    if piece.page == page { piece.is_in_copy = false }
  }

  new_lines = all_lines(sent.phrases, lines)
  for position, line in new_lines {
    phrase = line.phrase else continue
    (point, kind): (Point, Status) = match (line.post, line.stretch, status) {
      (none, none, _) => (page_point, status)
      (_, some(time), :draft) => (:at(time.until), :draft)
      (_, some(time), _) => (:at(time.until), :fixed)
      (some(_), none, :draft) => (:now, :draft)
      (some(label), none, _) => (posts[label], :fixed)
    }

    reports = @reports(phrase, point) else return :no_report
    is_right = @is_right(phrase, point, @is_strict)
    staying = @staying(page, status, line, new_lines.count(it => it == line))
    if staying.first_where(it => not paired.has(it)) is some(at) {
      paired.add(at)
      twin = @pieces[at]
      has_same_reports = twin.point is :known(_) and twin.reports == reports
      if twin.point == point or (point is :known(_) and (not is_right or has_same_reports)) {
        pieces[at] = Piece { ..twin, status: kind, position }
        if sent.is_reworded != @pages[page].is_reworded {
          for list in Need.all { pieces[at].on(list).accepted = none }
        }

        continue
      }
    }

    if not is_right and status is not :draft and not sent.anyway { is_refused = true }
    pieces.push(Piece {
      page,
      status: kind,
      phrase,
      line,
      position,
      point,
      reports,
      was_strict: @is_strict,
    })
  }

  if is_refused { return :untrue }
  @pieces = pieces
  filed = Page {
    status,
    point: page_point,
    phrases: sent.phrases,
    lines,
    posts,
    is_reworded: sent.is_reworded,
  }

  if page < @pages.size { @pages[page] = filed } else { @pages.push(filed) }
  :filed
}

fn Piece.keeps(self) -> Size {
  [@correction, @update, @redraft].count(it => {
    it.is_kept and it.accepted is not none and not it.is_listed
  })
}

// The pieces that are like this line, in order. If there's room for fewer, kept ones go first.
fn Model.staying(self, page: Size, status: Status, line: Line, room: Size) -> List<Int> {
  var alike = List.filled_by(@pieces.size, at => at).sorted_by(at => @pieces[at].position)
  alike.retain(at => {
    piece = @pieces[at]
    piece.page == page
      and piece.line == line
      and piece.is_in_copy
      and (piece.status is :draft) == (status is :draft)
  })

  while alike.size > room {
    gone = alike.max_by(at => (@pieces[at].keeps(), @pieces[at].position)) else panic("it has some")
    alike.retain(at => at != gone)
  }

  alike
}

fn Piece.place(self) -> usage.Place {
  match (@status, @is_in_copy) {
    (:draft, true) => :draft
    (:live, true) => :live
    (:fixed, true) => :fixed
    (:draft, false) => :discarded
    (_, false) => :replaced
  }
}

// Each tag is a sentence, between others that no edition shares, so only order tells it from
// another.
fn written(lines: [Line], number: Size, is_reworded: Bool) -> Text {
  var text = "", open: Few? = none
  for at, line in lines {
    if line.post != open {
      text.add(if line.post is some(label) { "[[post {label.name}]]" } else { "[[end]]" })
      open = line.post
    }

    text.add("Filing {number}, line {at}. ")
    if is_reworded { text.add("Still ") }
    if line.stretch is some(time) { text.add("[[as of {time.written()}]]") }
    text.add(line.phrase?.tag else "")
    text.add(if line.stretch is none { ".\n" } else { "[[end]].\n" })
  }

  text
}

fn Edition.as_filed(self, page: Size, lines: [Line], number: Size) -> Filing {
  text = written(all_lines(@phrases, lines), number, @is_reworded)
  Filing {
    ..filing(@status, text, @time.map(time => time.as_read())),
    article: "{page}",
    allows_untrue: @anyway,
    allows_untagged: @untagged,
    stamp: Stamp { by: "ed", at: Moment.from_seconds(filed_second) },
  }
}

fn file_in_both(page: Size, sent: Edition, lines: [Line], edit story: Story, edit model: Model) {
  real = sent.as_filed(page, lines, model.filings)
  model.filings += 1
  match model.file(page, sent, lines) {
    :filed => expect story.file(real) succeeds
    :published => expect story.file(real) fails :published(_)
    :untagged => expect story.file(real) fails :untagged(_)
    :no_report => expect story.file(real) fails :no_version(_, _, _)
    :untrue => expect story.file(real) fails :untrue(_)
  }
}

fn reworked(take lines: List<Line>, rework: Rework) -> List<Line> {
  match rework {
    :add(line) => lines.insert(0, line)
    :drop(at) => if at.number < lines.size { _ = lines.remove(at.number) }
    :move(at, post, stretch) => if edit lines.get(at.number) is some(line) {
      line = Line { post, stretch, phrase: line.phrase }
    }
    :turn_over => lines.reverse()
  }

  lines
}

fn take_step(step: Step, edit story: Story, edit model: Model) {
  match step {
    :update(figure, value, time) => {
      is_taken = model.known.any(it => it.figure == figure and it.second == time.second)
      latest = model.known.filter(it => it.figure == figure).max_by(it => it.second)
      is_refused = is_taken or latest?.value.sign != value.sign
      _ = story.update_figure(figure.name, version_at(value.written(), time.second)) catch _ {
        expect is_refused
        return
      }

      expect not is_refused
      model.known.push(Known { figure, value, second: time.second })
    }
    :correct(figure, report, value, time) => {
      wrong = model.known.filter(it => it.figure == figure).get(report.number) else return
      right = Known { figure, value, second: time?.second else wrong.second }
      if model.known.any(it => it != wrong and it.figure == figure and it.second == right.second) {
        return
      }

      _ = story.correct_figure(
        figure.name,
        report.number,
        version_at(value.written(), right.second),
      )
      model.known = model.known.map(it => if it == wrong { right } else { it })
    }
    :file(sent) => file_in_both(model.pages.size, sent, [], edit story, edit model)
    :replace(article, sent) =>
      file_in_both(min(article.number, model.pages.size), sent, [], edit story, edit model)
    :file_again(article, added) => {
      Page { status, phrases, lines, is_reworded, .. } = model.pages.get(article.number) else return
      longer = if added is some(phrase) { Phrases.of(phrases + [phrase]) } else { none }
      sent = Edition { status, phrases: longer else phrases, time: none, anyway: true, is_reworded }
      file_in_both(article.number, sent, lines, edit story, edit model)
    }
    :rework(article, rework, time, anyway) => {
      Page { status, phrases, lines, is_reworded, .. } = model.pages.get(article.number) else return
      sent = Edition { status, phrases, time, anyway, is_reworded }
      file_in_both(article.number, sent, reworked(lines, rework), edit story, edit model)
    }
    :reword(article) => {
      Page { status, phrases, lines, is_reworded, .. } = model.pages.get(article.number) else return
      sent = Edition { status, phrases, time: none, anyway: false, is_reworded: not is_reworded }
      file_in_both(article.number, sent, lines, edit story, edit model)
    }
    :take_out(article) => {
      status = model.pages.get(article.number)?.status else return
      sent = Edition { status, phrases: [], time: none, anyway: false, untagged: true }
      file_in_both(article.number, sent, [], edit story, edit model)
    }
    :close(article) => {
      edit page = model.pages.get(article.number) else return
      if page.status is :fixed { return }
      story.close("{article.number}")
      if page.status is :live {
        page.status = :fixed
      } else {
        page = Page { ..page, phrases: [], lines: [] }
      }

      for edit piece in model.pieces {
        if piece.page != article.number { continue }
        if piece.status is :draft { piece.is_in_copy = false } else { piece.status = :fixed }
      }
    }
    :resolve(choice, keeps_wording) => {
      item = model.listed().get(choice.number) else return
      list = item.need
      piece = model.pieces[item.passage]
      (accepted, live) = (model.untrue_of(piece, list), model.untrue_of(piece, :update))
      decision = Decision { stamp: stamp(), note: "seen", keeps_wording }
      if accepted is not none and piece.is_in_copy and not keeps_wording {
        expect story.resolve(item, decision) fails :still_untrue
        return
      }

      story.resolve(item, decision)
      model.pieces[item.passage].on(list) = Standing { accepted, is_kept: keeps_wording }

      // To keep a live page that's still wrong in the same way is to keep it from an update too.
      if list is :correction
          and not piece.update.is_listed
          and live is not none
          and live == accepted {
        model.pieces[item.passage].update = Standing { accepted: live, is_kept: true }
      }
    }
    :set_strict(is_strict) => {
      story.set_rules(Rules { nearly: if is_strict { 5 } else { 10 } }, hour(100))
      model.is_strict = is_strict
    }
  }
}

table heading_of(list: Need) -> Str {
  :correction => "Corrections"
  :update     => "Live updates"
  :redraft    => "Stale drafts"
}

// Reads the entries back from the report, each from under its own heading.
fn printed(story: Story) -> List<Item> {
  var items = List<Item>(), heading = ""
  for line in lists.report(story, false, Zone.new_utc()).lines() {
    if line.is_empty() or line.starts_with(" ") { continue }
    if Item.read(line.cut(' ').0) is some(item) {
      expect heading.starts_with(heading_of(item.need))
      items.push(item)
    } else {
      heading = line
    }
  }

  items
}

fn compare(steps: [Step]) {
  var story = Story.new(), model = Model { known: [] }
  for figure in Figure.all {
    story.add_figure(figure.name, version("10", 2))
    model.known.push(Known { figure, value: :ten, second: Dated.two.second })
  }

  for step in steps {
    take_step(step, edit story, edit model)
    model.review()
    expect Set.of(story.listed()) == Set.of(model.listed())
    expect story.passages.map(passage => (passage.article, passage.place))
      == model.pieces.map(piece => ("{piece.page}", piece.place()))
  }

  expect printed(story) == model.listed().sorted_by(item => Int(item.need))
  expect json.decode_saved<Story>(json.encode(story)) == story

  // Filing copy again with the same tagged sentences, as after mending another, changes no list.
  for at, page in model.pages {
    time = Stated.all.first_where(it => page.point == :at(it.until))
    Page { status, phrases, is_reworded, .. } = page
    sent = Edition { status, phrases, time, anyway: true, is_reworded }
    again = sent.as_filed(at, page.lines, model.filings)
    story.file(again) catch edition.Refusal(:no_version(_, _, _)) {
      // Its report has since been moved to a later time.
      expect time is not none or page.lines.any(line => line.stretch is not none)
    }
  }

  expect Set.of(story.listed()) == Set.of(model.listed())
}

test "the lists match a plain model's" (steps: List<Step>) { compare(steps) }

// A random story seldom has true copy to overtake, so this one starts with some of each kind.
test "the lists match the model's once copy has gone out" (steps: List<Step>, time: Stated?) {
  opening = [Status.live, :fixed, :draft].map(status => {
    Step.file(Edition { status, phrases: [:ten, :nearly_21, :ten], time, anyway: false })
  })

  compare(opening + steps)
}

// Nor does it often return to a value that was kept. This one keeps untrue wording on each list,
// lets anything happen, and then goes back to the same values and the same rules.
test "the lists match the model's when a kept value comes back" (
  steps: List<Step>,
  is_true_between: Bool,
  is_wrong_unit: Bool,
) {
  opening = [Status.live, :fixed, :draft].map(status => {
    Step.file(Edition { status, phrases: [:dollars, :nearly_21], time: none, anyway: false })
  })

  kept: Value = if is_wrong_unit { :ten_pounds } else { :nine }
  go_wrong: List<Step> = [:correct(:north, :first, kept, none), :set_strict(true)]
  keep_all = List.filled(6, Step.resolve(:first, true))
  come_true: List<Step> = if is_true_between { [:correct(:north, :first, :ten, none)] } else { [] }
  compare(opening + go_wrong + keep_all + steps + come_true + go_wrong)
}

data Round { rework: Rework, anyway: Bool, then: Step }

// Nor does it stay with one blog. This one goes through edition after edition as events move on.
test "the lists match the model's as a blog is reworked" (status: Status, rounds: List<Round>) {
  lines = [
    Line { post: :first, phrase: :ten },
    Line { post: :first, stretch: :three, phrase: :ten },
    Line { post: :second, phrase: none },
  ]

  var steps: List<Step> = [:file(Edition { status, phrases: [:ten], time: none, anyway: false })]
  for line in lines { steps.push(:rework(:first, :add(line), none, false)) }
  steps.push(:update(:north, :eleven, :four))
  for round in rounds {
    steps += [Step.rework(:first, round.rework, none, round.anyway), round.then]
  }

  compare(steps)
}

// Nor does it often put several reports in the minute that some true copy states.
test "the lists match the model's as reports come in around a stated minute" (
  time: Stated,
  updates: List<(Dated, Bool)>,
  steps: List<Step>,
) {
  opening = [Status.live, :fixed, :draft].map(status => {
    Step.file(Edition { status, phrases: [:ten], time, anyway: false })
  })

  stretch: List<Step> = [:rework(:first, :add(Line { stretch: time, phrase: :ten }), time, false)]
  reports = updates.map(((dated, is_ten)) => {
    Step.update(:north, if is_ten { :ten } else { :eleven }, dated)
  })

  compare(opening + stretch + reports + steps)
}

// The page's first tag becomes a new use, so it was filed after the second, which is then dropped.
test "the model pairs tags that are alike by their order in the copy" {
  page = Edition { status: :live, phrases: [:ten], time: none, anyway: false }
  compare([
    :file(page),
    :update(:north, :eleven, :three),
    :update(:north, :ten, :four),
    :correct(:north, :third, :nine, none),
    :file_again(:first, :ten),
    :correct(:north, :third, :ten, none),
    :file_again(:first, none),
    :replace(:first, page),
  ])
}
