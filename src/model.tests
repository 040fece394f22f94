// Runs random stories through the real code and through a slow model, which is written from
// README.md in whole numbers, and compares their lists after every step.
import json
import ./edition { Filing, Status }
import ./house { Rules }
import ./markup
import ./passage { Decision }
import ./samples { hour, stamp, version }
import ./story { Item, Story }
import ./usage

table Figure | position: Size {
  north      | 0
  south      | 1
}

table Value | number: Int {
  zero      | 0
  nine      | 9
  ten       | 10
  eleven    | 11
  twenty    | 20
}

table Hour | number: Int {
  one      | 1
  two      | 2
  three    | 3
  four     | 4
  five     | 5
}

table Few | number: Size {
  first   | 0
  second  | 1
  third   | 2
}

table Phrase | tag: Str {
  ten        | "[[10|north]]"
  over_ten   | "[[more than 10|south]]"
  nearly_21  | "[[nearly 21|north + south]]"
  about_half | "[[about 50%|north / (north + south)]]"
  no_rise    | "[[at most 0|north - north@1]]"
}

type Step =
  | update(Figure, Value, Hour)
  | correct(Figure, Few, Value, Hour?)
  | file(Status, Phrase, Hour?)
  | take_out(Few)
  | close(Few)
  | resolve(Few)
  | set_strict(Bool)

data Known { figure: Figure, value: Int, hour: Int }

// Each article has one passage. Its lists are C, U and D, in that order.
data Piece {
  status: Status,
  phrase: Phrase,
  stated: Int?,
  known_count: Size,
  was_strict: Bool,
  is_in_copy: Bool = true,
  listed: [Bool; 3] = [false; 3],
  accepted: [(Int, Int)?; 3] = [none; 3],
}

data Model { known: List<Known>, pieces: List<Piece> = [], is_strict: Bool = false }

// Returns a numerator and a denominator, which is 0 if there's no value.
fn Model.value(self, phrase: Phrase, known: [Known]) -> (Int, Int) {
  north = known.filter(it => it.figure is :north).max_by(it => it.hour)?.value
  south = known.filter(it => it.figure is :south).max_by(it => it.hour)?.value
  match (phrase, north, south) {
    (:ten, some(n), _) => (n, 1)
    (:over_ten, _, some(s)) => (s, 1)
    (:nearly_21, some(n), some(s)) => (n + s, 1)
    (:about_half, some(n), some(s)) => if n + s == 0 {
      (0, 0)
    } else {
      (n / n.gcd(n + s), (n + s) / n.gcd(n + s))
    }
    (:no_rise, some(n), _) => (n - @known[0].value, 1)
    else => (0, 0)
  }
}

fn is_true(phrase: Phrase, value: (Int, Int), is_strict: Bool) -> Bool {
  (top, bottom) = value
  bottom != 0 and match phrase {
    :ten => top == 10
    :over_ten => top > 10
    :nearly_21 => top == 20 or (top == 19 and not is_strict)
    :about_half => 45 * bottom <= 100 * top <= 55 * bottom
    :no_rise => top <= 0
  }
}

// Returns the value that's at odds with the piece, if it belongs on this list.
fn Model.problem(self, piece: Piece, list: Size) -> (Int, Int)? {
  now = @value(piece.phrase, @known)
  then = if piece.stated is some(stated) {
    @value(piece.phrase, @known.filter(it => it.hour <= stated))
  } else if piece.status is :draft {
    now
  } else {
    @value(piece.phrase, @known[..piece.known_count])
  }

  was_wrong = not is_true(piece.phrase, then, piece.was_strict)
  if list == 0 and piece.status is not :draft and was_wrong { return then }
  if not piece.is_in_copy { return none }
  if list == 1 and piece.status is :live and not is_true(piece.phrase, now, @is_strict) {
    if not was_wrong or now != then { return now }
  }

  if list == 2 and piece.status is :draft and not is_true(piece.phrase, then, @is_strict) {
    return then
  }

  none
}

// Returns the value that an editor accepts by taking the piece off this list.
fn Model.untrue_of(self, piece: Piece, list: Size) -> (Int, Int)? {
  now = @value(piece.phrase, @known)
  is_live = piece.status is :live and piece.is_in_copy
  if list == 1 and is_live and not is_true(piece.phrase, now, @is_strict) { return now }
  @problem(piece, list)
}

fn Model.review(edit self) {
  for at in 0..@pieces.size {
    for list in 0..3 {
      problem = @problem(@pieces[at], list)
      if problem is not none and problem != @pieces[at].accepted[list] {
        @pieces[at].listed[list] = true
      }
    }
  }
}

fn Model.listed(self) -> List<Item> {
  var items = List<Item>()
  for at, piece in @pieces {
    for list, need in [usage.Need.correction, :update, :redraft] {
      if piece.listed[list] { items.push(Item { need, passage: at }) }
    }
  }

  items
}

fn filing(at: Size, status: Status, text: Str, stated: Int?) -> Filing {
  tags = markup.parse(text).tags
  Filing {
    article: "{at}",
    tags,
    status,
    stated: stated.map(hour),
    allows_untrue: true,
    stamp: stamp(),
  }
}

fn take_step(step: Step, edit story: Story, edit model: Model) {
  match step {
    :update(figure, value, time) => {
      is_taken = model.known.any(it => it.figure == figure and it.hour == time.number)
      _ = story.update_figure(figure.name, version("{value.number}", time.number)) catch _ {
        expect is_taken
        return
      }

      expect not is_taken
      model.known.push(Known { figure, value: value.number, hour: time.number })
    }
    :correct(figure, report, value, time) => {
      wrong = model.known.filter(it => it.figure == figure).get(report.number) else return
      right = Known { figure, value: value.number, hour: time?.number else wrong.hour }
      if model.known.any(it => it != wrong and it.figure == figure and it.hour == right.hour) {
        return
      }

      _ = story.correct_figure(figure.name, report.number, version("{right.value}", right.hour))
      model.known = model.known.map(it => if it == wrong { right } else { it })
    }
    :file(status, phrase, time) => {
      story.file(filing(model.pieces.size, status, phrase.tag, time?.number)) catch e {
        expect e is edition.Refusal(:no_version(_, _))
          and time is some(stated)
          and model.value(phrase, model.known.filter(it => it.hour <= stated.number)).1 == 0
        return
      }

      known_count = model.known.size
      model.pieces.push(Piece {
        status,
        phrase,
        stated: time?.number,
        known_count,
        was_strict: model.is_strict,
      })
    }
    :take_out(article) => {
      edit piece = model.pieces.get(article.number) else return
      story.file(filing(article.number, piece.status, "", none))
      piece.is_in_copy = false
    }
    :close(article) => {
      edit piece = model.pieces.get(article.number) else return
      if piece.status is :fixed { return }
      story.close("{article.number}")
      if piece.status is :live { piece.status = :fixed } else { piece.is_in_copy = false }
    }
    :resolve(choice) => {
      item = model.listed().get(choice.number) else return
      story.resolve(item, Decision { stamp: stamp(), note: "seen", keeps_wording: true })
      list = Int(item.need)
      model.pieces[item.passage].accepted[list] = model.untrue_of(model.pieces[item.passage], list)
      model.pieces[item.passage].listed[list] = false
    }
    :set_strict(is_strict) => {
      story.set_rules(Rules { nearly: if is_strict { 5 } else { 10 } }, hour(100))
      model.is_strict = is_strict
    }
  }
}

test "the lists match a plain model's" (steps: List<Step>) {
  var story = Story.new(), model = Model { known: [] }
  for figure in Figure.all {
    story.add_figure(figure.name, version("10", 2))
    model.known.push(Known { figure, value: 10, hour: 2 })
  }

  for step in steps {
    take_step(step, edit story, edit model)
    model.review()
    expect Set.of(story.listed()) == Set.of(model.listed())
  }

  expect json.decode_saved<Story>(json.encode(story)) == story

  // Filing copy again with the same tags, as after mending a typo, changes no list.
  for at, piece in model.pieces {
    if not piece.is_in_copy { continue }
    story.file(
      filing(at, piece.status, piece.phrase.tag, piece.stated)
    ) catch edition.Refusal(:no_version(_, _)) {
      expect piece.stated is not none  // Its report has since been moved to a later time.
    }
  }

  expect Set.of(story.listed()) == Set.of(model.listed())
}
