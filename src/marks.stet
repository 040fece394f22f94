// The marks that give part of some copy a time of its own, such as [[post 09:00]].
import unicode
import ./times

// A time stays as it's spelled, since its moment depends on where it's first published.
pub type Mark = post(label: Text) | as_of(time: Text, line: Size) | end

// The marks that a point in the copy is under: a post's label, and a stretch's time.
pub data Scope { post: Text? = none, stretch: Text? = none }

pub fn Scope.is_marked(self) -> Bool { @post is not none or @stretch is not none }

pub type BadMark = no_label | bad_label | label_taken(Text) | bad_time(Text) | nothing_open

pub BadMark is Shown {
  fn text(self) -> Text {
    match self {
      :no_label => "a post needs a label, as in [[post 09:00]]"
      :bad_label => "a post's label has to be on one line, with no square bracket"
      :label_taken(label) => "there's a post {label} already, so give this one another label"
      :bad_time(time) => "\"{time}\" isn't a date and a time, as in [[as of 2027-01-09 14:00]]"
      :nothing_open => "this [[end]] has nothing to end"
    }
  }
}

// Reads what's between double brackets. Returns none if it isn't meant as a mark.
pub fn read(inside: Str, line: Size) -> Mark? {
  claim if inside.has('|') { succeeds and result is none }

  if inside.has('|') { return none }
  words = unicode.words(inside)
  match words {
    ["end"] => :end
    ["post", ..] => :post(read_label(unicode.trim(inside).trim_prefix("post")))
    ["as", "of", ..] => :as_of(read_time(words[2..]), line)
    else => none
  }
}

const not_in_labels = ascii_set("[]\r\n")

fn read_label(text: Str) -> Text {
  label = unicode.trim(text)
  if label.is_empty() { fail BadMark.no_label }
  if label.find_in(not_in_labels) is not none { fail BadMark.bad_label }
  unicode.words(label).join(" ")
}

fn read_time(words: [Str]) -> Text {
  time = words.join(" ")
  if times.date_and_time(time) is none { fail BadMark.bad_time(time) }
  time
}

// Follows the marks through some copy, from its start.
pub type Outline {
  pub readonly marks: List<Mark> = [],
  pub readonly scope: Scope = Scope {},
  labels: Set<Text> = Set(),
}

pub fn Outline.new() -> Outline { Outline {} }

pub fn Outline.add(edit self, mark: Mark) {
  match mark {
    :post(label) => {
      if @labels.has(label) { fail BadMark.label_taken(label) }
      @labels.add(label)
      @scope = Scope { post: label }
    }
    :as_of(time, _) => @scope.stretch = time
    :end if @scope.stretch is not none => @scope.stretch = none
    :end => {
      if @scope.post is none { fail BadMark.nothing_open }
      @scope.post = none
    }
  }

  @marks.push(mark)
}
