// The marks that give part of some copy a time of its own, such as [[post 09:00]].
import unicode

pub type Mark = post(label: Text) | end

// The marks that a point in the copy is under.
pub data Scope { post: Text? = none }

pub fn Scope.is_marked(self) -> Bool { @post is not none }

pub type BadMark = no_label | bad_label | label_taken(Text) | nothing_open

pub BadMark is Shown {
  fn text(self) -> Text {
    match self {
      :no_label => "a post needs a label, as in [[post 09:00]]"
      :bad_label => "a post's label has to be on one line, with no square bracket"
      :label_taken(label) => "there's a post {label} already, so give this one another label"
      :nothing_open => "this [[end]] has nothing to end"
    }
  }
}

// Reads what's between double brackets. Returns none if it isn't meant as a mark.
pub fn read(inside: Str) -> Mark? {
  claim if inside.has('|') { succeeds and result is none }

  if inside.has('|') { return none }
  match unicode.words(inside) {
    ["end"] => :end
    ["post", ..] => :post(read_label(unicode.trim(inside).trim_prefix("post")))
    else => none
  }
}

const not_in_labels = ascii_set("[]\r\n")

fn read_label(text: Str) -> Text {
  label = unicode.trim(text)
  if label.is_empty() { fail BadMark.no_label }
  if label.find_in(not_in_labels) is not none { fail BadMark.bad_label }
  unicode.words(label).join(" ")
}

// Follows the marks through some copy, from its start.
pub type Outline {
  pub readonly marks: List<Mark> = [],
  pub readonly scope: Scope = Scope {},
  labels: Set<Text> = Set(),
}

pub fn Outline.new() -> Outline { Outline {} }

pub fn Outline.add(edit self, mark: Mark) {
  match mark {
    :post(label) => {
      if @labels.has(label) { fail BadMark.label_taken(label) }
      @labels.add(label)
      @scope = Scope { post: label }
    }
    :end => {
      if @scope.post is none { fail BadMark.nothing_open }
      @scope.post = none
    }
  }

  @marks.push(mark)
}
