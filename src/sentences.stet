// Finds the sentence that each tag is in, as readers see it and however it's wrapped.
import codec
import json { Json }
import sha256
import ./paragraphs

// Where a tag stands in its edition. Sentences are known by their digests, and the words around it
// are cut short, so that a long sentence isn't saved again with each of its tags.
pub data Setting {
  position: Size,  // How many tags come before it.
  spot: Spot,
  before: Text,
  after: Text,

  // The nearest sentences of its post, on each side, that the post doesn't repeat. Any other could
  // seem to tell apart two tags when the copy would be the same without either.
  previous: Text? = none,
  next: Text? = none,
}

pub Setting is Json { spot as "sentence" }

// A tag's sentence, and where it stands in it. Two tags have the same spot if they're at the same
// point of sentences that are the same, word for word.
pub type Spot = Text

fn spot_at(sentence_digest: Str, offset: Size) -> Spot { "{sentence_digest} {offset}" }

// A setting has up to this much of its sentence on each side of the tag.
const saved_bytes = 100

const stops = ascii_set(".!?")

// `spans` has the start and the end of each tag's wording.
data Sentence { text: Text = "", spans: List<(Size, Size)> = [] }

// Follows some copy from its start. A section is a post, or a run of copy that's outside posts.
pub type Reader {
  sections: List<List<Sentence>> = [],  // Those that have ended.
  sentences: List<Sentence> = [],       // Those that have ended in this section.
  open: Sentence = Sentence {},
  is_after_space: Bool = false,
}

pub fn Reader.new() -> Reader { Reader {} }

pub fn Reader.add_prose(edit self, prose: Str) {
  for number, paragraph in paragraphs.split(prose) {
    if number > 0 { @end_sentence() }
    for char in paragraph.chars {
      if char.is_space() {
        if @open.text.bytes.last() is some(byte) and stops.has(byte) { @end_sentence() }
        @is_after_space = true
      } else if char != byte_order_mark {
        @add_space()
        @open.text.push_char(char)
      }
    }
  }
}

const byte_order_mark: Char = '\u{feff}'

pub fn Reader.add_tag(edit self, wording: Str) {
  @add_space()
  @open.spans.push((@open.text.size, @open.text.size + wording.size))
  @open.text.add(wording)
}

fn Reader.add_space(edit self) {
  if @is_after_space and not @open.text.is_empty() { @open.text.push(' ') }
  @is_after_space = false
}

fn Reader.end_sentence(edit self) {
  if not @open.text.is_empty() { @sentences.push(replace(edit @open, Sentence {})) }
}

// A post starts or ends here, and so does a section.
pub fn Reader.end_section(edit self) {
  @end_sentence()
  @sections.push(replace(edit @sentences, []))
}

// Makes a setting for each tag, once all the copy has been read.
pub fn Reader.into_settings(take self) -> List<Setting> {
  var reader = self, settings = List<Setting>()
  reader.end_section()
  for section in take reader.sections { add_settings(edit settings, section) }
  settings
}

fn add_settings(edit settings: List<Setting>, section: [Sentence]) {
  digests = section.map(sentence => digest(sentence.text))
  var counts = Map<Text, Int>()
  for found in digests { counts.increment(found) }
  unrepeated = List.filled_by(digests.size, at => at).filter(at => counts[digests[at]] == 1)
  for at, sentence in section {
    previous = unrepeated.get(unrepeated.partition_point(other => other < at) - 1)
    next = unrepeated.get(unrepeated.partition_point(other => other <= at))
    for (start, end) in sentence.spans {
      settings.push(Setting {
        position: settings.size,
        spot: spot_at(digests[at], start),
        before: sentence.text[..start].last_bytes(saved_bytes),
        after: sentence.text[end..].first_bytes(saved_bytes),
        previous: previous.map(other => digests[other]),
        next: next.map(other => digests[other]),
      })
    }
  }
}

fn digest(text: Str) -> Text { codec.base64_url(sha256.sha256(text)[..16]) }
