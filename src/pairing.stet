// Works out which tag of a new edition is which passage of the last one. Where several are spelled
// alike, the words around them tell them apart.
part proofs/pairing

import ./marks { Scope }

// A tag's wording and formula, and the marks that it's under, as they're written.
pub data Spelling { wording: Text, formula: Text, scope: Scope }

// A tag in its place in the copy.
pub type Mention {
  pub readonly spelling: Spelling,
  excerpt: Text,

  // The words of its sentence, going outward from the tag. An empty one marks where they end.
  before: List<Text>,
  after: List<Text>,
}

pub fn Mention.new(take spelling: Spelling, excerpt: Str) -> Mention {
  claim result.spelling == old spelling

  (lead_in, lead_out) = excerpt.cut_text("[{spelling.wording}]")
  before = words_of(lead_in.split_in(stops).last() else panic("a split has a part")).reversed()
  after = words_of((lead_out else "").split_in(stops)[0])
  Mention { spelling, excerpt, before: before + [""], after: after + [""] }
}

const stops = ascii_set(".!?")
const gaps = ascii_set(" ,;:\"")

fn words_of(text: Str) -> List<Text> {
  text.split_in(gaps).filter(word => not word.is_empty()).map(word => word.lower_ascii())
}

// What two mentions that are spelled alike can have in common: a whole excerpt, this many words on
// each side, or nothing more.
type Clue = excerpt | words(before: Size, after: Size) | nothing

// An excerpt seldom has more than this on a side.
const max_words = 8

fn strongest_first() -> List<Clue> {
  var clues: List<Clue> = [:excerpt]
  for total in reverse 1..=2 * max_words {
    for after in max(total - max_words, 0)..=min(total, max_words) {
      clues.push(:words(total - after, after))
    }
  }

  clues
}

// Returns none if it hasn't that many words.
fn Mention.key(self, clue: Clue) -> (Spelling, Text)? {
  claim if result is some((spelling, _)) { spelling == @spelling }
  claim if clue is :nothing { result == (@spelling, "") }

  match clue {
    :excerpt => (@spelling, @excerpt)
    :words(before, after) => {
      if before > @before.size or after > @after.size { return none }
      (@spelling, "{@before[..before].join(" ")} {@after[..after].join(" ")}")
    }
    :nothing => (@spelling, "")
  }
}

pub spec fn count_spelled(mentions: [Mention], spelling: Spelling) -> Int {
  mentions.count(mention => mention.spelling == spelling)
}

// Returns, for each later mention, the position of the earlier one that it continues, if any.
pub fn pair(earlier: [Mention], later: [Mention]) -> List<Size?> {
  claim result.size == later.size and every index, twin in result {
    if twin is some(at) {
      at < earlier.size and earlier[at].spelling == later[index].spelling
    }
  }

  claim are_apart(result)

  // One is only left over if there are more like it than there were.
  claim every index, twin in result {
    if twin is none {
      count_spelled(later, later[index].spelling) > count_spelled(earlier, later[index].spelling)
    }
  }

  var pairs = Pairs {
    twins: List.filled_by(later.size, _ => none),
    is_taken: List.filled(earlier.size, false),
  }

  for clue in strongest_first() { pairs.add(earlier, later, clue) }

  pairs.add(earlier, later, :nothing)
  prove every index, twin in pairs.twins {
    if twin is none {
      count_spelled(later, later[index].spelling) > count_spelled(earlier, later[index].spelling)
    }
  } by {
    if twin is none { leaves_a_surplus(pairs, earlier, later, index) }
  }

  pairs.twins
}

pub spec fn are_apart(twins: [Size?]) -> Bool {
  every second, twin in twins {
    every first in 0..second { twin is none or twins[first] != twin }
  }
}

// `twins` has an item for each later mention, and `is_taken` for each earlier one.
data Pairs { twins: List<Size?>, is_taken: List<Bool> }

spec fn Pairs.fit(self, earlier: [Mention], later: [Mention]) -> Bool {
  @twins.size == later.size
    and @is_taken.size == earlier.size
    and are_apart(@twins)
    and every index, twin in @twins {
      if twin is some(at) {
        at < earlier.size and @is_taken[at] and earlier[at].spelling == later[index].spelling
      }
    }
    and every at, is_taken in @is_taken { not is_taken or @twins.has(at) }
}

// Pairs the mentions that are still free and have this clue in common, in the order they come.
fn Pairs.add(edit self, earlier: [Mention], later: [Mention], clue: Clue) {
  proved require @fit(earlier, later)
  claim @fit(earlier, later)
  claim if clue is :nothing {
    every index, twin in @twins {
      every at, is_taken in @is_taken {
        twin is not none or is_taken or earlier[at].spelling != later[index].spelling
      }
    }
  }

  var free = Map<(Spelling, Text), Deque<Size>>()
  for at, mention in earlier {
    invariant every _, queue in free { is_rising(queue.items()) }
    invariant every key, queue in free {
      every found in queue.items() {
        found < at and not @is_taken[found] and earlier[found].spelling == key.0
      }
    }

    invariant are_queued_once(free)
    invariant if clue is :nothing {
      every done in 0..at { @is_taken[done] or is_queued(free, earlier[done], done) }
    }

    if not @is_taken[at] and mention.key(clue) is some(key) {
      free.get_or_insert(key, Deque()).push_back(at)
    }
  }

  if free.size == 0 { return }
  for index, mention in later {
    invariant @fit(earlier, later)
    invariant every _, queue in free { is_rising(queue.items()) }
    invariant every key, queue in free {
      every found in queue.items() {
        found < earlier.size and not @is_taken[found] and earlier[found].spelling == key.0
      }
    }

    invariant are_queued_once(free)
    invariant if clue is :nothing {
      every at, is_taken in @is_taken { is_taken or is_queued(free, earlier[at], at) }
    }

    invariant if clue is :nothing {
      every done in 0..index {
        every at, is_taken in @is_taken {
          @twins[done] is not none or is_taken or earlier[at].spelling != later[done].spelling
        }
      }
    }

    if @twins[index] is none
        and mention.key(clue) is some(key)
        and edit free.get(key) is some(queue)
        and queue.pop_front() is some(at) {
      @twins[index] = at
      @is_taken[at] = true
    }
  }
}
