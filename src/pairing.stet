// Works out which tag of a new edition is which passage of the last one.
//
// Where several are spelled alike, lookalikes.stet proposes which go together. That's a matter of
// judgement, and is only tested, so nothing here relies on it. Whatever it proposes, a pair is
// spelled alike, no passage is continued twice, and none is passed over.
part proofs/pairing

import ./lookalikes { Pair }
import ./mention { Mention, Spelling }

pub spec fn count_spelled(mentions: [Mention], spelling: Spelling) -> Int {
  mentions.count(mention => mention.spelling == spelling)
}

// Returns, for each later mention, the position of the earlier one that it continues, if any.
pub fn pair(earlier: [Mention], later: [Mention]) -> List<Size?> {
  claim result.size == later.size and every index, twin in result {
    if twin is some(at) {
      at < earlier.size and earlier[at].spelling == later[index].spelling
    }
  }

  claim are_apart(result)

  // One is only left over if there are more like it than there were.
  claim every index, twin in result {
    if twin is none {
      count_spelled(later, later[index].spelling) > count_spelled(earlier, later[index].spelling)
    }
  }

  var pairs = Pairs.proposed(lookalikes.tell_apart(earlier, later), earlier, later)
  pairs.add_the_rest(earlier, later)
  prove every index, twin in pairs.twins {
    if twin is none {
      count_spelled(later, later[index].spelling) > count_spelled(earlier, later[index].spelling)
    }
  } by {
    if twin is none { leaves_a_surplus(pairs, earlier, later, index) }
  }

  pairs.twins
}

pub spec fn are_apart(twins: [Size?]) -> Bool {
  every second, twin in twins {
    every first in 0..second { twin is none or twins[first] != twin }
  }
}

// `twins` has an item for each later mention, and `is_taken` for each earlier one.
data Pairs { twins: List<Size?>, is_taken: List<Bool> }

spec fn Pairs.fit(self, earlier: [Mention], later: [Mention]) -> Bool {
  @twins.size == later.size
    and @is_taken.size == earlier.size
    and are_apart(@twins)
    and every index, twin in @twins {
      if twin is some(at) {
        at < earlier.size and @is_taken[at] and earlier[at].spelling == later[index].spelling
      }
    }
    and every at, is_taken in @is_taken { not is_taken or @twins.has(at) }
}

fn Pairs.add(edit self, at: Size, index: Size) {
  @twins[index] = at
  @is_taken[at] = true
}

fn Pairs.proposed(proposals: [Pair], earlier: [Mention], later: [Mention]) -> Pairs {
  claim result.fit(earlier, later)

  var pairs = Pairs {
    twins: List.filled_by(later.size, _ => none),
    is_taken: List.filled(earlier.size, false),
  }

  for proposal in proposals {
    (at, index) = (proposal.earlier, proposal.later)
    is_free = not pairs.is_taken[at] and pairs.twins[index] is none
    if is_free and earlier[at].spelling == later[index].spelling { pairs.add(at, index) }
  }

  pairs
}

// Pairs whichever of the others are spelled alike, such as a tag that's the only one of its kind.
fn Pairs.add_the_rest(edit self, earlier: [Mention], later: [Mention]) {
  proved require @fit(earlier, later)
  claim @fit(earlier, later)
  claim every index, twin in @twins {
    every at, is_taken in @is_taken {
      twin is not none or is_taken or earlier[at].spelling != later[index].spelling
    }
  }

  var free = Map<Spelling, Deque<Size>>()
  for at, mention in earlier {
    invariant every _, queue in free { are_distinct(queue.items()) }
    invariant every spelling, queue in free {
      every found in queue.items() {
        found < at and not @is_taken[found] and earlier[found].spelling == spelling
      }
    }

    invariant every done in 0..at { @is_taken[done] or is_queued(free, earlier[done], done) }

    if not @is_taken[at] { free.get_or_insert(mention.spelling, Deque()).push_back(at) }
  }

  for index, mention in later {
    invariant @fit(earlier, later)
    invariant every _, queue in free { are_distinct(queue.items()) }
    invariant every spelling, queue in free {
      every found in queue.items() {
        found < earlier.size and not @is_taken[found] and earlier[found].spelling == spelling
      }
    }

    invariant every at, is_taken in @is_taken { is_taken or is_queued(free, earlier[at], at) }
    invariant every done in 0..index {
      every at, is_taken in @is_taken {
        @twins[done] is not none or is_taken or earlier[at].spelling != later[done].spelling
      }
    }

    if @twins[index] is not none { continue }
    if edit free.get(mention.spelling) is some(queue) and queue.pop_front() is some(at) {
      @add(at, index)
    }
  }
}
