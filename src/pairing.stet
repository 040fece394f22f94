// Works out which tag of a new edition is which passage of the last one. Where several are spelled
// alike, lookalikes.stet says which go together.
part proofs/pairing

import ./lookalikes
import ./marks { Scope }
import ./sentences { Setting }

// A tag's wording and formula, and the marks that it's under, as they're written.
pub data Spelling { wording: Text, formula: Text, scope: Scope }

// A tag in its place in the copy.
pub data Mention {
  spelling: Spelling,
  excerpt: Text,
  setting: Setting,
  // It's from an older story, so its setting is only what its excerpt shows.
  is_older: Bool = false,
  keeps: Size = 0,  // How many lists a --keep is holding it off.
}

pub spec fn count_spelled(mentions: [Mention], spelling: Spelling) -> Int {
  mentions.count(mention => mention.spelling == spelling)
}

// Returns, for each later mention, the position of the earlier one that it continues, if any.
pub fn pair(earlier: [Mention], later: [Mention]) -> List<Size?> {
  claim result.size == later.size and every index, twin in result {
    if twin is some(at) {
      at < earlier.size and earlier[at].spelling == later[index].spelling
    }
  }

  claim are_apart(result)

  // One is only left over if there are more like it than there were.
  claim every index, twin in result {
    if twin is none {
      count_spelled(later, later[index].spelling) > count_spelled(earlier, later[index].spelling)
    }
  }

  turns = lookalikes.turns(earlier, later)
  pairs = pair_in_order(earlier, later, in_turn(turns.earlier), in_turn(turns.later))
  prove every index, twin in pairs.twins {
    if twin is none {
      count_spelled(later, later[index].spelling) > count_spelled(earlier, later[index].spelling)
    }
  } by {
    if twin is none { leaves_a_surplus(pairs, earlier, later, index) }
  }

  pairs.twins
}

pub spec fn are_apart(twins: [Size?]) -> Bool {
  every second, twin in twins {
    every first in 0..second { twin is none or twins[first] != twin }
  }
}

// `twins` has an item for each later mention, and `is_taken` for each earlier one.
data Pairs { twins: List<Size?>, is_taken: List<Bool> }

spec fn Pairs.fit(self, earlier: [Mention], later: [Mention]) -> Bool {
  @twins.size == later.size
    and @is_taken.size == earlier.size
    and are_apart(@twins)
    and every index, twin in @twins {
      if twin is some(at) {
        at < earlier.size and @is_taken[at] and earlier[at].spelling == later[index].spelling
      }
    }
    and every at, is_taken in @is_taken { not is_taken or @twins.has(at) }
}

fn in_turn(turns: [Int]) -> List<Size> {
  claim is_order_of(result, turns.size)

  List.filled_by(turns.size, at => Size(at)).sorted_by(at => turns[at])
}

// Takes each edition's mentions in the order given, and pairs those that are spelled alike.
fn pair_in_order(earlier: [Mention], later: [Mention], was: [Size], now: [Size]) -> Pairs {
  proved require is_order_of(was, earlier.size) and is_order_of(now, later.size)
  claim result.fit(earlier, later)
  claim every index, twin in result.twins {
    every at, is_taken in result.is_taken {
      twin is not none or is_taken or earlier[at].spelling != later[index].spelling
    }
  }

  var free = Map<Spelling, Deque<Size>>()
  for done, at in was {
    invariant every _, queue in free { are_distinct(queue.items()) }
    invariant every spelling, queue in free {
      every found in queue.items() {
        found < earlier.size and was[..done].has(found) and earlier[found].spelling == spelling
      }
    }

    invariant every nth in 0..done { is_queued(free, earlier[was[nth]], was[nth]) }

    free.get_or_insert(earlier[at].spelling, Deque()).push_back(at)
  }

  var pairs = Pairs {
    twins: List.filled_by(later.size, _ => none),
    is_taken: List.filled(earlier.size, false),
  }

  for done, index in now {
    invariant pairs.fit(earlier, later)
    invariant every _, queue in free { are_distinct(queue.items()) }
    invariant every spelling, queue in free {
      every found in queue.items() {
        found < earlier.size and not pairs.is_taken[found] and earlier[found].spelling == spelling
      }
    }

    invariant every at, is_taken in pairs.is_taken { is_taken or is_queued(free, earlier[at], at) }
    invariant every nth in done..now.size { pairs.twins[now[nth]] is none }
    invariant every nth in 0..done {
      every at, is_taken in pairs.is_taken {
        pairs.twins[now[nth]] is not none
          or is_taken
          or earlier[at].spelling != later[now[nth]].spelling
      }
    }

    if edit free.get(later[index].spelling) is some(queue) and queue.pop_front() is some(at) {
      pairs.twins[index] = at
      pairs.is_taken[at] = true
    }
  }

  pairs
}
