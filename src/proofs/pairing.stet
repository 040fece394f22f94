// Terms and lemmas for the claims that each passage is continued once, and none is passed over.
part of pairing

spec fn is_queued(free: Map<Spelling, Deque<Size>>, mention: Mention, at: Int) -> Bool {
  free.get(mention.spelling) is some(queue) and any found in queue.items() { found == at }
}

spec fn are_distinct(positions: [Size]) -> Bool {
  every later in 0..positions.size {
    every earlier in 0..later { positions[earlier] != positions[later] }
  }
}

proof fn leaves_a_surplus(pairs: Pairs, earlier: [Mention], later: [Mention], index: Int) {
  require pairs.fit(earlier, later), 0 <= index < later.size, pairs.twins[index] is none
  require every at, is_taken in pairs.is_taken {
    is_taken or earlier[at].spelling != later[index].spelling
  }

  claim count_spelled(later, later[index].spelling) > count_spelled(earlier, later[index].spelling)

  spec spelling = later[index].spelling
  counts_twins(
    earlier.map(mention => mention.spelling == spelling),
    later.map(mention => mention.spelling == spelling),
    pairs.twins,
    index,
  )
}

// If each marked earlier item is the twin of a marked later one, there are at least as many of
// those.
proof fn counts_twins(was: [Bool], now: [Bool], twins: [Size?], spare: Int) {
  require twins.size == now.size, spare >= 0
  require every at, is_marked in was {
    if is_marked {
      any index, twin in twins { twin == at and now[index] and index != spare }
    }
  }

  claim was.count(it => it) + Int(spare < now.size and now[spare]) <= now.count(it => it)
  decreases now.size

  if now.size > 0 {
    spec last = now.size - 1
    if twins[last] is some(at) and at < was.size and now[last] and last != spare {
      counts_twins(was.with_item_at(at, false), now[..last], twins[..last], spare)
    } else {
      counts_twins(was, now[..last], twins[..last], spare)
    }
  }
}
