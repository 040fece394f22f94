// Puts a new edition's passages in place of the last one's.
part of edition

pub spec fn is_in(passage: Passage, article: Str) -> Bool {
  passage.article == article and passage.place is :draft | :live | :fixed
}

pub spec fn stands_for(passage: Passage, tag: Tag, article: Str, status: Status) -> Bool {
  passage.article == article
    and passage.place == status.place_in(tag.scope)
    and passage.usage.scope() == tag.scope
    and passage.usage.wording.written == tag.wording.written
    and passage.usage.formula.written == tag.formula.written
    and passage.line == tag.line
    and passage.excerpt == tag.excerpt
    and passage.setting == tag.setting
}

// The earlier passages keep their records, but for the keeps of a sentence that has changed, and
// only this article's have moved.
pub spec fn keeps_earlier(was: [Passage], now: [Passage], article: Str) -> Bool {
  now.size >= was.size and every at, passage in was {
    remembers(passage, now[at])
      and identical(now[at].flags, passage.flags)
      and is_left_to_editors(passage, now[at])
      and keeps_to_its_sentence(passage, now[at])
      and (identical(now[at].resolutions, passage.resolutions) or is_reworded(passage, now[at]))
      and (passage.article == article or now[at].place == passage.place)
  }
}

pub spec fn is_new_from(passage: Passage, entries: [Entry], article: Str, status: Status) -> Bool {
  passage.flags.is_empty() and passage.resolutions.is_empty() and any entry in entries {
    entry.continues is none
      and stands_for(passage, entry.tag, article, status)
      and identical(passage.usage, entry.usage)
  }
}

// Puts the entries in place of the article's last edition.
pub fn install(edit passages: List<Passage>, article: Str, status: Status, entries: [Entry]) {
  proved require continue_apart(entries)
  proved require every entry in entries {
    entry.usage.wording.written == entry.tag.wording.written
      and entry.usage.formula.written == entry.tag.formula.written
      and entry.usage.scope() == entry.tag.scope
      and if entry.continues is some(at) {
        at < passages.size
          and passages[at].article == article
          and passages[at].place.is_published == status.place.is_published
          and spelling_of(passages[at]) == spelling_of_tag(entry.tag)
      }
  }

  claim keeps_earlier(old passages, passages, article)
  claim every at in 0..(old passages).size {
    if is_in(passages[at], article) {
      passages[at].place == status.place_in(passages[at].usage.scope())
        and any entry in entries { entry.continues == at }
    }
  }

  claim passages.count(passage => is_in(passage, article)) == entries.size
  claim every entry in entries {
    any passage in passages { stands_for(passage, entry.tag, article, status) }
  }

  claim every at in (old passages).size..passages.size {
    is_new_from(passages[at], entries, article, status)
  }

  for edit passage in passages {
    if passage.article == article { passage.take_out() }
  }

  spec var homes = List<Int>()
  for index, entry in entries {
    invariant every later in index..entries.size {
      if entries[later].continues is some(at) {
        not is_in(passages[at], article) and has_only_moved((old passages)[at], passages[at])
      }
    }

    invariant homes.size == index and every done, home in homes {
      0 <= home < passages.size and stands_for(passages[home], entries[done].tag, article, status)
    }

    // Each entry puts just one passage in the copy.
    invariant passages.count(passage => is_in(passage, article)) == index

    spec homes = homes + [entry.continues else passages.size]
    place = status.place_in(entry.tag.scope)
    if entry.continues is some(at) {
      passages[at].carry_over(place, entry.tag)
    } else {
      passages.push(Passage.new(article, entry.usage, place, entry.tag))
    }
  }
}
