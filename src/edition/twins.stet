// Finds each tag's twin: the passage of the last edition that it may continue.
part of edition

// Whether the passage is in the article's last edition. A draft's aren't carried into print.
fn Filing.follows(self, passage: Passage, status: Status) -> Bool {
  passage.is_in_copy_of(@article) and passage.place.is_published == status.place.is_published
}

pub fn spelling_of_tag(tag: Tag) -> Spelling {
  Spelling { wording: tag.wording.written, formula: tag.formula.written, scope: tag.scope }
}

pub fn spelling_of(passage: Passage) -> Spelling {
  usage = passage.usage
  Spelling { wording: usage.wording.written, formula: usage.formula.written, scope: usage.scope() }
}

// It has more tags that are spelled this way, under these marks, than the last edition had.
pub spec fn Filing.adds(self, spelling: Spelling, status: Status, passages: [Passage]) -> Bool {
  count_spelled(@tags, spelling) > @count_standing(spelling, status, passages)
}

spec fn count_spelled(tags: [Tag], spelling: Spelling) -> Int {
  tags.count(tag => {
    tag.wording.written == spelling.wording
      and tag.formula.written == spelling.formula
      and tag.scope == spelling.scope
  })
}

spec fn Filing.count_standing(
  self,
  spelling: Spelling,
  status: Status,
  passages: [Passage],
) -> Int {
  passages.count(passage => {
    is_in(passage, @article)
      and (passage.place is :draft) == (status is :draft)
      and passage.usage.wording.written == spelling.wording
      and passage.usage.formula.written == spelling.formula
      and passage.usage.scope() == spelling.scope
  })
}

// Pairs each tag with a passage of the last edition that's spelled alike and under the same marks,
// if one is left for it.
fn Filing.twins(self, status: Status, passages: [Passage]) -> List<Size?> {
  claim result.size == @tags.size
  claim every index, twin in result {
    if twin is some(at) {
      at < passages.size
        and @follows(passages[at], status)
        and spelling_of(passages[at]) == spelling_of_tag(@tags[index])
    }
  }

  claim every later, twin in result {
    every earlier in 0..later { twin is none or result[earlier] != twin }
  }

  claim every index, twin in result {
    if twin is none { @adds(spelling_of_tag(@tags[index]), status, passages) }
  }

  var standing = List<Size>()
  for at, passage in passages {
    invariant standing.all_distinct(found => found)
    invariant every found in standing { found < at and @follows(passages[found], status) }
    invariant every spelling: Spelling {
      standing.count(found => spelling_of(passages[found]) == spelling)
        == @count_standing(spelling, status, passages[..at])
    }

    if @follows(passage, status) { standing.push(at) }
  }

  standing.sort_by(at => (passages[at].line, passages[at].setting?.position else 0))
  earlier = standing.map(at => mention_of(passages[at]))
  later = @tags.map(tag => {
    Mention { spelling: spelling_of_tag(tag), excerpt: tag.excerpt, setting: tag.setting }
  })

  prove every spelling: Spelling {
    pairing.count_spelled(later, spelling) == count_spelled(@tags, spelling)
  }

  prove every spelling: Spelling {
    pairing.count_spelled(earlier, spelling)
      == standing.count(found => spelling_of(passages[found]) == spelling)
  }

  prove every spelling: Spelling {
    pairing.count_spelled(earlier, spelling) == @count_standing(spelling, status, passages)
  }

  pairing.pair(earlier, later).map(twin => twin.map(found => standing[found]))
}

fn mention_of(passage: Passage) -> Mention {
  claim result.spelling == spelling_of(passage)

  Mention {
    spelling: spelling_of(passage),
    excerpt: passage.excerpt,
    setting: passage.setting
      else before_sentences.setting_in(passage.excerpt, passage.usage.wording.written),
    keeps: Need.all.count(need => passage.is_kept_off(need)),
    is_before_sentences: passage.setting is none,
  }
}
