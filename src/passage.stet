// A tagged passage of an article, which is remembered even after it's taken out of the copy.
import json { Json }
import ./house { Rules }
import ./ledger { Ledger }
import ./markup { Tag }
import ./usage { Need, Place, Usage }

// A passage's entry on one of the lists.
pub data Flag { need: Need, since: Moment }

pub type Passage {
  pub readonly article: Text,
  pub readonly usage: Usage,
  pub readonly place: Place,
  pub readonly line: Size,
  pub readonly excerpt: Text,
  pub readonly flags: List<Flag> = [],
}

pub Passage is Json

pub fn Passage.new(article: Str, take usage: Usage, place: Place, tag: Tag) -> Passage {
  Passage { article, usage, place, line: tag.line, excerpt: tag.excerpt }
}

// Follows the passage into a new edition of its article.
pub fn Passage.carry_over(edit self, place: Place, tag: Tag) {
  @place = place
  @line = tag.line
  @excerpt = tag.excerpt
}

pub fn Passage.take_out(edit self) {
  @place = if @place.is_published { :replaced } else { :discarded }
}

// Its page or its draft is no longer being worked on.
pub fn Passage.close(edit self) {
  match @place {
    :live => @place = :fixed
    :draft => @place = :discarded
    :fixed | :replaced | :discarded => {}
  }
}

pub fn Passage.is_listed(self, need: Need) -> Bool { @flags.any(flag => flag.need == need) }

// Puts the passage on each list that it belongs on. It never takes it off one.
pub fn Passage.review(edit self, ledger: Ledger, rules: Rules, now: Moment) {
  for need in Need.all {
    if not @is_listed(need) and @usage.needs(need, @place, ledger, rules) {
      @flags.push(Flag { need, since: now })
    }
  }
}
