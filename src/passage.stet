// A tagged passage of an article, which is remembered even after it's taken out of the copy.
import json { Json }
import ./markup { Tag }
import ./usage { Place, Usage }

pub type Passage {
  pub readonly article: Text,
  pub readonly usage: Usage,
  pub readonly place: Place,
  pub readonly line: Size,
  pub readonly excerpt: Text,
}

pub Passage is Json

pub fn Passage.new(article: Str, take usage: Usage, place: Place, tag: Tag) -> Passage {
  Passage { article, usage, place, line: tag.line, excerpt: tag.excerpt }
}

// Follows the passage into a new edition of its article.
pub fn Passage.carry_over(edit self, place: Place, tag: Tag) {
  @place = place
  @line = tag.line
  @excerpt = tag.excerpt
}

pub fn Passage.take_out(edit self) {
  @place = if @place.is_published { :replaced } else { :discarded }
}

// Its page or its draft is no longer being worked on.
pub fn Passage.close(edit self) {
  match @place {
    :live => @place = :fixed
    :draft => @place = :discarded
    :fixed | :replaced | :discarded => {}
  }
}
