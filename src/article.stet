// An article as it stands, and the times that its copy speaks of.
import json { Json }
import ./ledger { Timing }
import ./marks { Scope }
import ./older/before_minutes
import ./passage { Passage }
import ./times
import ./usage { Place, Usage }

pub table Status | place: Place {
  draft          | :draft
  live           | :live
  fixed          | :fixed
}

claim every status: Status { status.place.name == status.name }

// Copy under marks has a time of its own, so it never has to keep up with events.
pub fn Status.place_in(self, scope: Scope) -> Place {
  claim result.is_in_copy and (result is :draft) == (self is :draft)
  claim (result is :live) == (self is :live and scope.post is none and scope.stretch is none)

  if self is :live and scope.is_marked() { :fixed } else { @place }
}

// An article's latest edition.
pub data Article {
  status: Status,
  timing: Timing,  // This is for the copy that's under no marks.
  posts: Map<Text, Size> = Map(),  // How many reports had been logged when each was published.
  stretches: Map<Text, Moment> = Map(),  // The moment of each `as of` mark, by its spelling.
}

pub Article is Json { omits_defaults = true }

// The point that copy under these marks speaks of, or none if the edition hasn't got them.
pub fn Article.timing_in(self, scope: Scope) -> Timing? {
  claim if scope.post is none and scope.stretch is none { result == @timing }

  if scope.stretch is some(time) { return times.stated(time, try @stretches.get(time)) }
  label = scope.post else return @timing
  if @status is :draft { :latest } else { :logged(try @posts.get(label)) }
}

// A passage in the copy has the place and the timing that its marks give it.
pub fn Article.fits(self, passage: Passage) -> Bool {
  usage = passage.usage
  not passage.place.is_in_copy
    or (passage.place == @status.place_in(usage.scope()) and @can_keep(usage))
}

// Only unmarked copy that states no time can keep a use that speaks of an earlier point.
pub fn Article.can_keep(self, usage: Usage) -> Bool {
  timing = @timing_in(usage.scope()) else return false
  timing == usage.timing
    or (not usage.scope().is_marked() and @timing is :logged(_))
    or before_minutes.is_at_start_of(usage, timing)
}

// Why an article can't be shown or closed.
pub type Unavailable = no_article(Text) | not_open(Text)

pub Unavailable is Shown {
  fn text(self) -> Text {
    match self {
      :no_article(name) => "there's no article called {name}"
      :not_open(name) => "{name} isn't a live page or a draft"
    }
  }
}
