// Works out the times that a new edition speaks of.
part of edition

// The point that copy under these marks spoke of, if they were in the last published edition.
pub spec fn published_timing(earlier: Article?, scope: Scope) -> Timing? {
  if earlier is some(last) and last.status is not :draft { last.timing_in(scope) } else { none }
}

// Returns the article as it stands once this is filed.
pub fn Filing.applied_to(self, earlier: Article?, ledger: Ledger) -> Article {
  claim if succeeds {
    (result.status is :draft) == (@status is :draft)
      and (result.status is :live) == (@status is :live or earlier?.status == :live)
  }

  // It speaks of the time that it states. With none, a mended article keeps its own.
  claim if succeeds {
    if @stated is some(time) {
      result.timing == time
    } else if @status is :draft {
      result.timing is :latest
    } else if earlier is some(mended) and mended.status is :fixed and @status is :fixed {
      result.timing == mended.timing
    } else {
      result.timing == :logged(ledger.report_count)
    }
  }

  // A post speaks of what had been logged when it was first published, whatever is around it.
  claim every label: Text {
    if succeeds and @marks.has(:post(label)) {
      if @status is :draft {
        result.timing_in(Scope { post: label }) == :latest
      } else if published_timing(earlier, Scope { post: label }) is some(kept) {
        result.timing_in(Scope { post: label }) == kept
      } else {
        result.timing_in(Scope { post: label }) == :logged(ledger.report_count)
      }
    }
  }

  // Marks keep the point that they were published with, and a new stretch's time has come.
  claim every scope: Scope {
    if succeeds and scope.is_marked() and result.timing_in(scope) is some(timing) {
      if published_timing(earlier, scope) is some(kept) {
        timing == kept
      } else if scope.stretch is not none {
        timing.start() is some(moment) and moment <= @stamp.at
      }
    }
  }

  // It remembers no post that it hasn't published, so a label that comes back is a new post.
  claim if succeeds {
    every label, _ in result.posts { @status is not :draft and @marks.has(:post(label)) }
  }

  if @stated?.start() is some(time) and time > @stamp.at { fail Refusal.in_future }
  was = earlier?.status else :draft
  if @status is :draft and was is not :draft { fail Refusal.published(@article) }

  // A page stays live until it's closed, so that a forgotten option can't stop its updates.
  status = if was is :live { was } else { @status }
  timing: Timing = if @stated is some(time) {
    time
  } else if earlier is some(article) and was is :fixed and status is :fixed {
    article.timing  // Mending an article doesn't change the time that it speaks of.
  } else if status is :draft {
    :latest
  } else {
    :logged(ledger.report_count)
  }

  published = if was is :draft { none } else { earlier }
  Article { status, timing, posts: @posts(published, ledger), stretches: @stretches(published) }
}

// A post keeps the point that it had in the last published edition. A draft's have none yet.
fn Filing.posts(self, published: Article?, ledger: Ledger) -> Map<Text, Size> {
  claim every label: Text {
    result.get(label)
      == if @status is not :draft and @marks.has(:post(label)) {
        some(published?.posts.get(label) else ledger.report_count)
      } else {
        none
      }
  }

  var posts = Map<Text, Size>()
  if @status is :draft { return posts }
  for mark in @marks {
    :post(label) = mark else continue
    posts[label] = published?.posts.get(label) else ledger.report_count
  }

  posts
}

// A mark that was in the last published edition isn't read again, as the time zone may differ.
fn Filing.stretches(self, published: Article?) -> Map<Text, Moment> {
  claim if succeeds {
    every time, moment in result {
      if published?.stretches.get(time) is some(kept) {
        moment == kept
      } else {
        moment <= @stamp.at
      }
    }
  }

  var stretches = Map<Text, Moment>()
  for mark in @marks {
    :as_of(time, line) = mark else continue
    stretches[time] = published?.stretches.get(time) else @new_moment(time, line)
  }

  stretches
}

fn Filing.new_moment(self, time: Str, line: Size) -> Moment {
  claim if succeeds { result <= @stamp.at }

  moment = markup.moment_of(time, line, @zone)
  if moment > @stamp.at { fail Refusal.mark_in_future(line) }
  moment
}
