// A tagged passage of an article, which is remembered even after it's taken out of the copy.
import json { Json }
import ./house { Rules }
import ./ledger { Ledger, Stamp }
import ./markup { Tag }
import ./older/before_lapses
import ./older/before_sentences
import ./sentences { Setting }
import ./usage { Need, Place, Reading, Usage }

// A passage's entry on one of the lists.
pub data Flag { need: Need, since: Moment }

pub data Resolution {
  flag: Flag,
  stamp: Stamp,
  note: Text,
  accepted: Reading?,  // What made the wording untrue, unless it was true or the keep has lapsed.
  keeps_wording: Bool = false,
}

pub Resolution is Json { omits_defaults = true }

fn Resolution.lapsed(self) -> Resolution { Resolution { ..self, accepted: none } }

fn Resolution.for_update(self) -> Resolution {
  Resolution { ..self, flag: Flag { ..@flag, need: :update } }
}

pub type Passage {
  pub readonly article: Text,
  pub readonly usage: Usage,
  pub readonly place: Place,
  pub readonly line: Size,
  pub readonly excerpt: Text,
  pub readonly setting: Setting? = none,  // For none, see older/before_sentences.stet.
  pub readonly flags: List<Flag> = [],
  pub readonly resolutions: List<Resolution> = [],
}
  claim every method { remembers(old self, self) }
  claim every method except [resolve] { is_left_to_editors(old self, self) }
  claim every method { keeps_to_its_sentence(old self, self) }

// What readers have seen stays published, and what they haven't never counts as published.
pub spec fn remembers(was: Passage, now: Passage) -> Bool {
  now.article == was.article
    and identical(now.usage, was.usage)
    and (now.place is :live | :fixed | :replaced) == (was.place is :live | :fixed | :replaced)
}

// It's still on each list that it was on, and no decision has been made up or dropped. One may have
// lapsed.
pub spec fn is_left_to_editors(was: Passage, now: Passage) -> Bool {
  now.resolutions.size == was.resolutions.size
    and every at, made in was.resolutions {
      identical(now.resolutions[at], made) or identical(now.resolutions[at], made.lapsed())
    }
    and every need: Need {
      if was.is_listed(need) { now.is_listed(need) }
    }
}

pub spec fn has_only_moved(was: Passage, now: Passage) -> Bool {
  identical(now, Passage { ..was, place: now.place })
}

// If any decision still excuses its wording, it's in the very sentence that it was in.
pub spec fn keeps_to_its_sentence(was: Passage, now: Passage) -> Bool {
  if was.setting is some(before) and any made in now.resolutions { made.accepted is not none } {
    now.setting is some(after) and after.spot == before.spot
  }
}

// It's in another sentence. If its story is from before sentences were recorded, at least its line
// or its excerpt has changed.
pub spec fn is_reworded(was: Passage, now: Passage) -> Bool {
  now.setting is some(after)
    and if was.setting is some(before) {
      after.spot != before.spot
    } else {
      now.excerpt != was.excerpt or now.line != was.line
    }
}

// The only decisions that have changed are those whose wording is true for their list.
pub spec fn lapses_only_if_true(was: Passage, now: Passage, ledger: Ledger, rules: Rules) -> Bool {
  now.resolutions.size >= was.resolutions.size and every at, made in was.resolutions {
    if not identical(now.resolutions[at], made) {
      was.usage.is_true_for(made.flag.need, ledger, rules) returns _
        and was.usage.is_true_for(made.flag.need, ledger, rules)
    }
  }
}

pub Passage is Json

pub fn Passage.new(article: Str, take usage: Usage, place: Place, tag: Tag) -> Passage {
  Passage { article, usage, place, line: tag.line, excerpt: tag.excerpt, setting: tag.setting }
}

// Follows the passage into a new edition of its article. Its keeps lapse if its sentence has
// changed.
pub fn Passage.carry_over(edit self, place: Place, tag: Tag) {
  proved require place.is_published == @place.is_published
  claim identical(@resolutions, old @resolutions) or is_reworded(old self, self)

  if not @has_sentence_of(tag) { @resolutions = @resolutions.map(made => made.lapsed()) }
  @place = place
  @line = tag.line
  @excerpt = tag.excerpt
  @setting = tag.setting
}

fn Passage.has_sentence_of(self, tag: Tag) -> Bool {
  known = @setting else return before_sentences.seems_same_sentence(@line, @excerpt, tag)
  known.spot == tag.setting.spot
}

pub fn Passage.take_out(edit self) {
  @place = if @place.is_published { :replaced } else { :discarded }
}

// Its page or its draft is no longer being worked on.
pub fn Passage.close(edit self) {
  match @place {
    :live => @place = :fixed
    :draft => @place = :discarded
    :fixed | :replaced | :discarded => {}
  }
}

pub fn Passage.is_in_copy_of(self, article: Str) -> Bool {
  @article == article and @place.is_in_copy
}

pub fn Passage.is_listed(self, need: Need) -> Bool { @flags.any(flag => flag.need == need) }

// The value that decides whether the passage belongs on this list.
spec fn Passage.value_for(self, need: Need, ledger: Ledger) -> Reading {
  @usage.reading(ledger, if need is :update { :latest } else { @usage.timing })
}

// Whether this list is for the passage, and its wording is untrue by that list's measure.
fn Passage.is_untrue_for(self, need: Need, ledger: Ledger, rules: Rules) -> Bool {
  claim result == match need {
    :correction => @place is :live | :fixed | :replaced and not @usage.was_right(ledger)
    :update => @place is :live and not @usage.is_true_at(ledger, :latest, rules)
    :redraft => @place is :draft and not @usage.is_true_at(ledger, @usage.timing, rules)
  }

  need.applies_to(@place) and not @usage.is_true_for(need, ledger, rules)
}

fn Passage.last_decision(self, need: Need) -> read Resolution? {
  @resolutions.last_where(resolution => resolution.flag.need == need)
}

// An editor's decision covers the value that it was made for, and no other.
pub fn Passage.is_settled(self, need: Need, ledger: Ledger) -> Bool {
  claim if result {
    any resolution in @resolutions { resolution.flag.need == need }
  }

  // Only the last decision about that list counts.
  claim every at, resolution in @resolutions {
    if resolution.flag.need == need
        and every later in at + 1..@resolutions.size { @resolutions[later].flag.need != need } {
      result
        == (resolution.accepted is some(accepted) and accepted.is_same(@value_for(need, ledger)))
    }
  }

  last = @last_decision(need) else return false
  last.accepted is some(accepted) and accepted.is_same(@usage.reading_for(need, ledger))
}

// Whether the decision leaves untrue wording as it is.
fn Passage.is_kept_by(self, resolution: Resolution) -> Bool {
  resolution.accepted is not none
    and (resolution.keeps_wording or before_lapses.implies_keep(@place))
}

// Whether a keep is what's holding it off this list.
pub fn Passage.is_kept_off(self, need: Need) -> Bool {
  last = @last_decision(need) else return false
  @is_kept_by(last) and not @is_listed(need)
}

// A keep that outlasted a time when its wording was true could hide a new mistake.
pub spec fn Passage.has_no_stale_keep(self, ledger: Ledger, rules: Rules) -> Bool {
  every resolution in @resolutions {
    if @is_kept_by(resolution)
        and @usage.is_true_for(resolution.flag.need, ledger, rules) returns is_true {
      not is_true
    }
  }
}

pub fn Passage.lapse_keeps(edit self, ledger: Ledger, rules: Rules) {
  claim @has_no_stale_keep(ledger, rules) and lapses_only_if_true(old self, self, ledger, rules)
  claim identical(self, Passage { ..old self, resolutions: @resolutions })

  // It leaves nothing new for an editor to do, until the wording is untrue again.
  claim every need: Need {
    if @needs_editor(need, ledger, rules) returns true {
      (old self).needs_editor(need, ledger, rules) returns _
        and (old self).needs_editor(need, ledger, rules)
    }
  }

  for at in 0..@resolutions.size {
    made = @resolutions[at]
    if @is_kept_by(made) and @usage.is_true_for(made.flag.need, ledger, rules) {
      @resolutions[at] = made.lapsed()
    }
  }
}

pub fn Passage.needs_editor(self, need: Need, ledger: Ledger, rules: Rules) -> Bool {
  // Wording is only listed if it's untrue, and no editor has accepted that value.
  claim if result {
    @is_untrue_for(need, ledger, rules) and not @is_settled(need, ledger)
  }

  // Nothing else excuses it, except that an open correction to that very value covers an update.
  claim if @is_untrue_for(need, ledger, rules) and not @is_settled(need, ledger) {
    result
      != (need is :update
        and not @usage.was_right(ledger)
        and @value_for(:correction, ledger).is_same(@value_for(:update, ledger))
        and not @is_settled(:correction, ledger))
  }

  @is_untrue_for(need, ledger, rules)
    and not (need is :update and @correction_stands_in(ledger))
    and not @is_settled(need, ledger)
}

// When a correction stands in for an update
//
// A live page that was wrong from the start, and whose value hasn't moved since, has one mistake
// and not two. So it's listed for a correction, and not for an update as well. That lasts until the
// value moves or the correction is resolved. If it's resolved with --keep while the page is untrue,
// that one decision counts for the update too, unless the update is already listed in its own
// right. Otherwise the page needs an update whenever it's untrue.

fn Passage.has_one_mistake(self, ledger: Ledger) -> Bool {
  not @usage.was_right(ledger)
    and @usage.reading_for(:correction, ledger).is_same(@usage.reading_for(:update, ledger))
}

fn Passage.correction_stands_in(self, ledger: Ledger) -> Bool {
  @has_one_mistake(ledger) and not @is_settled(:correction, ledger)
}

fn Passage.correction_decides_update(self, ledger: Ledger, rules: Rules) -> Bool {
  @is_untrue_for(:update, ledger, rules) and @has_one_mistake(ledger) and not @is_listed(:update)
}

// Puts the passage on each list that it belongs on. It never takes it off one.
pub fn Passage.review(edit self, ledger: Ledger, rules: Rules, now: Moment) {
  claim every need: Need {
    @is_listed(need) == ((old self).is_listed(need) or @needs_editor(need, ledger, rules))
  }

  claim @has_no_stale_keep(ledger, rules) and lapses_only_if_true(old self, self, ledger, rules)
  claim identical(self, Passage { ..old self, flags: @flags, resolutions: @resolutions })

  @lapse_keeps(ledger, rules)
  spec lapsed = self
  for done, need in Need.all {
    // Being listed has no bearing on whether it needs an editor.
    invariant identical(self, Passage { ..lapsed, flags: @flags })
    invariant every other: Need {
      if Int(other) >= done {
        @is_listed(other) == lapsed.is_listed(other)
      } else if lapsed.needs_editor(other, ledger, rules) returns is_needed {
        @is_listed(other) == (lapsed.is_listed(other) or is_needed)
      }
    }

    if not @is_listed(need) and @needs_editor(need, ledger, rules) {
      @flags.push(Flag { need, since: now })
    }
  }
}

// `keeps_wording` says that the editor knows the copy is still untrue, and is leaving it so.
pub data Decision { stamp: Stamp, note: Text, keeps_wording: Bool }

pub type Unresolved = not_listed | still_untrue

spec fn Passage.stands_untrue(self, need: Need, ledger: Ledger, rules: Rules) -> Bool {
  match need {
    :correction => @place is :live | :fixed and not @usage.was_right(ledger)
    :update => @place is :live and not @usage.is_true_at(ledger, :latest, rules)
    :redraft => @place is :draft and not @usage.is_true_at(ledger, @usage.timing, rules)
  }
}

pub fn Passage.resolve(edit self, need: Need, decision: Decision, ledger: Ledger, rules: Rules) {
  claim if fails { identical(self, old self) }
  claim every other: Need {
    if other != need { @is_listed(other) == (old self).is_listed(other) }
  }

  claim if succeeds { not @is_listed(need) }

  // It leaves nothing new for an editor to do.
  claim every other: Need {
    if succeeds and not @is_listed(other) and @needs_editor(other, ledger, rules) returns true {
      other != need
        and (old self).needs_editor(other, ledger, rules) returns _
        and (old self).needs_editor(other, ledger, rules)
    }
  }

  // The decision is recorded for that list, and for no value but today's. It only counts for an
  // update too if the editor has kept a live page that's untrue of that same value.
  claim if succeeds {
    @resolutions.get((old @resolutions).size) is some(added)
      and added.flag.need == need
      and added.keeps_wording == decision.keeps_wording
      and (if added.accepted is some(accepted) { accepted == @value_for(need, ledger) })
      and (identical(@resolutions, old @resolutions + [added])
        or (identical(@resolutions, old @resolutions + [added, added.for_update()])
          and decision.keeps_wording
          and @stands_untrue(:update, ledger, rules)
          and @value_for(need, ledger).is_same(@value_for(:update, ledger))))
  }

  // An editor can resolve whatever is listed, but has to say so to leave untrue wording standing.
  claim if not (old self).is_listed(need) {
    fails :not_listed
  } else if not decision.keeps_wording and (old self).stands_untrue(need, ledger, rules) {
    fails :still_untrue
  } else {
    succeeds
  }

  flag = @flags.first_where(listed => listed.need == need) else fail Unresolved.not_listed
  is_untrue = @is_untrue_for(need, ledger, rules)

  // If a page were mended and not filed again, we would go on checking wording that isn't there.
  if is_untrue and @place.is_in_copy and not decision.keeps_wording { fail Unresolved.still_untrue }

  accepted = if is_untrue { some(@usage.reading_for(need, ledger)) } else { none }
  decides_update = need is :correction and @correction_decides_update(ledger, rules)
  Decision { stamp, note, keeps_wording } = decision
  resolution = Resolution { flag, stamp, note, accepted, keeps_wording }
  @resolutions.push(resolution)
  if decides_update { @resolutions.push(resolution.for_update()) }
  @flags.retain(listed => listed.need != need)

  prove if @needs_editor(need, ledger, rules) returns is_needed { not is_needed }
}
