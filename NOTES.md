# Notes

## Open questions about the spec

There are none.

## Rules that must always hold

1. An article that was right at its stated time never gets a correction because events moved on.
2. Every published passage that was wrong at its stated time is listed for a correction, and every
   live page or draft that's wrong now is listed too, even through a sum or a percentage. The only
   excuse is that an editor resolved it at that very value, and a keep is no excuse once the wording
   has been true again. Here a live page means its copy outside posts and stretches.
3. Rounded wording is flagged only when it isn't true under the house rules.
4. A listed passage stays listed until an editor resolves it.
5. No version of a figure, and no use of one, is ever forgotten, even if the machine crashes or two
   people work at once.
6. No filing takes the last tag out of an article's copy without `--untagged`.
7. Wording in one unit never passes as true of a figure, or a plain sum of figures, in another.
8. No update lists a published post that was right, except for a stretch whose time it covers.
9. Adding, removing, moving or editing other posts never changes what a post is judged against.
10. Copy that rightly gives the latest figure of the minute that it states is accepted, and no
    report that's dated after that minute counts for it. A tag that names a version, as `closed@2`
    does, ignores the stated time.
11. No `[[[` or `]]` that's taken as prose lets a mistyped tag go out untracked. So brackets that
    look like a mistyped tag are refused, even in good prose such as `[Read it [en|fr]]`.
12. Wrapping a paragraph another way never changes which sentence has a listing or a keep. The
    exception is a story from before sentences were recorded, which goes by its excerpts until the
    article's next edition.
13. A `--keep` covers only the sentence that it was given for, word for word. The exception is again
    a story from before sentences were recorded, whose keep goes by its excerpt until that edition.

## Other rules

These are the ones that neither SPEC.md nor README.md gives.

Figures
- No figure or copy can be as of a time that's still to come.
- Two reports of a figure can't be for the same moment. The second has to be logged as a correction.
- `correct` with `--as-of` moves the version's time too. With no `--version` it changes the one
  that's latest in time, which isn't the last one logged if that came late.
- An update has to be in the unit of the version that's latest in time, even if it's dated before
  it.
- Nothing is deleted. To undo a report, correct it to the value that did hold.
- A number that could be misread is refused, such as `1,5`, `twenty-fifth`, or `4.2m` with no
  currency sign. A number can have up to 5,000 digits.

Brackets
- A mistyped tag, or one that names a figure with no report for the copy's time, refuses the filing.
- Single brackets within one line are a mistyped tag, in `plain` too, if what's between them would
  be read as a tag in double ones, whether or not its figure exists. Other single brackets are
  prose, even around a mark's words.
- In `[[[`, the first bracket is prose. Any other `[[` has to begin a tag or a mark, so `[[[[` is
  refused.
- A `]]` outside a tag is prose if both of its brackets close prose ones of its paragraph, which
  ends at a blank line, or where a post starts or ends. It's still refused if the inner pair has a
  bar with a number anywhere before it or a formula, in any case, after it, as in
  `[see [12|Roads]]`. So it is if the outer pair begins with wording and a bar.

Editions
- `publish` refuses new wording that's untrue, unless it's given `--anyway`. A draft is just listed.
  Overtaken wording that's taken out and then put back counts as new.
- `--untagged` is needed whether the copy that has tags is a draft or published, but not once a
  draft has been closed. On other filings it has no effect. Marks don't count as tags, for this or
  for the number that's printed.
- No update can put an article that states no time down for a correction, not even a late one that's
  dated before it. A report that had been logged when it was published still counts if its time is
  moved to after the article's.
- Each edition of a live page or a draft has its own time.
- An unchanged tag is the same passage in the next edition, but only in the same post and under the
  same `as of` mark. Anywhere else it's a new use, and the old one has been taken out. Outside
  marks, it also becomes a new use if the edition states a new time, or if it's on a live page and
  is true of newer reports.
- A sentence is what readers see of it, so its case and punctuation count, and so does another tag's
  wording. Marks and formulas don't. A line that holds only a mark isn't a blank line.
- Of tags that only order tells apart, a kept one is only taken to have gone if there are fewer than
  before. If one has just been reworded, their order says which.
- A page stays live until it's closed, and what has been published can't go back to being a draft.

Posts and stretches
- A mark is in lower case, and has no bar.
- In a mark, any run of spaces counts as one, and those at its ends as none. A line break counts as
  a space, except inside a label, where it's refused. Labels that differ in case are different.
- A post gets its time when it's first published, even if it has no tags then. A label that wasn't
  in the last published edition is a new post, so one that's taken out and put back is new. Closing
  a page ends none of its posts.
- `now` is refused as a stretch's time, which is checked even if the stretch has no tags.
- An `as of` mark that's spelled as in the last published edition keeps its moment, even in a time
  zone whose clocks skipped that time or haven't reached it. A draft's marks are read afresh.
- The same moment, spelled another way, is another mark. If `[[as of 2027-01-08 10:00]]` becomes
  `[[as of 2027-01-08T10:00Z]]`, its tags are new uses.
- `plain` accepts a time that's still to come. It reads no story, so it can't tell whether a mark
  was published from another time zone.
- If a figure's first report is moved to after a stretch's time, the tag is listed for a correction,
  and every edition is refused until it's mended or taken out, even with `--anyway`.
- A published tag in a post or a stretch is treated like one in a published article of that time.
- If refused tags are both under marks and outside them, the advice names both ways to give a time.

Lists
- Wording is untrue if its value can't be worked out, as after a division by zero.
- A value that's halfway rounds away from zero, and "nearly" means nearer to zero.
- "Almost none" is never true. "Zero", like "0", is true of 0.4, though "no" and "none" aren't.
- Wrong wording that has since been replaced still needs a correction, since readers saw it.
- Corrections go by the house rules that held when the passage was filed. Updates and drafts go by
  today's.
- A live page that was wrong from the start needs only a correction, until its value moves on.
  Resolving that with `--keep` counts for an update too, if the page is untrue of that same value at
  the time. Otherwise it needs an update whenever it's untrue.
- A passage stays listed even if it comes true again, is taken out, or its page is closed.
- Untrue wording that's still in the copy can only be resolved with `--keep`. A closed page's update
  doesn't need it.
- A resolved passage is listed again if it's untrue of a value other than the one last resolved. The
  same number is another value if the units that clash with the wording's have changed. So "$12m"
  that's kept at £15m is listed again at €15m, or at $15m.
- A `--keep` lapses for good when its sentence changes, or as soon as the wording is true again for
  that list, whatever made it so. The passage is then listed whenever it's untrue, and `show` still
  prints the decision. Wording that comes true doesn't end a decision that had no `--keep`. If "12"
  is mended to 10 and resolved, and the figure is corrected to 12 and back to 10, the "12" that's
  gone isn't listed again.
- If one id in a `resolve` is refused, none is resolved.

Times
- A local time that the clocks skip or show twice is refused, and so is a date with no time.
- Times are shown rounded up to a second. `10:45` and `10:45:00` are shown alike, though they're
  different times for copy.
- A report from later in the minute than some copy was published does count for drafts that state
  that minute, and for any tag that's filed later.

Output
- A line break in a source, a note or an editor's name is shown as one space, and saved as it came.
- Control codes are shown as U+FFFD, in refusals too. Only `plain` prints copy as it is.

The story's file
- An editor is whoever can save it. Names are recorded, but not checked.
- A file that can't be read, or whose parts don't agree, is refused and left as it is.
- Once this version has filed copy in a story, everyone needs it. An older version refuses the story
  as damaged, or saves it without its posts and stretches.

Older stories

A story that any earlier version saved still opens.
- From before keeps lapsed: its history isn't searched for keeps that would have lapsed. One lapses
  at the next change if its wording is true then, and otherwise stands. Such a story doesn't record
  `--keep`, so its decisions count as keeps while the wording is in the copy.
- From before units counted: a figure may already mix units. Copy in the wrong unit is listed at the
  next update, correction, filing or change of rules, even if it had been resolved.
- From before minutes counted: a passage keeps its exact moment while its tag is unchanged, even if
  the same time is given again. It only becomes a new use if it's wrong at that moment and right for
  the minute that `--as-of` now gives. A new tag under an older mark with no seconds gets the whole
  minute. One in an older article gets it once `--as-of` is given again, since the story didn't
  record whether that had seconds.
- From before sentences were recorded: until its next edition, a passage is known only by its
  excerpt. Filing the same copy loses no keep. A keep lapses if the excerpt shows a change to its
  sentence, or if the sentence was wrapped and is now wrapped another way near the tag. A change
  that's beyond the excerpt isn't noticed in that edition.
