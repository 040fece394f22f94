# figures

`figures` is a command for a newsroom that's covering a running story, such as a flood, whose
figures change by the hour. It remembers which copy used which version of each figure. When a figure
changes, it tells editors which copy was wrong, and leaves alone what was right at the time and has
only been overtaken by events.

Editors log each figure, and say whether a new value is an **update**, because events moved on, or a
**correction**, because the old one was wrong all along. Reporters **tag** the figures in their
copy, as in `[[more than a third|closed / roads]]`. Each time that an article's copy is filed, it's
a new **edition**. One tag, followed from edition to edition, is a **passage**.

The command keeps three lists of passages:
- **Corrections needed** has published wording that wasn't right at the time that it speaks of.
- **Live updates needed** has wording that's untrue now, on a page that has to keep up with events.
- **Stale drafts** has untrue wording that hasn't been published yet.

A passage stays listed until an editor **resolves** it. They can mend the copy first, or they can
choose to leave the wording as it is, which is called a **keep**.

## A day in a flood

Build the command with `stet build -o figures`, and put that file on your PATH. Then run this in an
empty folder. It signs each change with $USER, and keeps the story in figures.json.

```sh
# An editor logs each figure, with its source.
figures add closed 75 --source 'County highways' --as-of '2027-01-08 09:00'
figures add roads 200 --source 'County highways' --as-of '2027-01-08 09:00'

# Reporters tag the figures in their copy as [[wording|formula]].
echo 'At 10am [[75|closed]] roads were shut, or [[more than a third|closed / roads]].' > morning.txt
echo '[[Nearly 40%|closed / roads]] of roads are shut.' > latest.txt
figures publish morning morning.txt --as-of '2027-01-08 10:00'
figures publish latest latest.txt --live

# Events move on. The live page needs an update, and the morning's article needs nothing.
figures update closed 90 --source Police --as-of '2027-01-08 13:00'

# The first count was wrong. "75" needs a correction, but "more than a third" is still true.
figures correct closed 73 --version 1 --source 'County highways'
figures report

# Each stays listed until an editor resolves it.
sed 's/75/73/' morning.txt | figures publish morning -
figures resolve C1 --note 'Corrected, with a note to readers'
```

That report is:

```text
Corrections needed: 1
C1  morning, line 1: At 10am [75] roads were shut, or more than a third.
    used:  closed v1 = 75 (County highways), as of 2027-01-08 10:00
    right: closed v1.1 = 73 (County highways)

Live updates needed: 1
U3  latest, line 1 (live): [Nearly 40%] of roads are shut.
    used:  closed / roads = 37.5%, with closed v1 = 75 (County highways), roads v1 = 200 (County highways)
    now:   closed / roads = 45%, with closed v2 = 90 (Police), roads v1 = 200 (County highways)

Stale drafts: 0

Overtaken by events, no action needed: 0
```

A correction that runs in print is only followed if it's filed as copy of its own. This one is
listed if v1 is corrected again, even back to 75:

```sh
echo 'We said 75 roads were shut. It was [[73|closed@1]].' | figures publish correction -
```

## What you can rely on

These guarantees are proved, which means that the compiler has shown that they always hold, and not
just in the cases that were tried:
- **Events that move on never bring a correction.** A passage that was right can only come to need
  one through `correct`, or through an `update` that's dated no later than the time or the minute
  that the passage states.
- **Nothing untrue is missed.** Every published passage that wasn't right is listed, and so is every
  untrue one on a live page or in a draft, unless an editor last resolved it at that very value.
- **Nothing is listed without cause.** A passage is only put down for a correction if it was
  published and wasn't right, and only for an update or as stale if it's untrue on a live page or in
  a draft. Sums and percentages are worked out exactly, and rounded wording is judged by the house
  rules.
- **Only an editor takes a passage off a list,** by naming it in `resolve`.
- **A keep doesn't outlast its reason.** It lapses for good as soon as its wording is true again, or
  its passage is in another sentence.
- **Nothing is forgotten.** The story that a command saves has every version of a figure, and every
  use of one, that it had when it was read.

These proofs start once the input has been read, and stop before anything is printed or written. So
reading numbers, formulas and times is only tested, and so are finding sentences, the text that's
printed, and saving the file safely. If an article has the same tag twice, which is which in its
next edition is only tested too. Nor do the proofs rule out a panic, in which a command stops on a
bug of its own. [The proofs and tests in detail](#the-proofs-and-tests-in-detail) has the rest,
including a few exceptions for stories that older versions saved.

## A live blog

**Marks** divide copy into **posts** and **stretches**, which have times of their own, so old ones
never need an update. This example starts a new story:

```sh
mkdir homes && cd homes
figures add flooded 12 --source County --as-of '2027-01-08 08:30'
figures publish blog - --live <<'END'
Now [[12|flooded]] homes are flooded.
[[post 09:00]]
So far [[12|flooded]] homes are flooded.
END

# Only the summary on line 1 needs an update.
figures update flooded 15 --source Police --as-of '2027-01-08 12:30'
figures publish blog - <<'END'
Now [[15|flooded]] homes are flooded.
[[post 13:00]]
It's [[15|flooded]], up from [[as of 2027-01-08 10:00]][[12|flooded]][[end]] at 10am.
[[post 09:00]]
So far [[12|flooded]] homes are flooded.
END
figures resolve U1 --note 'Summary updated'

# A late report shows what was so at 10am. The 09:00 post gave the latest that had been logged.
figures update flooded 14 --source Council --as-of '2027-01-08 08:45'
figures report --overtaken
```

That report is:

```text
Corrections needed: 1
C5  blog, post 13:00, line 3: It's 15, up from [12] at 10am.
    used:  flooded v1 = 12 (County), as of 2027-01-08 10:00
    right: flooded v3 = 14 (Council)

Live updates needed: 0

Stale drafts: 0

Overtaken by events, no action needed: 1
-   blog, post 09:00, line 5: So far [12] homes are flooded.
    used:  flooded v1 = 12 (County)
    now:   flooded v2 = 15 (Police)
```

| Mark | What it does |
|-|-|
| `[[post LABEL]]` | Starts a post, up to the next post or its `[[end]]`. It speaks of the figures that had been logged when it was first published, or of the latest in a draft. |
| `[[as of TIME]]` | Starts a stretch that states its time, up to the next mark. The time needs a date. It can be inside a post or outside. |
| `[[end]]` | Ends the stretch if one is open, and otherwise the post. |

Marks work in drafts, articles and live pages. `--as-of` and live updates only apply to the copy
that's outside them. A label is any text on one line with no bar or square bracket, and can't be
used twice. It's only a name, but it's how a post is known in the next edition: one that's renamed
is a new post, which speaks of the latest figures.

## Commands

| Command | What it does |
|-|-|
| `add`, `update` | Log a figure's first value, or a later one. These are its v1, v2 and so on. If an update isn't the latest in time, its reply names the version that is. |
| `correct` | Say that a version was wrong all along. v2's first correction is v2.1. |
| `list`, `history FIGURE` | Print the latest values, or each version and the copy that used it. |
| `draft`, `publish` | File copy under a name, again for each edition. `--as-of` is the time it states. An edition that drops every tag needs `--untagged`. |
| `close ARTICLE` | Stop following events for a live page, or for a draft that won't run. |
| `show [ARTICLE]` | Print the articles, or one's passages and how they were resolved. A passage in a stretch is shown with its time. |
| `report` | Print the three lists. `--overtaken` adds the articles that need nothing. |
| `resolve ID... --note TEXT` | Take passages off the lists. `--keep` leaves untrue wording as it is. |
| `rules` | Print the house rules, or change a margin, as in `figures rules --nearly 5`. |
| `plain FILE` | Print copy without its tags and marks. |

`figures COMMAND --help` has the options. The story is kept in figures.json, or the file that
`--story` names, and several people can work on it at once. Changes are signed with `--by` or $USER.
A negative sum of money goes last, after `--`, as in `-- '-$5m'`. The exit code is 1 if the story
refuses a command, 2 for input or a file that can't be used, and 3 if output was lost.

## Times

A time is `14:00` (today), `'2027-01-08 14:00'` or `now`. It's in your time zone, unless it has both
a date and an offset.

When copy states a time with no seconds, it means that whole minute. This goes for `--as-of` on
`draft` and `publish`, and for `[[as of TIME]]` marks, with or without an offset.
- Copy as of `10:45` speaks of the latest report that's dated before 10:46:00, such as one that was
  logged at 10:45:42.
- A minute can be stated as soon as it has begun. If copy is right when it's published at 10:45:20,
  a report at 10:45:42 only overtakes it, and it needs no correction.

A time with seconds, even `10:45:00`, is exact. So is `now`, and so is `--as-of` on `add`, `update`
and `correct`.

Copy that states no time speaks of the figures that had been logged when it was published, or of the
latest if it's a draft. An article that's published again keeps its time, unless `--as-of` gives a
new one. A late update corrects copy that states a time which it covers: "12 roads as of 14:00"
wasn't right if we later learn that 15 were closed from 13:30.

## Tags

A **formula** has figures, numbers, `+ - * /` and brackets, as in `(north + south) / homes`. To look
back, write `closed@1`, which follows corrections to v1 and ignores updates. For a percentage, give
the share: `[[40%|closed / roads]]`. Log a figure that's itself a percentage as `95%`.

The **wording** is a number, such as `1,200`, `$4.5m`, `2 million`, `40 per cent`, `twelve`,
`a dozen`, `two-thirds` or `one in five`, along with any of the words below. Leave nouns outside it.
A tag can be in a Markdown link, as in `[[[12|roads]] roads are shut](https://example.org)`.

| Wording | Is true if the value | Margin |
|-|-|-|
| 12, 4.5% | rounds to it, at its last digit | |
| 2 million, a dozen, half | rounds to it, and is within the margin | `--rounded` 5% |
| exactly | equals it | |
| no, none | is zero | |
| about, around, roughly, approximately, some | is within the margin | `--about` 10% |
| nearly, almost | falls short of it, within the margin | `--nearly` 10% |
| just over, just under | is on that side, within the margin | `--just` 5% |
| more than, over, above | is above it | `--beyond`, if set |
| less than, fewer than, under, below | is below it | `--beyond`, if set |
| at least, no fewer than, no less than | isn't below it | `--beyond`, if set |
| at most, up to, no more than | isn't above it | `--beyond`, if set |

A margin is a percentage of the number in the copy. By default "more than 10" stays true however far
the figure rises. NOTES.md has the finer points.

Each currency sign is a **unit**, and shares such as `40%`, `a third` or `one in five` are one more.
Any other number has none. Wording is untrue if it has one unit and a figure that it uses has
another. `update` can't change, add or drop a figure's unit, but `correct` can. There are two
limits:
- A formula with `*` or `/` is judged by its number alone, since it may convert, as in
  `[[about $16m|cost * 1.3]]` of a cost in pounds.
- So is wording or a version with no unit. If a first value is logged as `30` in place of `30%`,
  "more than 50%" passes as true of it, until it's corrected.

## From one edition to the next

A **sentence** ends at `.`, `!` or `?` before white space, at a blank line, and where a post starts
or ends. Any run of white space counts as one space, so it doesn't matter how copy is wrapped.

Tags that are spelled alike, under the same marks, are told apart:
1. by an unchanged sentence,
2. then by the words around them: first their own sentence's, and then the sentences on either side,
3. and then by their order in the copy. Where only order could say which was taken out, a kept one
   was.

A `--keep` covers only the sentence that it was given for, word for word. If the tag stays but its
sentence changes, the filing is accepted, the keep lapses, and untrue wording is listed again under
its old id.

These rules have limits:
- "St. Ives" ends a sentence, though "6.30am" doesn't. Nor does `."`, `।`, `。` or a single line
  break, so a headline with no blank line after it is part of the next sentence.
- In a sentence that has changed, only the words that run unbroken from the tag count, up to 12
  words or 100 bytes on each side. If several sentences are rewritten and moved at once, their ids
  can swap.
- A sentence on either side only counts if it's unchanged, is in the same post, and isn't repeated.
  If the two sides disagree about which tag was taken out, a kept one was.
- A new sentence counts as a rewrite if one with the same tag has gone. It takes over its id and any
  listing, and isn't refused as untrue, but has no keep.
- Mending a typo or another figure in a kept sentence ends its keep. Changing another sentence
  doesn't, even if that's the "At dawn in St." before a kept "Ives …".

## The proofs and tests in detail

A passage was **right** if it was true of the time that it speaks of. If it went out during the
minute that it states, it's enough that it was true at that moment. Here, and in the guarantees
above, a live page means its copy outside posts and stretches.

### What else is proved

About corrections:
- If a passage was right as it went out during its minute, an update that's dated after that moment
  doesn't list it for a correction.
- An update puts a published post that was right on no list at all, except for a stretch whose time
  it covers.
- Unless an edition states a new time, only a tag that it adds can have it refused as untrue, or
  be a new passage that needs a correction. A tag counts as added if it was taken out and is put
  back, or has moved to other marks.
- New wording only needs a correction as it's filed if `--anyway` let it through.

About the lists:
- An untrue passage on a live page is on a list, unless an editor kept it at that value and it
  hasn't been true since. If it's listed for a correction, it needn't be listed for an update to the
  same value too.
- Until a keep lapses, it stays with its passage, unless there's a later decision. Sentences are
  compared by a digest. A tag that's filed as a new use, as under a new time or other marks, has no
  keep.
- Whatever is listed can be resolved with `--keep`.
- The report has an entry for every listed passage.

About figures and wording:
- Wording is judged just as the table under "Tags" says. If it has a unit, it never passes as true
  of a figure, or a plain sum of figures, that has another.
- An update is refused unless it's in the unit of the figure's latest version.
- A figure's value at a time is that of the latest report that covers it, as last corrected. A new
  value holds from its own time until the next report's, and a correction changes one report.
- Every report that's dated within a stated minute counts for it, and the latest holds. None that's
  dated after it counts, unless the tag names that version, as `closed@2` does.

About filing copy:
- Copy that's accepted has a tag or a mark for every `[[`, and each tag becomes a passage of its
  own, under the same marks. A new passage records the versions that held for its time. A passage's
  line, its sentence and the words around it follow the latest edition.
- Copy is only refused as untrue if one of its tags is untrue of the time that it speaks of.
- An edition speaks of the time that it states. With none, published copy speaks of the figures
  logged by then, a mended article keeps its time, and a draft follows the latest figures.
- A new post speaks of the figures logged when it's published, or of the latest in a draft. A new
  stretch can't state a time that's still to come.
- A published post or stretch keeps its time for as long as it stays in the copy, whatever else is
  changed.
- No filing takes the last tag out of an article's copy without `--untagged`, and no other filing is
  refused for want of that option.
- Filing changes no figure, and moves no other article's passages.
- A passage that was published stays published, even after it's taken out of the copy.

Some of these proofs rely on the story's parts agreeing with each other. That's checked each time
the story is read, and it's proved that every command leaves them in agreement. A hand edit that
does so too isn't detected.

### What's only tested

- Wording, numbers, units, formulas and times are read rightly, a minute is told from an exact time,
  and a command's options become the right change.
- Marks and their times are read rightly, each tag is under the right ones, and they're left out of
  `plain` and of excerpts.
- Valid copy is accepted, prose brackets are taken as prose, and a tag that's short of brackets is
  refused.
- Sentences are found, tags that are alike are told apart, and wrapping changes neither.
- A tag that's still true in a live page's next edition is the same use, or a new one, as NOTES.md
  says.
- The text that's printed is right, including each entry and the list of what's merely overtaken.
- The story is written as JSON and read back unchanged. Saving is tried with crashes, power cuts,
  failing disks and two commands at once.

The lists and the report are also compared with a plain model's, on random stories whose articles
and blogs go through several editions. With 20,000 passages and a few hundred reports, a command
takes under half a second. It takes about a second to reword that many tags that are all alike, and
a few seconds if each passage draws on thousands of reports.

`stet prove --thorough` checks the proofs, and `stet test --thorough --scripts` runs the tests.

### Stories that older versions saved

Older stories still open, and NOTES.md gives their rules. The guarantees have these exceptions for
them:
- That nothing is missed holds from this version's first update, correction, filing or change of
  rules.
- In a story from before keeps lapsed, a keep can stand although its wording was true for a while
  under the older version.
- In a story from before minutes counted, a tag keeps its exact time, and a new tag under the same
  mark gets the whole minute. That an unchanged tag stays the same passage while it's right is only
  tested.
- A story from before sentences were recorded has only the excerpts that the lists show, until its
  copy is filed again. It's proved that this edition ends no keep of untrue wording whose passage
  has the same line and excerpt as before. That a changed excerpt ends one, and that filing the same
  copy loses none, are only tested.

## Finding your way in the code

The code is in src/. Start at story.stet, which has each change that a command can make, under the
claims that it has to meet.

| To see how | Read |
|-|-|
| a command runs, and the story is saved | main.stet, commands.stet and storage.stet |
| figures and their versions are kept | ledger.stet |
| copy is read | markup.stet |
| wording is judged, and a passage is listed | usage.stet and passage.stet |
| an edition is filed | edition.stet, and its steps in edition/ |
| tags that are alike are told apart | lookalikes.stet |
| older stories are allowed for | older/ |
| the whole command is tested, subject by subject | scenes/ |
