# Reviews

## 2027-01-09, of 0bbb6d0

Tried on the built program: some 50 spellings of a time, time zones and clock changes, copy that's
published mid-minute and then updated, corrected and filed again, tags that are alike across
editions, Markdown, CR LF, byte-order marks and UTF-16, the largest numbers and formulas, a story
that's cut short, reached through links or changed by 45 runs at once, output piped back in, stories
from an older version, and up to 200,000 passages. The slowest command took 3 s, on 20,000 passages
that each sum ten figures of 720 reports. Nothing panicked, and no saved data was lost.

### Bugs

Each starts in an empty folder, after `figures add roads 12 --source County`.

**1. In wrapped copy, a `--keep` passes to another sentence, and an untrue live page ends up on no
list.**

```sh
printf 'At dawn the county had\n[[12|roads]] roads shut.\nRight now it has\n[[12|roads]] roads shut.\n' |
  figures publish p - --live
figures update roads 15 --source Police
figures resolve U1 --keep --note 'Dawn is history'
printf 'Right now it has\n[[12|roads]] roads shut.\n' | figures publish p -
figures report
figures resolve U2 --note 'Taken out'
```

- Right: U2 is the "Right now" sentence, which is unchanged and still live, so the last command is
  refused. NOTES.md says that tags which are alike "are told apart by the words around them", and
  rule 6 that an untrue live page is listed unless an editor kept it. With a space in place of the
  line break before each tag, that's what happens.
- Seen: the report says `U2  p, line 4 (since taken out)`, and U2 is resolved without `--keep`. All
  lists are then empty, while the page says that 12 roads are shut right now.
- It goes wrong the other way too. With "Right now" first and the dawn sentence kept, mend "Right
  now" to 15. U1 moves to the dawn sentence, and `resolve U1` is refused as still untrue.

**2. Within a paragraph, tags that are alike swap places if the first was added later.**

```sh
echo 'At dawn [[12|roads]] roads were shut.' | figures publish p - --live
echo 'Now [[12|roads]] roads are shut. At dawn [[12|roads]] roads were shut.' | figures publish p -
figures update roads 15 --source Police
figures resolve U1 --keep --note 'Dawn is history'
echo 'Tonight [[12|roads]] roads remain shut. Early on, [[12|roads]] roads had shut.' |
  figures publish p -
figures report
```

- Right: U2 is `Tonight [12] roads remain shut`. The words don't tell the tags apart, so NOTES.md
  says that their order does, and the first was never kept. The first is the one that's listed if
  the two sentences are on separate lines, or were both in the first edition.
- Seen: U2 is `Early on, [12] roads had shut`. "Tonight 12 roads remain shut" has the dawn
  sentence's keep, and is on no list though the figure is 15.

**3. Copy is refused if a link or other bracketed prose begins with a tag.**

```sh
echo '[[[12|roads]] roads are shut](https://example.org)' | figures publish a -
```

- Right: it's published with one passage, as `[Some [[12|roads]] roads are shut](…)` is. The outer
  brackets hold no tag of their own, and NOTES.md says "All other brackets are prose".
- Seen: exit 2, with `line 1: can't read "[12": tag just the number and any word such as nearly`.
  `plain` refuses it too.

**4. `plain` leaves a blank first line after a byte-order mark.** This one is cosmetic.

```sh
printf '\357\273\277[[post 1]]\nA\n' | figures plain -
```

- Right: the mark's line is dropped, as it is in the same copy saved without a byte-order mark.
- Seen: the byte-order mark and an empty line come before `A`.

### For the owner to decide

These follow README.md or NOTES.md, but each was tried and could hurt a user.

- **A new sentence can inherit a keep.** Keep "At dawn 12 were shut" when the figure is 15, and then
  replace it with "Right now only 12 routes are closed". It's published, and is on no list.
- **A blog that's cut short is accepted if it has one tag left.** When the whole blog is filed
  again, its old posts count as new and are refused. With `--anyway`, posts that were right get
  corrections.
- **A forgotten `[[end]]` stops a live page's updates.** "Right now 12 are shut", a paragraph after
  an `[[as of …]]` mark, is only overtaken when the figure goes to 15. Nothing warns of it.
- **Some tags in single brackets go out untracked,** with no warning: one that's wrapped over two
  lines, and one with a second slip, such as `[12|Roads]`.
- **Wrong units can pass.** `[[less than 50|full]] per cent` passes when `full` is 95%. With a cost
  of £12m and aid of $3m, so do `[[$6m|cost / 2]]` and `[[15 million|cost + aid]]`.
- **A tag that names a version ignores the stated time.** `[[15|roads@2]]` is accepted as of 10:00
  when v2 is dated the next day. Rule 13 and the ticket say that no later report counts.
- **Copy that went out mid-minute can't be mended to what was so then.** "14 at 10.45" goes out,
  and 15 is logged later in that minute. If the 14 is then corrected to 13, the report gives 15 as
  right, and an edition that says 13 is refused.

## 2027-01-09, second review, of 2e5ecbb

Tried on the built program, where the first review didn't look:
- 24,000 random wordings at the edges of their margins, against README.md's table. All agreed.
- 7,500 odd values and 3,000 pieces of odd copy, among other commands. Every story was read back.
- Tags that are alike in long sentences, in Hindi, and beside times and abbreviations.
- Nested brackets, control codes, years from 0000 to 9999, repeated options, closed or full output,
  the story's permissions, and runs that were killed at random moments.
- Reused names and labels, undone reports, and updates that are dated before the first report.
- A month of five-minute editions (17,280 reports and 52,000 passages), 20,000 ids in one `resolve`,
  and sums of 400 figures. The slowest command took 3 s.

Nothing panicked, and no saved data was lost.

### Bugs

The numbers go on from the first review's. Each starts in an empty folder, after
`figures add roads 12 --source County`. Bugs 5 and 6 do the same harm as bugs 1 and 2, but need no
wrapped line and no rewritten sentence.

**5. After a time such as "6.30am", a sentence that was right gets another's correction.**

```sh
echo 'At 6.30am [[12|roads]] roads were shut.' | figures publish p - --live
figures update roads 15 --source Police
echo 'As of 11.30am [[12|roads]] roads were shut. At 6.30am [[12|roads]] roads were shut.' |
  figures publish p - --anyway
```

- Right: C2 is the new "11.30am" sentence. The other is unchanged and was right, so rule 1 says that
  it gets no correction, and NOTES.md says that the words around tags tell them apart. With "6am"
  and "11am", that's what happens.
- Seen: C2 is `At 6.30am [12] roads were shut`, and the wrong sentence only needs an update.
- A `--keep` passes over in the same way. Publish both sentences, with 6.30am first, update to 15,
  keep U1 and take that sentence out. U2 is shown as `(since taken out)` and resolves without
  `--keep`, which leaves the untrue page on no list. "At dawn in St. Ives:" and "Right now in
  St. Ives:" do it too, though not with "St Ives".

**6. If two sentences differ only at their far ends, a `--keep` passes from one to the other.**

```sh
rest='said the county highways department in a statement, [[12|roads]] roads were shut.'
printf 'At dawn, %s\nRight now, %s\n' "$rest" "$rest" | figures publish p - --live
figures update roads 15 --source Police
figures resolve U1 --keep --note 'Dawn is history'
printf 'Right now, %s\n' "$rest" | figures publish p -
figures report
figures resolve U2 --note 'Taken out'
```

- Right: U2 is the "Right now" line, which is unchanged and still live, so the last command is
  refused, as rule 6 requires. With "said the county," in place of the longer phrase, it is.
- Seen: `U2  p, line 2 (since taken out)`, and it's resolved. The untrue page is then on no list.
- In Hindi it takes only three shared words. The same happens with these two lines, which begin "In
  the morning" and "Now":

```text
सुबह ज़िले में कुल [[12|roads]] सड़कें बंद होने की खबर थी।
अभी ज़िले में कुल [[12|roads]] सड़कें बंद होने की खबर है।
```

**7. Copy is refused if two prose brackets close together.** Unlike bug 3, no tag is near them.

```sh
echo '[[12|roads]] roads are shut. [Read the report [PDF]](https://example.org)' |
  figures publish a - --anyway
```

- Right: it's published with one passage, since NOTES.md says "All other brackets are prose".
- Seen: exit 2, with `line 1: this ]] has no [[ before it`. `They [the council [sic]] knew` is
  refused too. A test expects no `]]` in accepted copy, so the owner may prefer to have NOTES.md say
  that.

**8. Colour codes in copy reach the terminal when it's refused.** This one is minor.

```sh
printf 'Now \033[8m[[13|roads]] roads are shut.\n' | figures publish a -
```

- Right: the code is made harmless, as it is in `report`. src/main.stet says that copy and sources
  "mustn't be able to drive the terminal".
- Seen: it's printed as it is, with no reset. This code hides text, so it hides the right figure and
  the advice that follow. A code in a source gets through too. Other control codes are escaped.

### For the owner to decide

These follow README.md or NOTES.md, but each was tried and could hurt a user.

- **An update can fail to become the latest, with no warning.** Add 12 at 13:47 with no `--as-of`,
  and then update it to 15 `--as-of 13:00`. The reply is the usual one, but the figure is still 12,
  and a live page that says 12 is on no list.
- **An undone report hides later corrections.** Undo a mistaken v2 as NOTES.md says, by correcting
  it to v1's 12, and publish "12". If v1 is then corrected to 10, nothing is listed, and the figure
  is still 12.
- **A name or a label that's used again keeps its old time.** File a wholly new `morning`, or a new
  `[[post 09:00]]` in place of yesterday's. Today's 15 is refused, and yesterday's "twelve" is
  accepted and needs no action. An empty first filing, as from a failed pipe, fixes an article's
  time in the same way.
- **One sentence on a live page can get a correction for each edition.** File "More than 1,000" of
  `north + south` four times as `north` moves, and then correct `south`. There are four corrections,
  and three say `(since taken out)` of a sentence that never left the page.
- **Late reports can list a sum that's right.** "30 at 10:00" is 10 + 20. Reports of 15 and 15 for
  09:30 have to be logged one at a time, and the first lists it for a correction.
- **Per cent and percentage points pass for each other.** For a rise from 80% to 90%, both
  `[[10%|full - full@1]]` and `[[12.5 percentage points|(full - full@1) / full@1]]` are accepted.
- **A report can be shown in the minute after its own.** One that's dated 10:45:59.5 is shown as of
  10:46, but counts for copy as of 10:45, so the earlier figure is refused there.
- **A span of time is read as an offset.** In UTC, `--as-of '2027-01-08 10:00-11:00'` means 21:00.
