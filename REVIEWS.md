# Reviews

## 2027-01-09, of 0bbb6d0

Tried on the built program: some 50 spellings of a time, time zones and clock changes, copy that's
published mid-minute and then updated, corrected and filed again, tags that are alike across
editions, Markdown, CR LF, byte-order marks and UTF-16, the largest numbers and formulas, a story
that's cut short, reached through links or changed by 45 runs at once, output piped back in, stories
from an older version, and up to 200,000 passages. The slowest command took 3 s, on 20,000 passages
that each sum ten figures of 720 reports. Nothing panicked, and no saved data was lost.

### Bugs

Each starts in an empty folder, after `figures add roads 12 --source County`.

**1. In wrapped copy, a `--keep` passes to another sentence, and an untrue live page ends up on no
list.**

```sh
printf 'At dawn the county had\n[[12|roads]] roads shut.\nRight now it has\n[[12|roads]] roads shut.\n' |
  figures publish p - --live
figures update roads 15 --source Police
figures resolve U1 --keep --note 'Dawn is history'
printf 'Right now it has\n[[12|roads]] roads shut.\n' | figures publish p -
figures report
figures resolve U2 --note 'Taken out'
```

- Right: U2 is the "Right now" sentence, which is unchanged and still live, so the last command is
  refused. NOTES.md says that tags which are alike "are told apart by the words around them", and
  rule 6 that an untrue live page is listed unless an editor kept it. With a space in place of the
  line break before each tag, that's what happens.
- Seen: the report says `U2  p, line 4 (since taken out)`, and U2 is resolved without `--keep`. All
  lists are then empty, while the page says that 12 roads are shut right now.
- It goes wrong the other way too. With "Right now" first and the dawn sentence kept, mend "Right
  now" to 15. U1 moves to the dawn sentence, and `resolve U1` is refused as still untrue.

**2. Within a paragraph, tags that are alike swap places if the first was added later.**

```sh
echo 'At dawn [[12|roads]] roads were shut.' | figures publish p - --live
echo 'Now [[12|roads]] roads are shut. At dawn [[12|roads]] roads were shut.' | figures publish p -
figures update roads 15 --source Police
figures resolve U1 --keep --note 'Dawn is history'
echo 'Tonight [[12|roads]] roads remain shut. Early on, [[12|roads]] roads had shut.' |
  figures publish p -
figures report
```

- Right: U2 is `Tonight [12] roads remain shut`. The words don't tell the tags apart, so NOTES.md
  says that their order does, and the first was never kept. The first is the one that's listed if
  the two sentences are on separate lines, or were both in the first edition.
- Seen: U2 is `Early on, [12] roads had shut`. "Tonight 12 roads remain shut" has the dawn
  sentence's keep, and is on no list though the figure is 15.

**3. Copy is refused if a link or other bracketed prose begins with a tag.**

```sh
echo '[[[12|roads]] roads are shut](https://example.org)' | figures publish a -
```

- Right: it's published with one passage, as `[Some [[12|roads]] roads are shut](…)` is. The outer
  brackets hold no tag of their own, and NOTES.md says "All other brackets are prose".
- Seen: exit 2, with `line 1: can't read "[12": tag just the number and any word such as nearly`.
  `plain` refuses it too.

**4. `plain` leaves a blank first line after a byte-order mark.** This one is cosmetic.

```sh
printf '\357\273\277[[post 1]]\nA\n' | figures plain -
```

- Right: the mark's line is dropped, as it is in the same copy saved without a byte-order mark.
- Seen: the byte-order mark and an empty line come before `A`.

### For the owner to decide

These follow README.md or NOTES.md, but each was tried and could hurt a user.

- **A new sentence can inherit a keep.** Keep "At dawn 12 were shut" when the figure is 15, and then
  replace it with "Right now only 12 routes are closed". It's published, and is on no list.
- **A blog that's cut short is accepted if it has one tag left.** When the whole blog is filed
  again, its old posts count as new and are refused. With `--anyway`, posts that were right get
  corrections.
- **A forgotten `[[end]]` stops a live page's updates.** "Right now 12 are shut", a paragraph after
  an `[[as of …]]` mark, is only overtaken when the figure goes to 15. Nothing warns of it.
- **Some tags in single brackets go out untracked,** with no warning: one that's wrapped over two
  lines, and one with a second slip, such as `[12|Roads]`.
- **Wrong units can pass.** `[[less than 50|full]] per cent` passes when `full` is 95%. With a cost
  of £12m and aid of $3m, so do `[[$6m|cost / 2]]` and `[[15 million|cost + aid]]`.
- **A tag that names a version ignores the stated time.** `[[15|roads@2]]` is accepted as of 10:00
  when v2 is dated the next day. Rule 13 and the ticket say that no later report counts.
- **Copy that went out mid-minute can't be mended to what was so then.** "14 at 10.45" goes out,
  and 15 is logged later in that minute. If the 14 is then corrected to 13, the report gives 15 as
  right, and an edition that says 13 is refused.
