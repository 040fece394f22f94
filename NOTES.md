# Notes

## Open questions about the spec

- **What is the stated time of an article that states none?** It's taken to speak of the latest
  figures that had been logged when it was published. So no update can put it down for a correction,
  not even one that's logged late and dated before it.
- **Does a late update correct an article that does state a time?** Yes. If it says "12 roads as of
  14:00", and we later learn that 15 were closed from 13:30, it wasn't right at its stated time.
- **Does wrong wording that has since been replaced need a correction?** Yes, since readers saw it.
- **What are the house rules?** The spec gives none. README.md has the defaults, and a story can
  change its margins. By default "more than 10" stays true however far the figure rises.
- **Who is an editor?** Whoever can write to the story's file. Names are recorded, but not checked.

## Rules that must always hold

1. An article that was right at its stated time never gets a correction because events moved on.
2. Every published passage that was wrong at its stated time is listed for a correction, and every
   live page or draft that's wrong now is listed too, even through a sum or a percentage.
3. Rounded wording is flagged only when it isn't true under the house rules.
4. A listed passage stays listed until an editor resolves it.
5. No version of a figure, and no use of one, is ever forgotten, even if the machine crashes or two
   people work at once.
