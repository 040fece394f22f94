// The command line. The comments here are its --help.
import cli
import unicode
import ./house { Margin }
import ./ledger { Amount, Name }
import ./quantity
import ./story { Item }

// Tracks a running story's figures, and the copy that uses them.
pub data Options {
  story: cli.File?,  // the story's file, if it isn't figures.json
  by: Words?,        // your name, if it isn't $USER
  command: Command,
}

pub type Command =
  | add(figure: Name, value: Value, Sourcing)  // log a new figure
  | update(figure: Text, value: Value, Sourcing)  // log that a figure has moved on
  | correct(figure: Text, value: Value, Correcting)  // log that an earlier value was wrong
  | list  // print each figure's latest value
  | history(figure: Text)  // print a figure's versions, and the published copy that used each
  | draft(article: Words, file: cli.FileOrDash, Drafting)  // file a draft
  | publish(article: Words, file: cli.FileOrDash, Publishing)  // record copy as published
  | close(article: Text)  // stop following events for a live page or a draft
  | show(article: Text?)  // print an article's passages, or list the articles
  | report(Reporting)  // list corrections, live pages to update and stale drafts
  | resolve(ids: Items, Resolving)  // take passages off the lists
  | rules(Margins)  // print the house rules, or change their margins
  | plain(file: cli.FileOrDash)  // print copy without its tags and marks

pub data Sourcing {
  source: Words,  // who gave the figure
  as_of: Text?,   // the time that it's true of, if that isn't now
}

pub data Correcting {
  source: Words,           // who gave the right figure
  version: ReportNumber?,  // the version that was wrong, such as 2, if it isn't the latest
  as_of: Text?,            // the right time for that version, if its time was wrong
}

pub data Drafting {
  as_of: Text?,    // the time that the copy states, if it states one
  untagged: Bool,  // file it even if it has no tags, and the last edition had some
}

pub data Publishing {
  as_of: Text?,    // the time that the copy states, if it states one
  live: Bool,      // it's a page that has to keep up with events
  anyway: Bool,    // record it even if a figure in it is wrong
  untagged: Bool,  // record it even if it has no tags, and the last edition had some
}

pub data Reporting {
  overtaken: Bool,  // also list the articles that were right, and have been overtaken
}

pub data Resolving {
  note: Words,  // what was done about them
  keep: Bool,   // leave the wording as it is, though it's untrue
}

pub data Margins {
  about: Margin? = none,     // how far off "about" may be
  nearly: Margin? = none,    // how far short "nearly" may fall
  just: Margin? = none,      // how far off "just over" and "just under" may be
  rounded: Margin? = none,   // how far off "2 million" or "half" may be
  beyond: Margin? = none,    // how far past its number "more than" or "less than" may be
  any_beyond: Bool = false,  // let those be any distance past it
} where beyond is none or not any_beyond, "give only one of --beyond and --any-beyond"

pub type Value = Amount
  where not quantity.is_ordinal(it.written), "could be misread, so write it in digits"

pub type Items = List<Item> where it.size > 0
pub type Words = Text where not unicode.trim(it).is_empty(), "can't be blank"
pub type ReportNumber = Int where it >= 1

pub Options is cli.Cli {
  story as "--story FILE", by as "--by NAME", command as "COMMAND"
}

pub Sourcing is cli.Cli { as_of as "--as-of TIME" }
pub Correcting is cli.Cli { as_of as "--as-of TIME" }

pub Drafting is cli.Cli { as_of as "--as-of TIME" }

pub Publishing is cli.Cli { as_of as "--as-of TIME" }

pub Reporting is cli.Cli

pub Resolving is cli.Cli

pub Margins is cli.Cli {
  about as "--about PERCENT"
  nearly as "--nearly PERCENT"
  just as "--just PERCENT"
  rounded as "--rounded PERCENT"
  beyond as "--beyond PERCENT"
}
