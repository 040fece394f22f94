// Prints the lists of passages that need an editor.
import zone { Zone }
import ./ledger { Timing }
import ./passage { Passage }
import ./story { Item, Story }
import ./usage { Need }
import ./views

table title(need: Need) -> Str {
  :correction => "Corrections needed"
  :update     => "Live updates needed"
  :redraft    => "Stale drafts"
}

pub fn report(story: Story, lists_overtaken: Bool, local: Zone) -> Text {
  // Each list is printed whole, under its own heading.
  claim every need: Need {
    if list(story, need, local) returns shown { result.contains(shown) }
  }

  var text = ""
  for done, need in Need.all {
    invariant every earlier: Need {
      if Int(earlier) < done and list(story, earlier, local) returns shown { text.contains(shown) }
    }

    text.add(list(story, need, local))
    text.add("\n")
  }

  text + overtaken_list(story, lists_overtaken, local)
}

fn list(story: Story, need: Need, local: Zone) -> Text {
  claim every at, passage in story.passages {
    if passage.is_listed(need)
        and item_entry(story, Item { need, passage: at }, local) returns shown {
      result.contains(shown)
    }
  }

  section(story, title(need), story.listed().filter(item => item.need == need), local)
}

fn overtaken_list(story: Story, lists_overtaken: Bool, local: Zone) -> Text {
  overtaken = story.passages.filter(passage => is_merely_overtaken(story, passage))
  var text = "Overtaken by events, no action needed: {overtaken.size}"
  if not lists_overtaken and not overtaken.is_empty() {
    return text + " (--overtaken lists them)\n"
  }

  text.add("\n")
  for passage in overtaken { text.add(entry(story, "-", passage, :latest, local)) }
  text
}

fn is_merely_overtaken(story: Story, passage: Passage) -> Bool {
  passage.place is :fixed
    and passage.flags.is_empty()
    and passage.usage.was_right(story.ledger)
    and not passage.usage.is_true_at(story.ledger, :latest, passage.usage.rules)
}

// What's listed now, and wasn't already.
pub fn additions(story: Story, already: [Item], local: Zone) -> Text {
  known = Set.of(already)
  added = story.listed().filter(item => not known.has(item))
  var text = ""
  for need in Need.all {
    items = added.filter(item => item.need == need)
    if items.is_empty() { continue }
    text.add("\n" + section(story, "New {title(need).lower_ascii()}", items, local))
  }

  text
}

fn section(story: Story, heading: Str, items: [Item], local: Zone) -> Text {
  claim every item in items {
    if item_entry(story, item, local) returns shown { result.contains(shown) }
  }

  var text = "{heading}: {items.size}\n"
  for item in items { text.add(item_entry(story, item, local)) }

  text
}

fn item_entry(story: Story, item: Item, local: Zone) -> Text {
  passage = story.passages[item.passage]
  timing = passage.usage.timing_for(item.need)
  text = entry(story, "{item}", passage, timing, local)
  if not passage.usage.is_true_for(item.need, story.ledger, story.rules) { return text }
  text + "    The wording is true now, but it stays listed until it's resolved.\n"
}

// Sets what a passage used beside the figures for that point in the story.
fn entry(story: Story, id: Str, passage: Passage, timing: Timing, local: Zone) -> Text {
  usage = passage.usage
  label = if timing is :latest { "now:  " } else { "right:" }
  "{id.pad_end(3)} {views.location(passage)}: {passage.excerpt}\n"
    + "    used:  {views.working_as_filed(story, usage)}{views.stated_time(usage.timing, local)}\n"
    + "    {label} {views.working_at(story, usage, timing)}\n"
}
