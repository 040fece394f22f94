// What's known of a tag when one edition is compared with the next.
import ./marks { Scope }
import ./sentences { Setting }

// A tag's wording and formula, and the marks that it's under, as they're written.
pub data Spelling { wording: Text, formula: Text, scope: Scope }

// A tag in its place in the copy.
pub data Mention {
  spelling: Spelling,
  excerpt: Text,
  setting: Setting,
  keeps: Size = 0,                    // How many lists a --keep is holding it off.
  is_before_sentences: Bool = false,  // Its setting is only what its excerpt shows.
}
