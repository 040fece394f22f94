// Allowances for stories that were saved before keeps lapsed. There are two. The other is
// Story.lapse_older_keeps, which is in story.stet because only that can change a story's passages.
import ../usage { Place }

// Such a story doesn't record --keep. But if a decision accepted untrue wording, and that's still
// in the copy, it can only have been a keep.
pub fn implies_keep(place: Place) -> Bool { place.is_in_copy }
