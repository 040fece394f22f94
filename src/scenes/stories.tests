// Saved stories for scenes to start from.

// 12 roads were shut at 08:30 on 3 November.
pub const twelve_roads: [u8] = embed "../golden/twelve_roads.json"

// 75 of 200 roads were closed at 09:00 on 3 November.
pub const closed_of_roads: [u8] = embed "../golden/closed_of_roads.json"

// An article as of 10:00 has one tag of its own, and one in a stretch as of 09:00. Its source has a
// line break.
pub const recap: [u8] = embed "../golden/recap.json"

// An article says that the cost is $12m, and a live page that the reservoir is 95% full.
pub const cost_and_reservoir: [u8] = embed "../golden/cost_and_reservoir.json"

// On 3 November, roads was 12 at 08:30, 14 at 10:45:10, 15 at 10:45:42 and 18 at 10:46. The first
// report of homes is 40, at 11:20:59.
pub const busy_minute: [u8] = embed "../golden/busy_minute.json"

// The program's first version saved this.
pub const first_layout: [u8] = embed "../golden/first_layout.json"

// A live page says "No deaths", and was kept when police reported 1. No keep lapsed in the version
// that saved this.
pub const kept_page: [u8] = embed "../golden/kept_page.json"

// A version that ignored units let that cost be updated to £12m, as of before the article.
pub const mixed_units: [u8] = embed "../golden/mixed_units.json"

// A version that took every time as exact saved this. roads was 12 at 08:30 and 15 at 10:45:42, and
// all the copy is as of 10:45. "morning" says 12, "early" says 15, "quote" says 11 and was kept,
// and a stretch in "blog" says both 12 and 15.
pub const before_minutes: [u8] = embed "../golden/before_minutes.json"

// A live page says 12, and was kept at 15. The first version to record sentences saved this.
pub const kept_sentence: [u8] = embed "../golden/kept_sentence.json"
