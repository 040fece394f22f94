// Short ways for tests to write times, figures and copy.
import zone { Zone }
import ./article { Status }
import ./edition { Filing }
import ./ledger { Amount, Stamp, StatedTime, Version }
import ./markup { Markup }
import ./story { Story }

pub fn hour(number: Int) -> Moment { Moment.epoch() + 1h * number }

pub fn stamp() -> Stamp { Stamp { by: "ed", at: hour(100) } }

pub fn version(amount: Str, as_of_hour: Int) -> Version {
  Version {
    amount: Amount.read(amount) else panic("the test's amount is valid"),
    as_of: hour(as_of_hour),
    source: "council",
    logged: stamp(),
  }
}

// The copy of an article called "a", which is filed in UTC.
pub fn filing(status: Status, text: Str, stated: StatedTime? = none) -> Filing {
  Markup { tags, marks, .. } = markup.parse(text)
  Filing { article: "a", tags, marks, status, stated, stamp: stamp(), zone: Zone.new_utc() }
}

// A story with one figure, roads, which was 12 at 09:00.
pub fn story_of_twelve_roads() -> Story {
  var story = Story.new()
  story.add_figure("roads", version("12", 9))
  story
}
