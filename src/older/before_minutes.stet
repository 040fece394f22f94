// Allowances for stories that were saved before minutes counted. They took 10:45 to mean 10:45:00,
// and their passages keep that moment, so that nothing that was right comes to need a correction.
import ../ledger { Ledger, Timing }
import ../usage { Usage }

// Whether the use is from such a story, and is as of the moment when this minute starts. A newer
// use that states 10:45:00 has the same timing, and is told from it by `is_exact`.
pub fn is_at_start_of(usage: Usage, timing: Timing) -> Bool {
  timing is :minute(start) and usage.timing == :stated(start) and not usage.is_exact
}

// Whether such a use goes on, though its time is now read as a minute. The minute only takes over
// if --as-of gives it, and it puts the wording right.
pub fn keeps_its_moment(before: Usage, now: Usage, is_right_now: Bool, ledger: Ledger) -> Bool {
  is_at_start_of(before, now.timing)
    and (now.scope().is_marked() or not is_right_now or before.was_right(ledger))
}
