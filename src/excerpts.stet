// Cuts the few words around a tag that the lists show with it.

// An excerpt has about this much on each side of its wording, and stays within one line.
const shown_bytes = 40

// `before` and `after` are all the plain copy on each side of the wording.
pub fn around(before: Str, wording: Str, after: Str) -> Text {
  "{lead_in(before)}[{wording}]{lead_out(after)}".replace("\t", " ")
}

fn lead_in(before: Str) -> Text {
  near = before.last_bytes(shown_bytes)
  if near.cut_last('\n') is (_, some(line)) { return line.trim_start() }
  if near.size == before.size { return near.trim_start() }
  "…{near.cut(' ').1 else near}"
}

fn lead_out(after: Str) -> Text {
  near = after.first_bytes(shown_bytes)
  if near.has('\n') or near.size == after.size { return near.cut('\n').0.trim_end() }
  "{near.cut_last(' ').0}…"
}
