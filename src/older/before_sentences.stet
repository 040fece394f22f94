// Allowances for stories that were saved before sentences were recorded. Their passages have no
// setting until their article's next edition, so for that one edition they go by their excerpts.
import ../markup { Tag }
import ../mention { Mention }
import ../sentences { Reader, Setting }

// Returns as much of a tag's setting as its excerpt shows. Where that's cut short, the … becomes a
// word of its own.
pub fn setting_in(excerpt: Str, wording: Str) -> Setting {
  (lead_in, lead_out) = excerpt.cut_text("[{wording}]")
  after = lead_out else ""
  var reader = Reader.new()
  reader.add_prose(if lead_in.strip_prefix("…") is some(rest) { "… {rest}" } else { lead_in })
  reader.add_tag(wording)
  reader.add_prose(if after.strip_suffix("…") is some(rest) { "{rest} …" } else { after })
  reader.into_settings()[0]
}

// Whether a passage with this line and excerpt seems to be in the tag's sentence. Where its excerpt
// stops at a line break, the new sentence or the new excerpt has to stop too, or words may have
// been added there.
pub fn seems_same_sentence(line: Size, excerpt: Str, tag: Tag) -> Bool {
  if line == tag.line and excerpt == tag.excerpt { return true }
  was = setting_in(excerpt, tag.wording.written)
  (shown, whole) = (setting_in(tag.excerpt, tag.wording.written), tag.setting)
  has_start = was.before == whole.before
    or (was.before == shown.before and line > 1)
    or (was.before.strip_prefix("… ") is some(rest) and whole.before.ends_with(rest))
  has_end = was.after == whole.after
    or was.after == shown.after
    or (was.after.strip_suffix(" …") is some(rest) and whole.after.starts_with(rest))
  has_start and has_end
}

// Whether the mentions at these positions can be paired by their excerpts. An excerpt depends on
// how the copy is wrapped, so it's only trusted if the story has nothing better, and none has
// changed.
pub fn is_same_copy_again(earlier: [Mention], was: [Size], later: [Mention], now: [Size]) -> Bool {
  was.all(at => earlier[at].is_before_sentences)
    and was.map(at => earlier[at].excerpt[..]).sorted()
      == now.map(at => later[at].excerpt[..]).sorted()
}
