// All that's known about one running story.
import json { Json }
import ./ledger { Ledger, Name, Version, VersionId }

pub type Story { pub readonly ledger: Ledger }

pub Story is Json { is_saved = true }

pub fn Story.new() -> Story { Story { ledger: Ledger.new() } }

pub fn Story.add_figure(edit self, name: Name, version: Version) { @ledger.add(name, version) }

pub fn Story.update_figure(edit self, name: Str, version: Version) -> VersionId {
  @ledger.update(name, version)
}

pub fn Story.correct_figure(edit self, name: Str, report: Size, version: Version) -> VersionId {
  @ledger.correct(name, report, version)
}
