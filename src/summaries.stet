// The two ways to save a summary. On a full file system, routine samples make way for either.
import ./folder { Folder, Identity }
import ./full_disk { despite_full_disk }
import ./summary { Summary }

// For the incident that's being written. This fails with Taken rather than replace another
// incident's summary. Returns the size of what it saved.
pub fn save_own(files: Folder, incident: Identity, summary: Summary) -> Size {
  claim before Folder.remove(_, kind, _) { kind is :routine }
  claim if succeeds {
    any Folder.save_own_summary(_, _, saved) returned _ { identical(saved, summary) }
  }

  despite_full_disk(files, () => files.save_own_summary(incident, summary))
}

// For a summary that was just read from the folder. This replaces whatever has its name.
pub fn rewrite(files: Folder, summary: Summary) {
  claim before Folder.remove(_, kind, _) { kind is :routine }
  claim if succeeds {
    any Folder.save_summary(_, saved) returned _ { identical(saved, summary) }
  }

  despite_full_disk(files, () => files.save_summary(summary))
}
