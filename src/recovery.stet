// Puts right what a crash left unfinished.
import ./folder { Folder, was_found_missing }
import ./full_disk { despite_full_disk }
import ./summaries

// Finishes an incident that a crash left open, by cutting off the rows that its summary doesn't
// cover. Those are already listed as gaps, or came after its `recorded_until`.
pub fn recover(files: Folder, id: Int) {
  // It leaves a kept incident alone, whatever its summary has come to say.
  claim before Folder.write_records(_, _, _, _) { was_found_missing(:mark, id) }
  claim before Folder.remove(_, _, _) { was_found_missing(:mark, id) }

  // It cuts off no row that the summary claims.
  claim before Folder.write_records(_, cut, size, _) {
    cut == id
      and any Folder.read_summary(_, _) returned found {
        found is some(was) and was.state is :recording and size == was.file_bytes
      }
  }

  // It sets aside only a file that was found to be short.
  claim before Folder.set_aside(_, moved) { moved == id and Folder.write_records returned false }

  // It removes only records that were already given up.
  claim before Folder.remove(_, kind, removed) {
    kind is :routine
      or (kind is :records
        and removed == id
        and any Folder.read_summary(_, _) returned found { found?.state is some(:discarded) })
  }

  var summary = files.read_summary(id) else return Log.line("incident {id}: can't read its summary")
  if summary.state is :complete | :interrupted or files.has(:mark, id) { return }
  if summary.state is :recording {
    if not files.write_records(id, summary.file_bytes, []) {
      despite_full_disk(files, () => files.set_aside(id))
      summary.discard_records()
    }

    summary.finish()
    summaries.rewrite(files, summary)
    Log.line("incident {id}: recovered after a crash, as {summary.state}")
  } else if files.has(:records, id) {
    // The crash came halfway through discarding it, or a `discard` has yet to sync its summary.
    files.sync(:summary)
    files.remove(:records, id)
  }
}
