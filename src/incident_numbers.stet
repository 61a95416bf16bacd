// Keeps new incidents off the numbers of others, whose files the operator may put back at any time.
import semaphore
import system
import tasks
import ./folder { Folder, Identity, Taken, was_found_missing, was_removed }
import ./locks { Marks }
import ./rows
import ./station { Live }

// Listing a large folder is costly, so it stops once the folder's time has stayed the same for this
// many turns. One isn't enough, since that time may only move every 2 seconds.
const listings_per_change = 4
const listing_interval = 1s

// Keeps the next incident's number above any that are put back, so that `trigger` can answer with
// it at once. The writer makes sure of each number, and reports a disk that fails.
pub fn watch(files: Folder) {
  var changed_at: system.FileTime? = none, listings = 0
  while tasks.sleep(listing_interval) is :woke {
    latest = files.changed_at(:summary) catch _ { continue }
    if replace(edit changed_at, latest) != latest { listings = 0 }
    if listings == listings_per_change { continue }
    Live.skip_numbers_below(files.next_incident()) catch _ { continue }
    listings += 1
  }
}

// Readies a number for a new incident. An earlier one that had it, and whose files were moved away,
// may have left its mark.
pub fn reserve(files: Folder, id: Int) {
  // It neither takes nor unmarks the number of an incident that's in the folder.
  claim if succeeds { Folder.has_incident(id: id) returned false }
  claim before Folder.remove(_, kind, removed) {
    kind is :mark and removed == id and Folder.has_incident(id: id) returned false
  }

  claim if succeeds {
    was_removed(:mark, id) or (was_found_missing(:mark, id) and Folder.sync(kind: :mark) returned _)
  }

  semaphore.with_permit(Marks, () => {
    is_marked = files.has(:mark, id)
    if files.has_incident(id) { fail Taken {} }

    // If it's missing, an earlier try may have failed to make that durable.
    if is_marked { files.remove(:mark, id) } else { files.sync(:mark) }
  })
}

// Clears a new incident's files from a number that has been taken, so that they can't pass for the
// other incident's. This is the only place where a summary is removed.
pub fn give_up(files: Folder, incident: Identity) {
  claim before Folder.remove(_, kind, id) {
    kind is :summary and id == incident.id and Folder.holder(kind: :summary) returned :own_file
  }

  claim before Folder.set_aside(_, id) {
    id == incident.id and Folder.holder(kind: :records) returned :own_file
  }

  if files.holder(:summary, incident) is :own_file { files.remove(:summary, incident.id) }

  // A header alone could be anyone's.
  has_rows = files.records_size(incident.id) is some(size) and size > rows.header.size
  if has_rows and files.holder(:records, incident) is :own_file { files.set_aside(incident.id) }
}
