// Keeps the CSV files within the disk budget. Summaries don't count, and are never removed.
import io
import ./folder { Folder }
import ./rows
import ./space { Stored }
import ./summary { Summary }

// Routine samples are split into files of about this share of the budget, to be discarded whole.
const routine_files_per_budget = 100

pub type Archive {
  pub readonly folder: Folder,
  budget: Size,
  room: Int = 0,    // At least this much of the budget is free.
  samples: Stored,  // the routine file that's being added to
}

pub fn Archive.open(folder: Folder, budget: Size) -> Archive {
  folder.prepare()
  Archive { folder, budget, samples: Stored { id: folder.next_id(:routine), bytes: 0 } }
}

// Discards files until `wanted` bytes of the budget are free, or there's nothing left that may go.
// `open` is the incident that needs the room, and without one, only routine files may go.
fn Archive.make_room(edit self, wanted: Size, open: Stored?) {
  if @room >= wanted { return }

  // The files are listed afresh, since the operator may have moved some away.
  routine = @folder.list(:routine)
  incidents = @folder.list(:records).filter(file => file.id != open?.id)
  @room = @budget - (open?.bytes else 0) - (routine + incidents).sum(file => file.bytes)

  plan = space.plan(routine, if open is none { [] } else { incidents }, wanted - @room)
  for file in routine[..plan.routine] {
    @folder.remove(:routine, file.id)
    @room += file.bytes
  }

  for file in incidents[..plan.incidents] {
    discard_incident(@folder, file.id)
    @room += file.bytes
  }
}

// The summary changes first, so that it never claims records that are gone.
fn discard_incident(folder: Folder, id: Int) {
  if folder.read_summary(id) is some(found) {
    var summary = found
    summary.discard_records()
    _ = despite_full_disk(folder, () => folder.save_summary(summary))
  }

  folder.remove(:records, id)
  Log.line("incident {id}: its records were discarded to make room")
}

// If the file system itself is full, this gives up routine files until the write goes through. It
// gives up no incident, since whatever filled the disk could go on to take that space too.
fn despite_full_disk<T: Owned, E>(folder: Folder, write: fn() -> T fails E | io.Error) -> T {
  loop {
    return write() catch io.Error(e) {
      if e.reason is not :full { fail e }
      oldest = folder.list(:routine).first() else fail e
      folder.remove(:routine, oldest.id)
      continue
    }
  }
}

pub fn Archive.save_summary(self, summary: Summary) -> Size {
  despite_full_disk(@folder, () => @folder.save_summary(summary))
}

// Adds as many whole rows to an incident's file as the budget allows, and returns how many bytes
// that was. Returns none if the file no longer has the bytes that it should.
pub fn Archive.add_records(edit self, incident: Stored, csv: [u8]) -> Size? {
  @make_room(csv.size, incident)
  size = whole_rows_within(csv, @room)
  if size == 0 { return 0 }
  if not despite_full_disk(@folder, () => {
    @folder.write_records(incident.id, incident.bytes, csv[..size])
  }) {
    return none
  }

  @room -= size
  size
}

fn whole_rows_within(csv: [u8], room: Int) -> Size {
  if csv.first_items(max(room, 0)).find_last('\n') is some(end) { end + 1 } else { 0 }
}

// Drops the samples if incidents have taken the whole budget.
pub fn Archive.add_samples(edit self, csv: [u8]) {
  size = rows.header.size + csv.size
  @make_room(size, none)
  if @room < size { return }
  if @samples.bytes > @budget / routine_files_per_budget {
    @samples = Stored { id: @samples.id + 1, bytes: 0 }
  }

  @room -= size
  @samples.bytes += csv.size
  despite_full_disk(@folder, () => @folder.add_samples(@samples.id, csv))
}

// Finishes an incident that a crash left open, by cutting off the rows that its summary doesn't
// cover. Those are already listed as gaps, or came after its `recorded_until`.
pub fn Archive.recover(self, id: Int) {
  var summary =
    @folder.read_summary(id) else return Log.line("incident {id}: can't read its summary")
  if summary.state is :recording {
    if not @folder.write_records(id, summary.file_bytes, []) { summary.discard_records() }
    summary.finish()
    _ = @save_summary(summary)
    Log.line("incident {id}: recovered after a crash, as {summary.state}")
  }

  // A crash may also have come halfway through discarding it.
  if summary.state is :discarded and @folder.has(:records, id) { @folder.remove(:records, id) }
}
