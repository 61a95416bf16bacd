// Adds rows to the CSV files, and keeps those within the disk budget. Summaries don't count toward
// it, and stay when their records make way.
import semaphore
import ./folder { Folder, Identity, was_found_missing, was_removed }
import ./full_disk { despite_full_disk }
import ./locks { Discards, Marks }
import ./rows
import ./space { Stored }
import ./summaries

// Routine samples are split into files of about this share of the budget, to be discarded whole.
const routine_files_per_budget = 100

pub type Archive {
  pub readonly folder: Folder,
  budget: Size,
  room: Int = 0,    // At least this much of the budget is free.
  samples: Stored,  // the routine file that's being added to

  // Each incident that couldn't be discarded, and the one that last needed its room.
  skipped_for: Map<Int, Int> = Map(),
}

pub fn Archive.open(folder: Folder, budget: Size) -> Archive {
  folder.prepare()
  Archive { folder, budget, samples: Stored { id: folder.next_routine_file(), bytes: 0 } }
}

spec fn routine_files_are_gone() -> Bool {
  any Folder.list(_, kind) returned files {
    kind is :routine and every file in files { was_removed(:routine, file.id) }
  }
}

spec fn was_found_gone(id: Int) -> Bool {
  any Folder.ids(_, kind) returned left { kind is :records and not left.has(id) }
}

spec fn others_were_tried(open: Int) -> Bool {
  any Folder.list(_, kind) returned files {
    kind is :records and every file in files {
      file.id == open or Archive.discard_incident(id: file.id) called or was_found_gone(file.id)
    }
  }
}

// Discards files until `wanted` bytes of the budget are free, or there's nothing left that may go.
// `open` is the incident that needs the room, and without one, only routine files may go.
fn Archive.make_room(edit self, wanted: Size, open: Stored?) {
  // An incident's records only go for another incident, after the routine files, if it isn't kept,
  // and after its summary has stopped claiming them.
  claim before Folder.remove(_, kind, id) {
    kind is :routine
      or (kind is :records
        and open is some(own)
        and id != own.id
        and routine_files_are_gone()
        and was_found_missing(:mark, id)
        and claims_no_records(id))
  }

  // An incident goes only while room is still wanted, and room is left wanting only after each of
  // the others has been tried.
  claim before Archive.discard_incident(archive, _) { archive.room < wanted }
  claim if succeeds and @room < wanted and open is some(own) {
    routine_files_are_gone() and others_were_tried(own.id)
  }

  claim if open is none { Folder.save_summary never called }

  if @room >= wanted { return }

  // The files are listed afresh, since the operator may have moved some away.
  routine = @folder.list(:routine)
  incidents = @folder.list(:records).filter(file => file.id != open?.id)
  @room = @budget - (open?.bytes else 0) - (routine + incidents).sum(file => file.bytes)

  for at, file in routine[..space.enough_of(routine, wanted - @room)] {
    invariant every gone in routine[..at] { was_removed(:routine, gone.id) }

    @folder.remove(:routine, file.id)
    @room += file.bytes
  }

  own = open else return
  if @room >= wanted { return }

  // A `discard` may be freeing the room, or have done so since the files were listed.
  semaphore.with_permit(Discards, () => {
    left = Set.of(@folder.ids(:records))
    @room += incidents.filter(file => not left.has(file.id)).sum(file => file.bytes)
    @displace(incidents.filter(file => left.has(file.id)), wanted, own)
  })
}

// Discards these incidents in turn, until `wanted` bytes are free for `own`.
fn Archive.displace(edit self, incidents: [Stored], wanted: Size, own: Stored) {
  var has_checked_disk = false
  for at, file in incidents {
    invariant every tried in incidents[..at] { Archive.discard_incident(id: tried.id) called }

    if @room >= wanted { return }
    is_gone = @discard_incident(file.id) catch e {
      if not has_checked_disk { @check_disk(own.id) }
      has_checked_disk = true
      if @skipped_for.get(file.id) != own.id {
        Log.line("incident {file.id}: can't discard it to make room, so it's skipped: {e}")
      }

      @skipped_for[file.id] = own.id
      continue
    }

    if is_gone { @room += file.bytes }
  }
}

// Fails unless the open incident's summary can be replaced. That tells one bad file from a failing
// disk, for which a capture should wait in memory rather than give up its rows.
fn Archive.check_disk(self, open: Int) {
  if @folder.read_summary(open) is some(summary) { summaries.rewrite(@folder, summary) }
}

// Whether the incident was found to have no summary, or has been given one with no saved records.
spec fn claims_no_records(id: Int) -> Bool {
  (any Folder.read_summary(_, asked) returned found { asked == id and found is none })
    or any Folder.save_summary(_, saved) returned _ {
      saved.incident == id
        and saved.state is :discarded
        and every run in saved.runs { run.saved == 0 and run.gaps == [run.numbers] }
    }
}

// Returns false if the incident is kept. Otherwise its summary changes first, so that it never
// claims records that are gone.
fn Archive.discard_incident(self, id: Int) -> Bool {
  claim before Folder.remove(_, kind, removed) {
    kind is :routine
      or (kind is :records
        and removed == id
        and was_found_missing(:mark, id)
        and claims_no_records(id))
  }

  claim before Folder.save_summary(_, _) { was_found_missing(:mark, id) }

  semaphore.with_permit(Marks, () => {
    if @folder.has(:mark, id) { return false }
    if @folder.read_summary(id) is some(found) {
      var summary = found
      summary.discard_records()
      summaries.rewrite(@folder, summary)
    }

    @folder.remove(:records, id)
    Log.line("incident {id}: its records were discarded to make room")
    true
  })
}

// Adds as many whole rows to an incident's file as the budget allows, and returns how many bytes
// that was. If the file no longer has the bytes that it should, it's set aside, and this returns
// none.
pub fn Archive.add_records(edit self, incident: Identity, saved_bytes: Size, csv: [u8]) -> Size? {
  claim before Folder.write_records(_, id, _, _) {
    any Folder.check_names(_, checked) returned _ { checked.id == id }
  }

  // An incident never discards its own rows.
  claim before Folder.remove(_, kind, id) { kind is :routine or id != incident.id }
  claim never uses Folder.remove except [Archive.make_room, despite_full_disk]

  // It sets aside only a file that was found to be short.
  claim before Folder.set_aside(_, moved) {
    moved == incident.id and Folder.write_records returned false
  }

  // The bytes that it reports are durable, and come just after the earlier ones.
  claim if succeeds and result is some(size) and size > 0 {
    size <= csv.size
      and any Folder.write_records(_, id, at, written) returned is_intact {
        is_intact and id == incident.id and at == saved_bytes and written == csv[..size]
      }
  }

  @make_room(csv.size, Stored { id: incident.id, bytes: saved_bytes })
  size = whole_rows_within(csv, @room)
  if size == 0 { return 0 }
  if not despite_full_disk(@folder, () => {
    @folder.check_names(incident.with_rows(csv))
    @folder.write_records(incident.id, saved_bytes, csv[..size])
  }) {
    despite_full_disk(@folder, () => @folder.set_aside(incident.id))
    return none
  }

  @room -= size
  size
}

fn whole_rows_within(csv: [u8], room: Int) -> Size {
  claim result == 0 or (result <= min(room, csv.size) and csv[result - 1] == '\n')
  claim every at in result..min(room, csv.size) { csv[at] != '\n' }

  if csv.first_items(max(room, 0)).find_last('\n') is some(end) { end + 1 } else { 0 }
}

// Drops the samples if incidents have taken the whole budget.
pub fn Archive.add_samples(edit self, csv: [u8]) {
  // Routine samples never cost an incident anything.
  claim before Folder.remove(_, kind, _) { kind is :routine }
  claim Folder.save_summary never called, Folder.write_records never called

  size = rows.header.size + csv.size
  @make_room(size, none)
  if @room < size { return }
  if @samples.bytes > @budget / routine_files_per_budget {
    @samples = Stored { id: @samples.id + 1, bytes: 0 }
  }

  @room -= size
  @samples.bytes += csv.size
  despite_full_disk(@folder, () => @folder.add_samples(@samples.id, csv))
}
