// The task that keeps, releases and discards incidents for the operator, one at a time.
import semaphore
import tasks
import ./backlog { Backlog }
import ./folder { Folder, was_found_missing }
import ./locks { Discards, Marks }
import ./protocol { Marking }
import ./station { Live }
import ./summaries
import ./summary { State, Summary }
import ./writer

const retry_interval = 200ms

table Refusal | reason: Str {
  unknown     | "no incident with that number has been saved"
  unreadable  | "its summary is missing or damaged"
  recording   | "it's still recording"
  discarded   | "its records have been discarded"
  no_records  | "it has no CSV"
  over_half   | "the kept CSVs would total over half of `disk`"
  kept        | "it's kept, so release it first"
}

// Judges an incident that isn't kept yet, by its summary's state and its CSV's size.
fn refusal(state: State?, bytes: Int?, kept_bytes: Int, budget: Size) -> Refusal? {
  claim (result is none)
    == (state is some(:complete | :interrupted)
      and bytes is some(size)
      and 2 * (kept_bytes + size) <= budget)

  match state {
    none => :unreadable
    some(:recording) => :recording
    some(:discarded) => :discarded
    some(:complete | :interrupted) => {
      size = bytes else return :no_records
      if kept_bytes + size > budget / 2 { :over_half } else { none }
    }
  }
}

pub data Keeper { folder: Folder, budget: Size }

// Runs until the backlog is done. Returns false if it's canceled before that.
pub fn Keeper.run(self) -> Bool {
  while backlog.changed.wait_until(forever, () => Backlog.next() is not none or Backlog.is_done()) {
    change = Backlog.next() else return true
    match change {
      :mark(marking) => semaphore.with_permit(Marks, () => @answer_marking(marking)) catch _ {
        return false
      }
      :discard(id) => {
        @answer_discard(id)
        if tasks.is_canceled() { return false }
      }
    }
  }

  false
}

pub fn Keeper.answer_marking(self, change: Marking) {
  // It removes or saves only this incident's mark.
  claim before Folder.remove(_, kind, removed) { kind is :mark and removed == change.incident }
  claim before Folder.save_mark(_, marked, _) { marked == change.incident }

  // Only a change that passed its checks is saved.
  claim before Keeper.save(_, _) { Keeper.check returned _ }

  // A change is only `ok` once it's durable, or if it releases an incident that has no mark.
  claim before Backlog.finish(line) {
    line != "ok"
      or if change.note is some(note) {
        any Folder.save_mark(_, marked, saved) returned _ {
          marked == change.incident and saved == note
        }
      } else {
        Folder.remove returned _
          or any Folder.read_note(_, asked) returned found {
            asked == change.incident and found is none
          }
      }
  }

  id = change.incident
  earlier = @check(change) catch e {
    return Backlog.finish(match e {
      Refusal(refused) => "error can't keep it: {refused.reason}"
      else => "error {e}"
    })
  }

  if earlier is none and change.note is none { return Backlog.finish("ok") }
  @save(change) catch e {
    return @refuse(Marking { incident: id, note: earlier }, "can't save the change: {e}")
  }

  Log.line("incident {id}: {if change.note is none { "released" } else { "kept" }}")
  Backlog.finish("ok")
}

// Fails unless the change is allowed. Returns the incident's note so far, or none if it isn't kept.
fn Keeper.check(self, change: Marking) -> Text? {
  claim if succeeds and change.note is not none and result is none { refusal returned none }

  id = change.incident
  earlier = @folder.read_note(id)
  if change.note is none { return earlier }
  bytes = @folder.records_size(id)
  if bytes is none and not @folder.has(:summary, id) { fail Refusal.unknown }
  if earlier is not none { return earlier }

  var kept_bytes = 0
  for kept in @folder.ids(:mark) { kept_bytes += @folder.records_size(kept) else 0 }
  state = @folder.read_summary(id)?.state
  if refusal(state, bytes, kept_bytes, @budget) is some(refused) { fail refused }
  none
}

fn Keeper.save(self, change: Marking) {
  if change.note is some(note) { return @folder.save_mark(change.incident, note) }

  // A disk that's already failing should do so before the mark is gone.
  @folder.sync(:mark)
  @folder.remove(:mark, change.incident)
}

// Answers a change whose save failed, and undoes whatever part of it was made. Until that's on disk
// this doesn't return, so nothing can be discarded on the strength of a release that was refused.
fn Keeper.refuse(self, undo: Marking, reason: Text) {
  is_untouched = (@folder.read_note(undo.incident) == undo.note) catch _ { false }
  is_undone = is_untouched or @try_to_undo(undo)
  Backlog.finish("error {reason}")
  if is_undone { return }

  Log.line("incident {undo.incident}: can't undo a refused change, and will keep trying: {reason}")
  Live.set_disk_problem(:mark, reason)
  loop {
    writer.pause(retry_interval)
    @folder.prepare() catch _ {}  // Someone may have removed the folder.
    if @try_to_undo(undo) { return Live.set_disk_problem(:mark, none) }
    while Backlog.next() is not none { Backlog.finish("error {reason}") }
  }
}

fn Keeper.try_to_undo(self, undo: Marking) -> Bool {
  {
    match undo.note {
      some(note) => @folder.restore_mark(undo.incident, note)
      none => @folder.remove(:mark, undo.incident)
    }

    true
  } catch _ {
    false
  }
}

pub fn Keeper.answer_discard(self, id: Int) {
  // It's only `ok` once the whole job is done.
  claim before Backlog.finish(line) { line != "ok" or Keeper.discard(id: id) returned _ }
  claim before Keeper.discard(_, asked) { asked == id }
  claim never uses files except [Keeper.discard]

  semaphore.with_permit(Discards, () => @discard(id)) catch e {
    return Backlog.finish(match e {
      Refusal(refused) => "error can't discard it: {refused.reason}"
      else => "error can't discard it: {e}"
    })
  }

  Log.line("incident {id}: discarded on request")
  Backlog.finish("ok")
}

// Whether it has been made durable that the incident is discarded, with every number in a gap.
spec fn has_given_up_records(id: Int) -> Bool {
  (any Folder.save_summary(_, saved) returned _ { is_discarded(saved, id) })
    or (Folder.sync(kind: :summary) returned _
      and any Folder.read_summary(_, _) returned found {
        found is some(was) and is_discarded(was, id)
      })
}

spec fn is_discarded(summary: Summary, id: Int) -> Bool {
  summary.incident == id
    and summary.state is :discarded
    and summary.file_bytes == 0
    and every run in summary.runs { run.saved == 0 and run.gaps == [run.numbers] }
}

spec fn was_found_fit_to_discard(id: Int) -> Bool {
  (was_found_missing(:mark, id) or was_found_missing(:records, id))
    and any Folder.read_summary(_, asked) returned found {
      asked == id and found?.state is some(:complete | :interrupted | :discarded)
    }
}

// The summary changes first, so that it never claims records that are gone. It's safe to repeat
// this after a failure. Only this task makes marks, so none can appear partway through.
fn Keeper.discard(self, id: Int) {
  claim if succeeds {
    has_given_up_records(id)
      and (Folder.remove(kind: :records, id: id) returned _ or was_found_missing(:records, id))
  }

  // It changes no other incident, and nothing at all if it has to refuse.
  claim never uses files except [files.read, Folder.save_summary, Folder.remove, Folder.sync]
  claim before Folder.save_summary(_, saved) {
    saved.incident == id and was_found_fit_to_discard(id)
  }

  claim before Folder.remove(_, _, _) { was_found_fit_to_discard(id) }

  // It never removes records that are kept, or that their summary still claims.
  claim before Folder.remove(_, kind, removed) {
    kind is :routine
      or (kind is :records
        and removed == id
        and was_found_missing(:mark, id)
        and has_given_up_records(id))
  }

  if not @folder.has(:summary, id) and not @folder.has(:records, id) { fail Refusal.unknown }
  found = @folder.read_summary(id) else fail Refusal.unreadable
  if found.state is :recording { fail Refusal.recording }
  is_kept = @folder.has(:mark, id)
  if is_kept and @folder.has(:records, id) { fail Refusal.kept }

  var summary = copy found
  summary.discard_records()
  if summary == found {
    // An earlier try may have failed to make that durable.
    @folder.sync(:summary)
  } else {
    summaries.rewrite(@folder, summary)
  }

  if not is_kept { @folder.remove(:records, id) }
}
