// The task that keeps, releases and discards incidents for the operator, one at a time.
import semaphore
import tasks
import ./backlog { Backlog }
import ./folder { Folder, was_found_missing }
import ./locks { Discards, Marks }
import ./station { Live }
import ./summaries
import ./summary { State, Summary }
import ./writer

const retry_interval = 200ms

table Refusal | reason: Str {
  unknown     | "no incident with that number has been saved"
  unreadable  | "its summary is missing or damaged"
  recording   | "it's still recording"
  discarded   | "its records have been discarded"
  no_records  | "it has no CSV"
  over_half   | "the kept CSVs would total over half of `disk`"
  kept        | "it's kept, so release it first"
}

// Judges an incident that isn't kept yet, by its summary's state and its CSV's size.
fn refusal(state: State?, bytes: Int?, kept_bytes: Int, budget: Size) -> Refusal? {
  claim (result is none)
    == (state is some(:complete | :interrupted)
      and bytes is some(size)
      and 2 * (kept_bytes + size) <= budget)

  match state {
    none => :unreadable
    some(:recording) => :recording
    some(:discarded) => :discarded
    some(:complete | :interrupted) => {
      size = bytes else return :no_records
      if kept_bytes + size > budget / 2 { :over_half } else { none }
    }
  }
}

pub data Keeper { folder: Folder, budget: Size }

// Runs until the backlog is done. Returns false if it's canceled before that.
pub fn Keeper.run(self) -> Bool {
  while backlog.changed.wait_until(forever, () => Backlog.next() is not none or Backlog.is_done()) {
    change = Backlog.next() else return true
    match change {
      :keep(id, note) => semaphore.with_permit(Marks, () => @answer_keep(id, note)) catch _ {
        return false
      }
      :release(id) => semaphore.with_permit(Marks, () => @answer_release(id)) catch _ {
        return false
      }
      :discard(id) => {
        @answer_discard(id)
        if tasks.is_canceled() { return false }
      }
    }
  }

  false
}

// The state of an incident's mark, which a change that fails has to go back to.
type Mark = unmarked | kept(note: Text)

fn Keeper.read_mark(self, id: Int) -> Mark {
  if @folder.read_note(id) is some(note) { :kept(note) } else { :unmarked }
}

pub fn Keeper.answer_keep(self, id: Int, note: Str) {
  // It saves only this incident's mark, or removes it to undo that.
  claim before Folder.remove(_, kind, removed) { kind is :mark and removed == id }
  claim before Folder.save_mark(_, marked, _) { marked == id }

  // Only a `keep` that passed its checks is saved, and it only skips `refusal` if there's a mark.
  claim before Folder.save_mark(_, _, _) { Keeper.check_keep returned _ }
  claim before Folder.save_mark(_, _, _) {
    refusal returned none
      or any Folder.read_note(_, asked) returned found { asked == id and found is not none }
  }

  // It's only `ok` once the mark is durable.
  claim before Backlog.finish(line) {
    line != "ok"
      or any Folder.save_mark(_, marked, saved) returned _ { marked == id and saved == note }
  }

  earlier = @read_mark(id) catch e { return Backlog.finish("error {e}") }
  @check_keep(id, earlier) catch e {
    return Backlog.finish(match e {
      Refusal(refused) => "error can't keep it: {refused.reason}"
      else => "error {e}"
    })
  }

  @folder.save_mark(id, note) catch e { return @refuse(id, earlier, "{e}") }
  Log.line("incident {id}: kept")
  Backlog.finish("ok")
}

// Fails unless the incident may be kept, or have its note replaced if it's kept already.
fn Keeper.check_keep(self, id: Int, mark: Mark) {
  claim if succeeds and mark is :unmarked { refusal returned none }

  bytes = @folder.records_size(id)
  if bytes is none and not @folder.has(:summary, id) { fail Refusal.unknown }
  if mark is :kept(_) { return }

  var kept_bytes = 0
  for kept in @folder.ids(:mark) { kept_bytes += @folder.records_size(kept) else 0 }
  state = @folder.read_summary(id)?.state
  if refusal(state, bytes, kept_bytes, @budget) is some(refused) { fail refused }
}

pub fn Keeper.answer_release(self, id: Int) {
  // It removes only this incident's mark, once it has read the note to go back to, and saves none.
  claim before Folder.remove(_, kind, removed) {
    kind is :mark and removed == id and Folder.read_note returned _
  }

  claim Folder.save_mark never called

  // It's only `ok` once the mark is durably gone, or if there was none.
  claim before Backlog.finish(line) {
    line != "ok"
      or Folder.remove returned _
      or any Folder.read_note(_, asked) returned found { asked == id and found is none }
  }

  earlier = @read_mark(id) catch e { return Backlog.finish("error {e}") }
  if earlier is :unmarked { return Backlog.finish("ok") }
  @remove_mark(id) catch e { return @refuse(id, earlier, "{e}") }
  Log.line("incident {id}: released")
  Backlog.finish("ok")
}

fn Keeper.remove_mark(self, id: Int) {
  // A disk that's already failing should do so before the mark is gone.
  @folder.sync(:mark)
  @folder.remove(:mark, id)
}

// Answers a change whose save failed, and undoes whatever part of it was made. Until that's on disk
// this doesn't return, so nothing can be discarded on the strength of a release that was refused.
fn Keeper.refuse(self, id: Int, earlier: Mark, failure: Str) {
  reason = "can't save the change: {failure}"
  is_untouched = (@read_mark(id) == earlier) catch _ { false }
  is_undone = is_untouched or @try_to_undo(id, earlier)
  Backlog.finish("error {reason}")
  if is_undone { return }

  Log.line("incident {id}: can't undo a refused change, and will keep trying: {reason}")
  Live.set_disk_problem(:mark, reason)
  loop {
    writer.pause(retry_interval)
    @folder.prepare() catch _ {}  // Someone may have removed the folder.
    if @try_to_undo(id, earlier) { return Live.set_disk_problem(:mark, none) }
    while Backlog.next() is not none { Backlog.finish("error {reason}") }
  }
}

fn Keeper.try_to_undo(self, id: Int, earlier: Mark) -> Bool {
  {
    match earlier {
      :kept(note) => @folder.restore_mark(id, note)
      :unmarked => @folder.remove(:mark, id)
    }

    true
  } catch _ {
    false
  }
}

pub fn Keeper.answer_discard(self, id: Int) {
  // It's only `ok` once the whole job is done.
  claim before Backlog.finish(line) { line != "ok" or Keeper.discard(id: id) returned _ }
  claim before Keeper.discard(_, asked) { asked == id }
  claim never uses files except [Keeper.discard]

  semaphore.with_permit(Discards, () => @discard(id)) catch e {
    return Backlog.finish(match e {
      Refusal(refused) => "error can't discard it: {refused.reason}"
      else => "error can't discard it: {e}"
    })
  }

  Log.line("incident {id}: discarded on request")
  Backlog.finish("ok")
}

// Whether it has been made durable that the incident is discarded, with every number in a gap.
spec fn has_given_up_records(id: Int) -> Bool {
  (any Folder.save_summary(_, saved) returned _ { is_discarded(saved, id) })
    or (Folder.sync(kind: :summary) returned _
      and any Folder.read_summary(_, _) returned found {
        found is some(was) and is_discarded(was, id)
      })
}

spec fn is_discarded(summary: Summary, id: Int) -> Bool {
  summary.incident == id
    and summary.state is :discarded
    and summary.file_bytes == 0
    and every run in summary.runs { run.saved == 0 and run.gaps == [run.numbers] }
}

spec fn was_found_fit_to_discard(id: Int) -> Bool {
  (was_found_missing(:mark, id) or was_found_missing(:records, id))
    and any Folder.read_summary(_, asked) returned found {
      asked == id and found?.state is some(:complete | :interrupted | :discarded)
    }
}

// The summary changes first, so that it never claims records that are gone. It's safe to repeat
// this after a failure. Only this task makes marks, so none can appear partway through.
fn Keeper.discard(self, id: Int) {
  claim if succeeds {
    has_given_up_records(id)
      and (Folder.remove(kind: :records, id: id) returned _ or was_found_missing(:records, id))
  }

  // It changes no other incident, and nothing at all if it has to refuse.
  claim never uses files except [files.read, Folder.save_summary, Folder.remove, Folder.sync]
  claim before Folder.save_summary(_, saved) {
    saved.incident == id and was_found_fit_to_discard(id)
  }

  claim before Folder.remove(_, _, _) { was_found_fit_to_discard(id) }

  // It never removes records that are kept, or that their summary still claims.
  claim before Folder.remove(_, kind, removed) {
    kind is :routine
      or (kind is :records
        and removed == id
        and was_found_missing(:mark, id)
        and has_given_up_records(id))
  }

  if not @folder.has(:summary, id) and not @folder.has(:records, id) { fail Refusal.unknown }
  found = @folder.read_summary(id) else fail Refusal.unreadable
  if found.state is :recording { fail Refusal.recording }
  is_kept = @folder.has(:mark, id)
  if is_kept and @folder.has(:records, id) { fail Refusal.kept }

  var summary = copy found
  summary.discard_records()
  if summary == found {
    // An earlier try may have failed to make that durable.
    @folder.sync(:summary)
  } else {
    summaries.rewrite(@folder, summary)
  }

  if not is_kept { @folder.remove(:records, id) }
}
