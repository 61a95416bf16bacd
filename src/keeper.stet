// The task that keeps and releases incidents, by saving and removing their marks.
import semaphore
import ./archive { Marks }
import ./backlog { Backlog }
import ./folder { Folder }
import ./protocol { Change }
import ./summary { State }

table Refusal | reason: Str {
  unknown     | "no incident with that number has been saved"
  unreadable  | "its summary is missing or damaged"
  recording   | "it's still recording"
  discarded   | "its records have been discarded"
  no_records  | "it has no CSV"
  over_half   | "the kept CSVs would total over half of `disk`"
}

// Judges an incident that isn't kept yet, by its summary's state and its CSV's size.
fn refusal(state: State?, bytes: Int?, kept_bytes: Int, budget: Size) -> Refusal? {
  claim (result is none)
    == (state is some(:complete | :interrupted)
      and bytes is some(size)
      and 2 * (kept_bytes + size) <= budget)

  match state {
    none => :unreadable
    some(:recording) => :recording
    some(:discarded) => :discarded
    some(:complete | :interrupted) => {
      size = bytes else return :no_records
      if kept_bytes + size > budget / 2 { :over_half } else { none }
    }
  }
}

pub data Keeper { folder: Folder, budget: Size }

// Runs until the backlog is done, or the task is canceled.
pub fn Keeper.run(self) {
  while backlog.changed.wait_until(forever, () => Backlog.next() is not none or Backlog.is_done()) {
    change = Backlog.next() else return
    semaphore.with_permit(Marks, () => @answer(change)) catch _ { return }
  }
}

fn Keeper.answer(self, change: Change) {
  @apply(change) catch e {
    return Backlog.finish(match e {
      Refusal(refused) => "error can't keep it: {refused.reason}"
      else => "error {e}"
    })
  }

  Backlog.finish("ok")
}

pub fn Keeper.apply(self, change: Change) {
  id = change.incident
  is_kept = @folder.has(:mark, id)
  if change.note is some(note) {
    @check(id, is_kept)
    @folder.save_mark(id, note)
    Log.line("incident {id}: kept")
  } else if is_kept {
    @folder.remove(:mark, id)
    Log.line("incident {id}: released")
  }
}

// Fails unless the incident may be kept.
fn Keeper.check(self, id: Int, is_kept: Bool) {
  bytes = @folder.records_size(id)
  if bytes is none and not @folder.has(:summary, id) { fail Refusal.unknown }
  if is_kept { return }

  var kept_bytes = 0
  for kept in @folder.ids(:mark) { kept_bytes += @folder.records_size(kept) else 0 }
  state = @folder.read_summary(id)?.state
  if refusal(state, bytes, kept_bytes, @budget) is some(refused) { fail refused }
}
