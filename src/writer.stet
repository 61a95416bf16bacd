// The task that moves captured records from memory to disk, while their incident is still going on.
import semaphore
import tasks
import ./archive { Archive }
import ./capture { Batch }
import ./config { Config }
import ./folder { Folder, Identity, Taken }
import ./incident_numbers
import ./locks { Discards, Marks }
import ./records { Record, Time }
import ./recovery
import ./rows { Calendar }
import ./space { Stored }
import ./station { Live }
import ./summaries
import ./summary { Ledger, Summary }

const batch_bytes = 16 << 20
const poll_interval = 50ms
const save_interval = 200ms
const retry_interval = 1s

// A summary that's larger than this, as from a long list of gaps, is saved less often: after a
// second for each megabyte, or once the CSV file has grown by as much.
const small_summary_bytes = 64 << 10
const summary_bytes_per_ms = 1000

// The task was canceled while it had something to save.
pub data GaveUp {}

pub fn steady_now() -> Time { Clock.monotonic_micros() / 1000 }

fn current_calendar() -> Calendar {
  date = Moment.from_ms(Clock.now().ms())
  Calendar { zero: date - Duration.from_ms(steady_now()) }
}

// The incident that's being written.
type Progress {
  incident: Identity,
  calendar: Calendar,  // It stays the same for the whole incident, even if the date is set.
  ledger: Ledger = Ledger.new(),
  summary_due_at: Int = 0,
  summary_due_bytes: Int = 0,  // as a size of the CSV file
}

fn Progress.is_summary_due(self) -> Bool {
  steady_now() >= @summary_due_at or @ledger.file_bytes >= @summary_due_bytes
}

fn Progress.forget_rows(edit self) {
  @ledger = Ledger.new()
  @incident.opening.clear()
}

pub type Writer {
  archive: Archive,
  channel_names: List<Text>,
  sample_every_ms: Int,
  next_sample_at: Int = 0,
}

pub fn Writer.new(take archive: Archive, config: Config) -> Writer {
  Writer { archive, channel_names: config.channel_names(), sample_every_ms: config.sample_every_ms }
}

pub fn pause(time: Duration) {
  if tasks.sleep(time) is not :woke { fail GaveUp {} }
}

// Repeats a step until the disk takes it. Meanwhile the later records wait in memory.
fn persist<E: Shown>(files: Folder, step: fn() fails E) {
  var problem: Text? = none
  loop {
    step() catch e {
      if tasks.is_canceled() { fail GaveUp {} }
      if problem != "{e}" { Log.line("can't save, and will keep trying: {e}") }
      problem = "{e}"
      Live.set_disk_problem(:records, problem)
      pause(retry_interval)

      // Someone may have removed a folder. If this fails, so will the next try, which reports it.
      files.prepare() catch _ {}
      continue
    }

    if problem is not none { Log.line("saving works again") }
    return Live.set_disk_problem(:records, none)
  }
}

// Trying again wouldn't free a number that's taken.
fn persist_unless_taken<E: Shown>(files: Folder, step: fn() fails E | Taken) {
  var is_taken = false
  persist(files, () => step() catch Taken(_) { is_taken = true })
  if is_taken { fail Taken {} }
}

// Returns once the station has stopped and all that it captured is saved.
pub fn Writer.run(edit self) {
  claim never uses Ledger.add except [Writer.add_rows]

  @recover()
  loop {
    if Live.take_batch(batch_bytes) is some(first) {
      @save_incident(first)
    } else if Live.is_stopped() {
      return
    } else {
      @save_samples()
      pause(poll_interval)
    }
  }
}

// An incident that can't be recovered is left for the next start, so that it holds up no new one.
fn Writer.recover(self) {
  var found = List<Stored>()
  persist(@archive.folder, () => found = @archive.folder.list(:summary))
  for file in found {
    semaphore.with_permit(Marks, () => recovery.recover(@archive.folder, file.id)) catch e {
      if tasks.is_canceled() { fail GaveUp {} }
      Log.line("incident {file.id}: can't recover it: {e}")
    }
  }
}

// Routine samples get one try, so that they never hold up a capture.
fn Writer.save_samples(edit self) {
  if steady_now() < @next_sample_at { return }
  @next_sample_at = steady_now() + @sample_every_ms
  samples = Live.take_samples()
  if samples.is_empty() { return }
  @archive.add_samples(rows.encode(samples, @channel_names, current_calendar())) catch e {
    Log.line("can't save routine samples: {e}")
    return Live.set_disk_problem(:records, "{e}")
  }

  Live.set_disk_problem(:records, none)
}

fn Writer.save_incident(edit self, take first: Batch) {
  claim if succeeds { Writer.save_under_number returned _ }

  calendar = current_calendar()
  incident = Identity { id: first.outline.id, from: calendar.date(first.outline.window.from) }
  var batch = first, progress = Progress { incident, calendar }
  for _, alike in batch.outline.triggers {
    Log.line("incident {progress.incident.id}: {alike.first.cause} {alike.first.subject}")
  }

  loop {
    return @save_under_number(edit progress, edit batch) catch Taken(_) {
      @move_to_new_number(edit progress)
      continue
    }
  }
}

// Saves this batch and those after it, unless the incident's number turns out to be taken.
fn Writer.save_under_number(edit self, edit progress: Progress, edit batch: Batch) {
  // There's never a file of records without a summary, and the incident ends with its last one.
  claim before Archive.add_records(_, _, _, _) { Writer.save_summary returned _ }
  claim before Writer.save_summary(_, _, _, _) {
    incident_numbers.reserve(id: old progress.incident.id) returned _
  }

  claim if succeeds {
    last Writer.save_summary(_, _, _, is_last) returned _ and is_last
  }

  persist_unless_taken(
    @archive.folder,
    () => incident_numbers.reserve(@archive.folder, progress.incident.id),
  )
  @save_summary(edit progress, batch, is_last: false)
  loop {
    @save_records(edit progress, batch)
    if batch.is_last { break }
    batch = @next_batch(edit progress, batch)
  }

  @save_summary(edit progress, batch, is_last: true)
  Log.line("incident {progress.incident.id}: saved")
}

// The rows of any earlier batches become gaps.
fn Writer.move_to_new_number(self, edit progress: Progress) {
  persist(@archive.folder, () => {
    incident_numbers.give_up(@archive.folder, progress.incident)
    Live.skip_numbers_below(@archive.folder.next_incident())
  })

  taken = progress.incident.id
  progress.incident.id = Live.move_incident(taken)
  progress.forget_rows()
  Log.line("incident {taken}: that number is taken, so it's now incident {progress.incident.id}")
}

// Waits for the batch after `saved`. Meanwhile it saves that one's summary, as soon as it's due.
fn Writer.next_batch(self, edit progress: Progress, saved: Batch) -> Batch {
  var owes_summary = true
  is_behind = saved.records.sum(record => record.memory_bytes()) >= batch_bytes
  var delay = if is_behind { 0s } else { save_interval }
  loop {
    if owes_summary and progress.is_summary_due() {
      @save_summary(edit progress, saved, is_last: false)
      owes_summary = false
    }

    if delay > 0s { pause(delay) }
    if Live.take_batch(batch_bytes) is some(batch) { return batch }
    delay = poll_interval
  }
}

fn Writer.save_records(edit self, edit progress: Progress, batch: Batch) {
  loop {
    var is_intact = true
    persist_unless_taken(
      copy @archive.folder,
      () => is_intact = @add_rows(edit progress, batch.records),
    )

    if is_intact { return }
    Log.line("incident {progress.incident.id}: its file was removed or cut, so it's starting again")
    progress.forget_rows()

    // After a crash, the old summary would take the new rows for the ones that are gone.
    @save_summary(edit progress, batch, is_last: false)
  }
}

// Returns false if the file no longer has the rows that are in the ledger.
fn Writer.add_rows(edit self, edit progress: Progress, records: [Record]) -> Bool {
  // The ledger only counts bytes that the archive has made durable.
  claim before Ledger.add(_, _, bytes) { last Archive.add_records returned size and size == bytes }

  at = progress.ledger.file_bytes
  if records.is_empty() and at > 0 { return true }
  header = if at == 0 { rows.header } else { "" }
  csv = concat([header, rows.encode(records, @channel_names, progress.calendar)])
  size = @archive.add_records(progress.incident, at, csv) else return false
  progress.incident = progress.incident.with_rows(csv[..size])

  // Rows that didn't fit in the budget stay out of the ledger, which makes them a gap.
  count = csv[min(header.size, size)..size].count(byte => byte == '\n')
  progress.ledger.add(records[..count], size)
  true
}

fn Writer.save_summary(self, edit progress: Progress, batch: Batch, is_last: Bool) {
  claim if succeeds { summaries.save_own returned _ }

  var summary = progress.ledger.summary(batch.outline, @channel_names, progress.calendar)
  summary.incident = progress.incident.id
  if is_last { summary.finish() }
  var tries = 0
  persist_unless_taken(@archive.folder, () => {
    tries += 1
    size = if is_last and tries > 1 {
      semaphore.with_permit(Discards, () => {
        current = with_any_discard(@archive.folder, progress.incident, summary)
        summaries.save_own(@archive.folder, progress.incident, current)
      })
    } else {
      summaries.save_own(@archive.folder, progress.incident, summary)
    }

    excess = size - small_summary_bytes
    progress.summary_due_at = steady_now() + excess / summary_bytes_per_ms
    progress.summary_due_bytes = summary.file_bytes + excess
  })
}

// A failed save of an incident's last summary may have put it in place all the same, and so let the
// operator discard the incident. The next try mustn't undo that.
fn with_any_discard(files: Folder, incident: Identity, take summary: Summary) -> Summary {
  files.check_names(incident)
  if files.read_summary(summary.incident)?.state is some(:discarded) { summary.discard_records() }
  summary
}
