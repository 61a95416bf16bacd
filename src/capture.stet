// An incident while it's in memory: what caused it, and the records that aren't on disk yet.
import ./config { Name }
import ./records { ChannelId, Layer, Queue, Record, RunId, Time, memory_of }
import ./spans { Span }
import ./stretch { Stretch, stands_in_for }

// The times from `from` up to `until`, but not `until` itself.
pub data Window { from: Int, until: Int }

pub type Cause = above | below | reader_gone | reader_silent | reader_renumbered | operator

// `subject` is the channel's name, or the operator's note.
pub data Trigger {
  cause: Cause,
  subject: Text,
  detail: Text = "",
  build: Name? = none,
  layer: Layer? = none,
}

// A trigger, and any later ones with the same cause, subject and build.
pub data Triggers { first: Trigger, at: Time, last_at: Time, count: Int }

// What arrived from one run during the window, whether or not it was kept.
pub data Arrivals { channel: ChannelId, numbers: Span, count: Int }

// All that's known about an incident, apart from its records.
pub data Outline {
  id: Int,
  window: Window,
  recorded_until: Int,  // `runs` accounts for the window up to this time.
  triggers: Map<(Cause, Text, Name?), Triggers> = Map(),
  runs: Map<RunId, Arrivals> = Map(),
}

pub spec fn Outline.first_trigger(self) -> Trigger? { @triggers.values().first()?.first }

// Whether the summary will speak of this record, and of the numbers that it skipped.
pub spec fn accounts_for(runs: Map<RunId, Arrivals>, record: Record) -> Bool {
  runs.get(record.run) is some(arrivals) and record.is_within(arrivals.numbers)
}

// The next piece of an incident to save.
pub data Batch { outline: Outline, records: List<Record>, is_last: Bool }

pub type Capture {
  pub readonly outline: Outline,
  unsaved: List<Queue>,  // one for each channel
  pub readonly bytes: Int = 0,
  has_news: Bool = true,  // whether the outline has changed since the last batch
}
  claim @bytes == @unsaved.sum(queue => queue.bytes)

pub spec fn Capture.copies_of(self, record: Record) -> Int {
  @unsaved.sum(queue => queue.copies_of(record))
}

pub fn Capture.new(id: Int, window: Window, channel_count: Size) -> Capture {
  Capture {
    outline: Outline { id, window, recorded_until: window.from },
    unsaved: List.filled(channel_count, Queue.new()),
  }
}

pub fn Capture.move_to(edit self, id: Int) { @outline.id = id }

pub fn Capture.add_trigger(edit self, trigger: Trigger, at: Time, until: Int) {
  claim @outline.triggers.has((trigger.cause, trigger.subject, trigger.build))
  claim @outline.first_trigger() == ((old @outline).first_trigger() else trigger)

  // The first of its kind is listed as it is, with its own build and layer.
  spec kind = (trigger.cause, trigger.subject, trigger.build)
  claim @outline.triggers.get(kind)?.first == (old @outline.triggers.get(kind)?.first else trigger)

  @outline.window.until = max(@outline.window.until, until)
  key = (trigger.cause, trigger.subject, trigger.build)
  edit alike =
    @outline.triggers.get_or_insert(key, Triggers { first: trigger, at, last_at: at, count: 0 })
  alike.last_at = at
  alike.count += 1
  @has_news = true
}

pub fn Capture.advance(edit self, now: Time) {
  until = min(now, @outline.window.until)
  if until > @outline.recorded_until {
    @outline.recorded_until = until
    @has_news = true
  }
}

fn note(edit runs: Map<RunId, Arrivals>, run: RunId, arrivals: Arrivals) {
  claim every record: Record {
    if accounts_for(old runs, record)
        or (record.run == run and record.is_within(arrivals.numbers)) {
      accounts_for(runs, record)
    }
  }

  edit known = runs.get_or_insert(run, Arrivals { ..arrivals, count: 0 })
  known.numbers = known.numbers.hull(arrivals.numbers)
  known.count += arrivals.count
}

fn arrival_of(record: Record) -> Arrivals {
  Arrivals { channel: record.channel, numbers: record.numbers(), count: 1 }
}

// Accounts for a record without keeping it, so that it's listed as a gap.
pub fn Capture.add_loss(edit self, record: Record) {
  note(edit @outline.runs, record.run, arrival_of(record))
  @has_news = true
}

pub fn Capture.add(edit self, take record: Record) {
  claim every each: Record {
    @copies_of(each) == (old self).copies_of(each) + Int(each == old record)
  }

  note(edit @outline.runs, record.run, arrival_of(record))
  @bytes += record.memory_bytes()
  @unsaved[record.channel].push(record)
}

// The records are moved and not copied, so a later trigger can't capture them again.
pub fn Capture.add_lead_up(edit self, channel: ChannelId, edit stretch: Stretch) {
  claim stretch.queue.records.is_empty()
  claim every record: Record { @copies_of(record) >= (old self).copies_of(record) }
  claim every record: Record {
    if record.at >= @outline.window.from {
      @copies_of(record) == (old self).copies_of(record) + (old stretch).queue.copies_of(record)
    }
  }

  claim every record: Record {
    is_in_lead_up = record.at >= @outline.window.from and (old stretch).remembers(record)
    if is_in_lead_up or accounts_for(old @outline.runs, record) {
      accounts_for(@outline.runs, record)
    }
  }

  (queue, losses) = stretch.freeze(@outline.window.from)
  for at, loss in losses {
    invariant every record: Record {
      if accounts_for(old @outline.runs, record) or stands_in_for(losses.items()[..at], record) {
        accounts_for(@outline.runs, record)
      }
    }

    arrivals = Arrivals { channel, numbers: loss.numbers, count: loss.count }
    note(edit @outline.runs, loss.run, arrivals)
  }

  spec noted = @outline.runs
  for at, record in queue.records {
    invariant every each: Record {
      if accounts_for(noted, each) or queue.records.items()[..at].has(each) {
        accounts_for(@outline.runs, each)
      }
    }

    note(edit @outline.runs, record.run, arrival_of(record))
  }

  @bytes += queue.bytes
  @unsaved[channel].append(queue)
  @has_news = true
}

pub fn Capture.has_unsaved_work(self) -> Bool { @has_news or @bytes > 0 }

// Takes out about `max_bytes` of the oldest records, in order of time.
pub fn Capture.take_batch(edit self, max_bytes: Int, is_closed: Bool) -> Batch {
  // Each record is either handed out or kept, and none is kept after the last batch.
  claim every record: Record {
    result.records.count_of(record) + @copies_of(record) == (old self).copies_of(record)
  }

  claim @bytes == old @bytes - memory_of(result.records)
  claim result.is_last == (is_closed and @bytes == 0)
  claim if result.is_last {
    every record: Record { @copies_of(record) == 0 }
  }

  claim identical(result.outline, old @outline), identical(@outline, old @outline)

  var batch = List<Record>(), bytes = 0
  while bytes < max_bytes and @bytes > bytes {
    invariant bytes == memory_of(batch) and @bytes - bytes == @unsaved.sum(each => each.bytes)
    invariant every each: Record {
      batch.count_of(each) + @unsaved.sum(queue => queue.copies_of(each))
        == (old self).copies_of(each)
    }

    edit queue = @unsaved.min_by(each => each.records.first()?.at else Int.max_value())
      else panic("there's a channel")
    record = queue.pop() else panic("the bytes that are left are in some queue")
    bytes += record.memory_bytes()
    batch.push(record)
  }

  @bytes -= bytes
  @has_news = false
  Batch { outline: @outline, records: batch, is_last: is_closed and @bytes == 0 }
}
