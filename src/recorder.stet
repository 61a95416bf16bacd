// Decides which records belong to an incident, and which to give up when memory runs short. A
// record is in one place at a time: a channel's rolling stretch, where it's routine, or one
// capture.
import ./capture { Batch, Capture, Trigger, Window, accounts_for }
import ./records { Record, Time }
import ./stretch { Stretch }

pub type Milliseconds = Int where 1 <= it <= 1 << 53

pub data Limits { before: Milliseconds, after: Milliseconds, memory_bytes: Size }

pub type Recorder {
  pub readonly limits: Limits,
  pub readonly now: Time = 0,
  stretches: List<Stretch>,            // one for each channel
  pub readonly open: Capture? = none,  // the incident that a trigger would join
  closed: Deque<Capture> = Deque(),    // earlier ones that aren't all on disk yet
  closed_bytes: Int = 0,
  next_id: Int,

  // Every record that has arrived since the last closed incident's window ended.
  pub readonly received: ProofOnly<List<Record>> = proof_only([]),
}
  claim every record in @received { record.at <= @now }

  // The open incident accounts for every record in its window, and any other record that a trigger
  // could still reach is remembered.
  claim every record in @received {
    if @open is some(incident) and record.at < incident.outline.window.until {
      record.at < incident.outline.window.from or accounts_for(incident.outline.runs, record)
    } else {
      record.at < @now - @limits.before or is_remembered(@stretches, record)
    }
  }

  claim @closed_bytes == @closed.items().sum(incident => incident.bytes)

  // A trigger's window would overlap the open incident's, and wouldn't begin before it.
  claim if @open is some(incident) {
    incident.outline.window.from <= @now - @limits.before < incident.outline.window.until
  }

  // While a window is being recorded, no routine record takes up memory.
  claim if @open is some(incident) and @now < incident.outline.window.until {
    every each in @stretches { each.queue.records.is_empty() }
  }

pub fn Recorder.new(limits: Limits, channel_count: Size, first_id: Int) -> Recorder {
  Recorder {
    limits,
    stretches: List.filled(channel_count, Stretch.new(limits.before)),
    next_id: first_id,
  }
}

pub fn Recorder.routine_bytes(self) -> Int { @stretches.sum(each => each.queue.bytes) }

pub fn Recorder.captured_bytes(self) -> Int { @closed_bytes + (@open?.bytes else 0) }

pub fn Recorder.open_incident(self) -> Int? { @open?.outline.id }

pub fn Recorder.skip_numbers_below(edit self, id: Int) { @next_id = max(@next_id, id) }

// Moves an incident whose number is taken to one that no trigger has been answered with, and
// returns that.
pub fn Recorder.move_incident(edit self, taken: Int) -> Int {
  id = @next_id
  @next_id += 1
  if edit @open is some(incident) and incident.outline.id == taken { incident.move_to(id) }
  id
}

spec fn is_remembered(stretches: [Stretch], record: Record) -> Bool {
  record.channel < stretches.size and stretches[record.channel].remembers(record)
}

spec fn copies_in(stretches: [Stretch], record: Record) -> Int {
  stretches.sum(each => each.queue.copies_of(record))
}

spec fn Recorder.captured_copies_of(self, record: Record) -> Int {
  earlier = @closed.items().sum(incident => incident.copies_of(record))
  if @open is some(incident) { earlier + incident.copies_of(record) } else { earlier }
}

fn Recorder.is_recording(self) -> Bool {
  @open is some(incident) and @now < incident.outline.window.until
}

// Moves time on. An incident stays open after its window has ended, for as long as a new trigger's
// lead-up would reach back into it.
pub fn Recorder.advance(edit self, now: Time) {
  require now >= @now
  claim if old @open is some(was) {
    if now - @limits.before < was.outline.window.until {
      @open is some(incident)
        and incident.outline.id == was.outline.id
        and incident.outline.window == was.outline.window
    } else {
      @open is none
    }
  }

  // Time takes no record from a capture, or from the lead-up of a trigger that might come now.
  claim every record: Record {
    @captured_copies_of(record) == (old self).captured_copies_of(record)
  }

  claim every record: Record {
    if record.at >= now - @limits.before {
      copies_in(@stretches, record) == copies_in(old @stretches, record)
    }
  }

  start = now - @limits.before
  if edit @open is some(incident) { incident.advance(now) }
  if @open is some(incident) and start >= incident.outline.window.until { @close() }
  @now = now
  expire_all(edit @stretches, start)
}

fn expire_all(edit stretches: List<Stretch>, start: Int) {
  claim stretches.size == old stretches.size
  claim every at in 0..stretches.size {
    stretches[at].queue.records.size <= (old stretches)[at].queue.records.size
  }

  claim every record: Record {
    if record.at >= start {
      copies_in(stretches, record) == copies_in(old stretches, record)
    }
  }

  claim every record: Record {
    if record.at >= start and is_remembered(old stretches, record) {
      is_remembered(stretches, record)
    }
  }

  for edit each in stretches { each.expire(start) }
}

pub fn Recorder.close(edit self) {
  claim @open is none
  claim if old @open is some(was) { identical(@closed.items(), old @closed.items() + [was]) }

  incident = @open.take() else return
  @received = proof_only(@received.filter(record => record.at >= incident.outline.window.until))
  @closed_bytes += incident.bytes
  @closed.push_back(incident)
}

// Freezes the lead-up and starts on the aftermath. Returns the incident's number.
pub fn Recorder.trigger(edit self, trigger: Trigger) -> Int {
  claim result == if old @open is some(was) { was.outline.id } else { old @next_id }
  claim @open is some(incident)
    and incident.outline.id == result
    and incident.outline.window.from <= @now - @limits.before
    and incident.outline.window.until >= @now + @limits.after

  // The trigger is listed, and an incident's first trigger stays its first.
  claim @open is some(incident)
    and incident.outline.triggers.has((trigger.cause, trigger.subject, trigger.build))
    and incident.outline.first_trigger()
      == if old @open is some(was) { was.outline.first_trigger() else trigger } else { trigger }

  // Joining an incident never shortens it.
  claim if old @open is some(was) {
    @open is some(incident)
      and incident.outline.window.from == was.outline.window.from
      and incident.outline.window.until >= was.outline.window.until
  }

  // What was captured stays, and each record of the lead-up that's in memory is captured once.
  claim every record: Record {
    @captured_copies_of(record) >= (old self).captured_copies_of(record)
  }

  claim every record: Record {
    if record.at >= @now - @limits.before {
      @captured_copies_of(record)
        == (old self).captured_copies_of(record) + copies_in(old @stretches, record)
    }
  }

  window = Window { from: @now - @limits.before, until: @now + @limits.after }
  if @open is none {
    @open = Capture.new(@next_id, window, @stretches.size)
    @next_id += 1
  }

  edit incident = @open else panic("an incident was just opened")
  incident.add_trigger(trigger, @now, window.until)
  incident.advance(@now)
  freeze_all(edit @stretches, edit incident)
  incident.outline.id
}

fn freeze_all(edit stretches: List<Stretch>, edit incident: Capture) {
  claim incident.outline.id == old incident.outline.id
  claim incident.outline.window == old incident.outline.window
  claim identical(incident.outline.triggers, old incident.outline.triggers)
  claim every each in stretches { each.queue.records.is_empty() }
  claim every record: Record {
    incident.copies_of(record) >= (old incident).copies_of(record)
  }

  claim every record: Record {
    if record.at >= incident.outline.window.from {
      incident.copies_of(record)
        == (old incident).copies_of(record) + copies_in(old stretches, record)
    }
  }

  claim every record: Record {
    is_in_lead_up =
      record.at >= incident.outline.window.from and is_remembered(old stretches, record)
    if is_in_lead_up or accounts_for(old incident.outline.runs, record) {
      accounts_for(incident.outline.runs, record)
    }
  }

  for channel, edit each in stretches { incident.add_lead_up(channel, edit each) }
}

pub fn Recorder.add(edit self, take record: Record) {
  require record.at == @now
  claim identical(@received, old @received + [old record])

  // A routine record never costs a capture anything.
  claim identical(@closed, old @closed)
  claim if not (old self).is_recording() { identical(@open, old @open) }

  // A record in the window is always accounted for, and it's kept unless captures fill the memory.
  claim if (old self).is_recording() {
    @open is some(incident)
      and incident.outline.runs.get(old record.run) is some(arrivals)
      and arrivals.numbers.has(old record.number)
  }

  claim if (old self).is_recording() {
    needed = (old self).captured_bytes() + (old record).memory_bytes()
    @captured_bytes() == needed or needed > @limits.memory_bytes
  }

  claim every each: Record {
    is_kept = (old self).is_recording()
      and (old self).captured_bytes() + (old record).memory_bytes() <= @limits.memory_bytes
    @captured_copies_of(each)
      == (old self).captured_copies_of(each) + Int(is_kept and each == old record)
  }

  room = @limits.memory_bytes - @captured_bytes()
  if @is_recording() and edit @open is some(incident) {
    @received = proof_only(@received + [record])

    // There's nothing routine to discard here, since the trigger froze it all.
    if record.memory_bytes() <= room { incident.add(record) } else { incident.add_loss(record) }
    return
  }

  @received = proof_only(@received + [record])
  @stretches[record.channel].add(record)

  // A quarter is left free, or a full lead-up would crowd out the first moments after the fault.
  @trim_routine(min(room, @limits.memory_bytes - @limits.memory_bytes / 4))
}

// Accounts for a record that can't be kept.
pub fn Recorder.add_loss(edit self, record: Record) {
  require record.at == @now
  claim identical(@received, old @received + [record])
  claim every each: Record {
    @captured_copies_of(each) == (old self).captured_copies_of(each)
  }

  is_recording = @is_recording()
  @received = proof_only(@received + [record])
  if is_recording and edit @open is some(incident) {
    incident.add_loss(record)
  } else {
    @stretches[record.channel].add_loss(record)
  }
}

// Takes from the channel that holds the most, so that a flood on one doesn't cost the others their
// lead-up.
fn Recorder.trim_routine(edit self, max_bytes: Int) {
  while @routine_bytes() > max(max_bytes, 0) {
    edit largest = @stretches.max_by(each => each.queue.bytes) else panic("there's a channel")
    largest.discard_oldest()
  }
}

// Returns the next piece to save. Each incident's last piece comes before the next one's first.
pub fn Recorder.take_batch(edit self, max_bytes: Int) -> Batch? {
  // A captured record leaves memory only in a batch, and only in one.
  claim every record: Record {
    taken = if result is some(batch) { batch.records.count_of(record) } else { 0 }
    @captured_copies_of(record) + taken == (old self).captured_copies_of(record)
  }

  claim if result is none { @captured_bytes() == 0 }

  // A batch has the oldest incident's outline, and that incident stays until its last batch.
  claim if old @closed.first() is some(oldest) {
    result is some(batch)
      and identical(batch.outline, oldest.outline)
      and @closed.size == old @closed.size - Int(batch.is_last)
  } else if result is some(batch) {
    old @open is some(incident) and identical(batch.outline, incident.outline) and not batch.is_last
  }

  if edit @closed.first() is some(oldest) {
    batch = oldest.take_batch(max_bytes, is_closed: true)
    @closed_bytes -= batch.records.sum(record => record.memory_bytes())
    prove @closed_bytes == @closed.items().sum(incident => incident.bytes)
    prove every record: Record {
      @closed.items().sum(incident => incident.copies_of(record)) + batch.records.count_of(record)
        == old @closed.items().sum(incident => incident.copies_of(record))
    }

    if batch.is_last { @closed.pop_front() }
    return batch
  }

  edit incident = try @open
  if incident.has_unsaved_work() { incident.take_batch(max_bytes, is_closed: false) } else { none }
}
