// One channel's recent past, which becomes an incident's lead-up if there's a trigger.
import ./records { Queue, Record, RunId, Time }
import ./spans { Span }

// Stands in for records that arrived in one millisecond and weren't kept, so that an incident can
// still list them as a gap.
pub data Loss { at: Time, run: RunId, numbers: Span, count: Int }

pub type Stretch { pub readonly queue: Queue = Queue.new(), pub readonly losses: Deque<Loss> = Deque() }

pub fn Stretch.new() -> Stretch { Stretch {} }

pub spec fn stands_in_for(losses: [Loss], record: Record) -> Bool {
  any loss in losses {
    loss.at == record.at and loss.run == record.run and record.is_within(loss.numbers)
  }
}

// Whether it has the record, or enough of it to list as a gap.
pub spec fn Stretch.remembers(self, record: Record) -> Bool {
  @queue.records.items().has(record) or stands_in_for(@losses.items(), record)
}

pub fn Stretch.add(edit self, take record: Record) {
  claim every each: Record {
    if each == old record or (old self).remembers(each) { @remembers(each) }
  }

  @queue.push(record)
}

pub fn Stretch.add_loss(edit self, record: Record) {
  claim identical(@queue, old @queue)
  claim every each: Record {
    if each == record or stands_in_for(old @losses.items(), each) {
      stands_in_for(@losses.items(), each)
    }
  }

  if edit @losses.last() is some(loss) and loss.at == record.at and loss.run == record.run {
    loss.numbers = loss.numbers.hull(record.numbers())
    loss.count += 1
  } else {
    @losses.push_back(Loss { at: record.at, run: record.run, numbers: record.numbers(), count: 1 })
  }
}

// Gives up the oldest record to free its memory.
pub fn Stretch.discard_oldest(edit self) {
  claim every record: Record {
    if (old self).remembers(record) { @remembers(record) }
  }

  if @queue.pop() is some(record) { @add_loss(record) }
}

// Forgets what arrived before `start`, which no window can reach any more.
pub fn Stretch.expire(edit self, start: Int) {
  claim @queue.records.size <= old @queue.records.size
  claim every record: Record {
    if record.at >= start { @queue.copies_of(record) == (old @queue).copies_of(record) }
  }

  claim every record: Record {
    if record.at >= start and (old self).remembers(record) { @remembers(record) }
  }

  while @queue.records.first() is some(oldest) and oldest.at < start { _ = @queue.pop() }
  while @losses.first() is some(oldest) and oldest.at < start { @losses.pop_front() }
}

// Takes out all that arrived from `start` on.
pub fn Stretch.freeze(edit self, start: Int) -> (Queue, Deque<Loss>) {
  claim @queue.records.is_empty()
  claim every record: Record {
    if record.at >= start { result.0.copies_of(record) == (old @queue).copies_of(record) }
  }

  claim every record: Record {
    if record.at >= start and (old self).remembers(record) {
      result.0.records.items().has(record) or stands_in_for(result.1.items(), record)
    }
  }

  @expire(start)

  // Losses aren't always noted in order of time, so an old one may have outlasted `expire`.
  @losses.retain(loss => loss.at >= start)
  (replace(edit @queue, Queue.new()), replace(edit @losses, Deque()))
}
