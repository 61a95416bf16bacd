// One channel's recent past, which becomes an incident's lead-up if there's a trigger.
import ./records { Queue, Record, RunId, Time }
import ./spans { Span }

// Stands in for one run's records that arrived close together and weren't kept, so that an incident
// can still list them as a gap. `at` is when the last of them arrived.
pub data Loss { at: Time, run: RunId, numbers: Span, count: Int }

// Losses don't count toward the memory limit, so a run has only about this many in a lead-up.
const slots_per_lead_up = 1000

type SlotLength = Int where it >= 1

pub type Stretch {
  pub readonly queue: Queue = Queue.new(),
  pub readonly losses: Deque<Loss> = Deque(),
  slot_ms: SlotLength,  // Records share a Loss if they arrived in the same slot of time.
}

pub fn Stretch.new(lead_up_ms: Size) -> Stretch {
  Stretch { slot_ms: max(lead_up_ms.ceil_div(slots_per_lead_up), 1) }
}

pub spec fn stands_in_for(losses: [Loss], record: Record) -> Bool {
  any loss in losses {
    loss.at >= record.at and loss.run == record.run and record.is_within(loss.numbers)
  }
}

// Whether it has the record, or enough of it to list as a gap.
pub spec fn Stretch.remembers(self, record: Record) -> Bool {
  @queue.records.items().has(record) or stands_in_for(@losses.items(), record)
}

pub fn Stretch.add(edit self, take record: Record) {
  claim every each: Record {
    if each == old record or (old self).remembers(each) { @remembers(each) }
  }

  @queue.push(record)
}

pub fn Stretch.add_loss(edit self, record: Record) {
  claim identical(@queue, old @queue)
  claim every each: Record {
    if each == record or stands_in_for(old @losses.items(), each) {
      stands_in_for(@losses.items(), each)
    }
  }

  if @find_loss_for(record) is some(index) {
    edit loss = @losses[index]
    loss.at = max(loss.at, record.at)
    loss.numbers = loss.numbers.hull(record.numbers())
    loss.count += 1
  } else {
    @losses.push_back(Loss { at: record.at, run: record.run, numbers: record.numbers(), count: 1 })
  }
}

fn Stretch.find_loss_for(self, record: Record) -> Size? {
  claim if result is some(index) { index < @losses.size and @losses[index].run == record.run }

  for index in reverse 0..@losses.size {
    if @losses[index].at / @slot_ms != record.at / @slot_ms { break }
    if @losses[index].run == record.run { return index }
  }

  none
}

// Gives up the oldest record to free its memory.
pub fn Stretch.discard_oldest(edit self) {
  claim every record: Record {
    if (old self).remembers(record) { @remembers(record) }
  }

  if @queue.pop() is some(record) { @add_loss(record) }
}

// Forgets what arrived before `start`, which no window can reach any more.
pub fn Stretch.expire(edit self, start: Int) {
  claim @queue.records.size <= old @queue.records.size
  claim every record: Record {
    if record.at >= start { @queue.copies_of(record) == (old @queue).copies_of(record) }
  }

  claim every record: Record {
    if record.at >= start and (old self).remembers(record) { @remembers(record) }
  }

  while @queue.records.first() is some(oldest) and oldest.at < start { _ = @queue.pop() }
  while @losses.first() is some(oldest) and oldest.at < start { @losses.pop_front() }
}

// Takes out all that arrived from `start` on.
pub fn Stretch.freeze(edit self, start: Int) -> (Queue, Deque<Loss>) {
  claim @queue.records.is_empty()
  claim every record: Record {
    if record.at >= start { result.0.copies_of(record) == (old @queue).copies_of(record) }
  }

  claim every record: Record {
    if record.at >= start and (old self).remembers(record) {
      result.0.records.items().has(record) or stands_in_for(result.1.items(), record)
    }
  }

  @expire(start)

  // Losses aren't always noted in order of time, so an old one may have outlasted `expire`.
  @losses.retain(loss => loss.at >= start)
  (replace(edit @queue, Queue.new()), replace(edit @losses, Deque()))
}
