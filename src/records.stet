// Sensor records, and queues of them that know how much memory they take.
import ./spans { Number, Span }

// Milliseconds on the steady clock, so that setting the date can't move a window.
pub type Time = Int where 0 <= it <= 1 << 53

// A position in the config's list of channels.
pub type ChannelId = Size

// One unbroken numbering of a channel's records. A reader that starts over begins a new run.
pub type RunId = Size

pub type Layer = u32

pub data Record {
  at: Time,  // when it arrived
  channel: ChannelId,
  run: RunId,
  number: Number,
  skipped: Number = 0,  // how many numbers just below this one hadn't come
  layer: Layer? = none,
  reading: List<u8> = [],  // the rest of the reader's line
} where skipped <= number

// The numbers that an incident has to account for if this record is in its window.
pub fn Record.numbers(self) -> Span { Span { first: @number - @skipped, last: @number } }

// Whether the span has this record's number, and all that it skipped.
pub spec fn Record.is_within(self, span: Span) -> Bool {
  span.first <= @number - @skipped and @number <= span.last
}

// Covers the record's fields, a queue's spare slots and the allocator's rounding.
const overhead_bytes = 160

pub fn Record.memory_bytes(self) -> Int { overhead_bytes + @reading.size }

pub spec fn memory_of(records: [Record]) -> Int { records.sum(record => record.memory_bytes()) }

// Records in the order that they arrived.
pub type Queue {
  pub readonly records: Deque<Record> = Deque(),
  pub readonly bytes: Int = 0,
  peak: Size = 0,  // the most records that it has had since it last freed its spare slots
}
  claim @bytes == memory_of(@records.items())

pub fn Queue.new() -> Queue { Queue {} }

pub spec fn Queue.copies_of(self, record: Record) -> Int { @records.items().count_of(record) }

pub fn Queue.push(edit self, take record: Record) {
  claim identical(@records.items(), old @records.items() + [old record])

  @bytes += record.memory_bytes()
  @records.push_back(record)
  @peak = max(@peak, @records.size)
}

pub fn Queue.pop(edit self) -> Record? {
  claim identical(
    old @records.items(),
    if result is some(first) { [first] + @records.items() } else { [] },
  )
  claim if result is none { @records.is_empty() }

  record = try @records.pop_front()
  @bytes -= record.memory_bytes()

  // Otherwise every channel would go on holding the memory of its largest burst.
  if @records.size < @peak / 2 {
    @records.shrink_to_fit()
    @peak = @records.size
  }

  record
}

pub fn Queue.append(edit self, take later: Queue) {
  claim identical(@records.items(), old @records.items() + (old later).records.items())
  claim @bytes == old @bytes + (old later).bytes

  // Freezing a long lead-up takes this path, and moves no records.
  if @records.is_empty() {
    self = later
    return
  }

  while later.pop() is some(record) {
    invariant identical(
      @records.items() + later.records.items(),
      old @records.items() + (old later).records.items(),
    )

    @push(record)
  }
}
