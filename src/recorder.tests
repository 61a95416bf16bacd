import ./records { ChannelId }
import ./spans { Number }

const record_bytes = Record { at: 0, channel: 0, run: 0, number: 0 }.memory_bytes()
const command = Trigger { cause: :operator, subject: "look" }

fn with_room_for(count: Size) -> Recorder {
  Recorder.new(Limits { before: 4, after: 3, memory_bytes: count * record_bytes }, 2, 1)
}

fn Recorder.feed(edit self, channel: ChannelId, number: Number) {
  @add(Record { at: @now, channel, run: channel, number })
}

fn Recorder.drain(edit self) -> List<Batch> {
  var batches = List<Batch>()
  while @take_batch(1 << 20) is some(batch) { batches.push(batch) }
  batches
}

fn numbers(batches: [Batch]) -> List<Int> {
  batches.flat_map(batch => batch.records.map(record => Int(record.number)))
}

type Channel = Int where 0 <= it <= 1
type Pause = Int where 1 <= it <= 8
type Room = Int where 0 <= it <= 8
type Step = record(Channel) | trigger | wait(Pause) | save

// The model keeps every record and trigger, and works out the incidents at the end.
test "incidents agree with a model that remembers everything" (steps: List<Step>, room: Room?) {
  var recorder = with_room_for(room else 1_000_000), batches = List<Batch>()
  var sent = List<(Int, Int)>(), windows = List<Window>()
  for step in steps {
    now = recorder.now
    match step {
      :record(channel) => {
        recorder.feed(channel, sent.size)
        sent.push((now, channel))
      }
      :trigger => {
        if edit windows.last() is some(last) and now - 4 < last.until {
          last.until = now + 3
        } else {
          windows.push(Window { from: now - 4, until: now + 3 })
        }

        expect recorder.trigger(command) == windows.size
      }
      :wait(pause) => recorder.advance(now + pause)
      :save => if recorder.take_batch(2 * record_bytes) is some(batch) { batches.push(batch) }
    }

    expect recorder.routine_bytes() + recorder.captured_bytes() <= recorder.limits.memory_bytes
  }

  recorder.advance(recorder.now + 7)
  batches.append(recorder.drain())
  expect batches.map(batch => batch.outline.id).is_sorted()
  expect batches.count(batch => batch.is_last) == windows.size

  for index, window in windows {
    own = batches.filter(batch => batch.outline.id == index + 1)
    last = own.last() else panic("the incident is missing")
    expect last.is_last and last.outline.window == window
    expect last.outline.recorded_until == window.until
    expect own.flat_map(batch => batch.records.map(record => record.at)).is_sorted()

    held = numbers(own)
    var received = 0
    for number, (at, channel) in sent {
      copies = held.count(each => each == number)
      if window.from <= at < window.until {
        received += 1
        expect copies == 1 or (copies == 0 and room is not none)
        expect last.outline.runs.get(channel) is some(run) and run.numbers.has(number)
      } else {
        expect copies == 0
      }
    }

    expect last.outline.runs.values().sum(run => run.count) == received
  }
}

test "a trigger whose lead-up reaches an ended window joins it, with what came between" {
  var recorder = with_room_for(100)
  expect recorder.trigger(command) == 1
  recorder.advance(4)
  recorder.feed(0, 1)
  recorder.advance(6)
  expect recorder.trigger(command) == 1
  recorder.advance(13)
  expect recorder.trigger(command) == 2
  expect numbers(recorder.drain()) == [1]
}

test "routine records are discarded before a capture that's waiting for the disk" {
  var recorder = with_room_for(8)
  _ = recorder.trigger(command)
  for number in 0..6 { recorder.feed(0, number) }
  recorder.advance(100)
  for number in 6..50 { recorder.feed(0, number) }
  _ = recorder.trigger(command)
  expect numbers(recorder.drain()) == [0, 1, 2, 3, 4, 5, 48, 49]
}

test "a flood doesn't cost another channel its lead-up, or the fault its aftermath" {
  var recorder = with_room_for(8)
  recorder.feed(1, 1000)
  for number in 0..100 { recorder.feed(0, number) }
  _ = recorder.trigger(command)
  for number in 100..102 { recorder.feed(0, number) }
  expect numbers(recorder.drain()) == [95, 96, 97, 98, 99, 100, 101, 1000]
}

type Runs = Int where 1 <= it <= 3
type LeadUp = Int where 1 <= it <= 5000

test "dropped records are accounted for in a thousand notes a run, however long the lead-up" (
  before: LeadUp,
  runs: Runs,
) {
  var recorder = Recorder.new(Limits { before, after: 1, memory_bytes: 0 }, 1, 1)
  last = before + 100
  for at in 0..=last {
    recorder.advance(at)
    for run in 0..runs { recorder.add(Record { at, channel: 0, run, number: at }) }
  }

  expect recorder.stretches[0].losses.size <= 1002 * runs

  // The gap may begin a thousandth of the lead-up early.
  _ = recorder.trigger(command)
  arrivals = recorder.drain()[0].outline.runs.values()
  expect arrivals.size == runs
  for run in arrivals {
    expect 100 - before / 1000 <= run.numbers.first <= 100 and run.numbers.last == last
    expect run.count == last - run.numbers.first + 1
  }
}
