import ./spans { Span }

const settings = `
  {"channels": [
    {"name": "oxygen", "thresholds": [{"trip": 100, "recover": 90}], "silence_ms": 200},
    {"name": "door", "silence_ms": null}
  ]}
  `

// A station that has clients 1 and 2.
fn connected(
  before_ms: recorder.Milliseconds = 1000,
  after_ms: recorder.Milliseconds = 500,
) -> Station {
  var station = Station.new(Config { ..json.decode<Config>(settings), before_ms, after_ms }, 1)
  for id in [1, 2] { station.connect(id, "client {id}") }
  station
}

fn Station.send(edit self, id: ClientId, text: Str) -> Text { @receive(id, text).text }

fn Station.batch(edit self) -> Batch { @take_batch(1 << 30) else panic("nothing triggered") }

fn causes(batch: Batch) -> Text {
  batch.outline.triggers.values().map(alike => "{alike.first.cause} x{alike.count}").join(", ")
}

fn numbers(batch: Batch) -> List<Int> { batch.records.map(record => Int(record.number)) }

test "a hovering reading triggers once, with the layer and the lead-up" {
  var station = connected()
  expect station.send(1, "reader oxygen\n1 50\n") == "ok run 1\n"
  expect station.send(2, "layer 7\n") == "ok\n"
  expect station.send(1, "2 101\n3 99\n4 102\n") == ""
  batch = station.batch()
  expect causes(batch) == "above x1" and numbers(batch) == [1, 2, 3, 4]
  expect batch.outline.triggers.values()[0].first.layer == 7
  expect batch.records.map(record => record.layer) == [none, 7, 7, 7]
}

test "a reader that leaves without `end` triggers, and its torn last line isn't a record" {
  var station = connected()
  _ = station.send(2, "reader door\n1 0\nend\n")
  station.disconnect(2)
  expect station.take_batch(1) is none
  _ = station.send(1, "reader oxygen\n5 50\n6 5")
  station.disconnect(1)
  batch = station.batch()
  expect causes(batch) == "reader_gone x1" and numbers(batch) == [5, 1]
}

test "each silence triggers once, and only on a channel that has a limit" {
  var station = connected()
  _ = station.send(1, "reader oxygen\n")
  _ = station.send(2, "reader door\n")
  station.advance(300)
  station.check_readers(200)
  expect station.take_batch(1) is none
  for _ in 0..2 { station.check_readers(300) }
  expect causes(station.batch()) == "reader_silent x1"

  _ = station.send(1, "1 50\n")
  station.advance(600)
  station.check_readers(600)
  expect causes(station.batch()) == "reader_silent x2"
}

test "a reader's silence is counted from when it joined" {
  var station = connected()
  station.advance(1000)
  _ = station.send(1, "reader oxygen\n")
  station.check_readers(1000)
  expect station.take_batch(1) is none
}

test "a reader that has left is no longer counted, whichever way it went" {
  var station = connected()
  for id in [1, 2] { _ = station.send(id, "reader oxygen\n") }
  _ = station.send(1, "end\n")
  expect station.status().channels[0].readers == 1
  station.disconnect(2)
  expect station.status().channels[0].readers == 0
}

test "a record is sampled only once" {
  var station = connected()
  _ = station.send(1, "reader door\n1 0\n2 0\n")
  expect station.take_samples().map(record => record.number) == [2]
  station.advance(10)
  expect station.take_samples() == []
}

type Gap = Int where 0 <= it <= 3
type SampleStep = record(Id) | wait(Gap) | trigger | sample

test "the samples are each channel's newest record since the last ones" (steps: List<SampleStep>) {
  var station = connected(), newest = Map<ChannelId, Int>()
  for id, name in ["oxygen", "door"] { _ = station.send(id + 1, "reader {name}\n") }
  for number, step in steps {
    match step {
      :record(id) => {
        _ = station.send(id, "{number} 0\n")
        newest[id - 1] = number
      }
      :wait(gap) => station.advance(station.recorder.now + gap * 600)
      :trigger => _ = station.send(1, "trigger\n")
      :sample => {
        samples = station.take_samples()
        expect samples.size == newest.size and samples.map(record => record.at).is_sorted()
        expect samples.all(record => newest.get(record.channel) == Int(record.number))
        newest.clear()
      }
    }
  }
}

test "records that are sent again after a reconnection are kept once, and don't trigger again" {
  var station = connected()
  _ = station.send(1, "reader oxygen job\n1 101\n2 50\n4 50\n")
  expect station.send(2, "reader oxygen job\n1 101\n2 50\n3 50\n4 50\n5 50\n") == "ok run 1\n"
  batch = station.batch()
  expect causes(batch) == "above x1" and numbers(batch) == [1, 2, 4, 3, 5]
}

test "a record that's too old to tell from a repeat is accounted for, but not kept" {
  var station = connected()
  _ = station.send(1, "reader door\n")
  for number in 0..4000 by 2 { _ = station.send(1, "{number} 0\n") }
  station.advance(5000)
  expect station.send(1, "1 0\ntrigger\n") == "ok incident 1\n"
  batch = station.batch()
  expect numbers(batch) == [] and batch.outline.runs.values()[0].numbers.has(1)
}

test "a client that can't be a reader is hung up on" {
  var station = connected()
  answer = station.receive(1, each("reader argon\ntrigger\n", "1 50\ntrigger\n"))
  expect answer.ending is not none and answer.text.starts_with("error")
  expect station.send(1, "trigger\n") == "" and station.take_batch(1) is none
}

test "a reader goes on after a bad line" {
  var station = connected()
  _ = station.send(1, "reader oxygen\noops\n1 50\n")
  status = station.status().channels[0]
  expect status.readers == 1 and status.totals == Counts { records: 1, bad_lines: 1 }
}

test "a record that's too long is counted, and its number is left to be a gap" {
  var station = connected()
  long = "x".repeat(protocol.max_line_bytes)
  _ = station.send(1, "reader oxygen\n1 50\n2 50 {long}\n3 101\n")
  expect station.status().channels[0].totals == Counts { records: 2, bad_lines: 1 }
  batch = station.batch()
  expect numbers(batch) == [1, 3] and batch.outline.runs[1].numbers.has(2)
}

type Id = Int where 1 <= it <= 2
type Small = Int where 0 <= it <= 6
type Step = join(Id, is_named: Bool) | record(Id, Small) | end(Id) | drop(Id) | noise(Id, List<u8>)

test "whatever two clients do, no record is captured twice" (steps: List<Step>) {
  var station = connected()
  for step in steps {
    match step {
      :join(id, is_named) =>
        _ = station.send(id, "reader oxygen {if is_named { "a" } else { "" }}\n")
      :record(id, number) => _ = station.send(id, "{number} {number * 20}\n")
      :end(id) => _ = station.send(id, "end\n")
      :noise(id, bytes) => _ = station.receive(id, bytes)
      :drop(id) => {
        station.disconnect(id)
        station.connect(id, "another")
      }
    }
  }

  _ = station.trigger(Trigger { cause: :operator, subject: "" })
  keys = station.batch().records.map(record => (record.run, record.number))
  expect Set.of(keys).size == keys.size
  expect keys.size == station.channels[0].counts.records
}

test "a stale healthy reading doesn't let a hovering one trigger again" {
  var station = connected()
  _ = station.send(1, "reader oxygen\n1 50\n3 101\n2 50\n4 101\n")
  expect causes(station.batch()) == "above x1"
}

test "numbers that went missing just before a run's first record in the window are accounted for" {
  var station = connected()
  _ = station.send(1, "reader oxygen\n1 50\n")
  station.advance(5000)
  _ = station.send(1, "5 101\n")
  batch = station.batch()
  expect numbers(batch) == [5] and batch.outline.runs[1].numbers == Span { first: 2, last: 5 }
}

test "a crossing after a recovery triggers, though records came out of order" {
  earlier = each(
    "1 50\n3 50\n2 101\n",           // The fault came after its recovery.
    "1 101\n3 95\n2 50\n",           // The recovery came late.
    "1 50\n9999 50\n2 101\n3 50\n",  // One number was garbled.
  )

  var station = connected()
  _ = station.send(1, "reader oxygen\n{earlier}")
  station.advance(1500)
  expect causes(station.batch()) == "above x1"
  _ = station.send(1, "4 150\n")
  expect causes(station.batch()) == "above x1"
}

table Level | value: Int {
  healthy   | 90
  hovering  | 95
  faulty    | 100
}

// It goes by the order in which the readings were taken, which is that of their numbers.
test "in any order, a fault triggers if the reading had last recovered, and not if it hadn't" (
  arrivals: List<(Small, Level)>,
) {
  var station = connected(before_ms: 100, after_ms: 100)
  var seen = Set<Int>(), last_fault = -1, last_recovery = -1
  _ = station.send(1, "reader oxygen\n")
  for (number, level) in arrivals {
    if seen.has(number) { continue }
    seen.add(number)

    // This is long enough for an earlier incident to have ended, and too short for a renumbering.
    station.advance(station.recorder.now + 200)
    _ = station.send(1, "{number} {level.value}\n")
    has_triggered = station.status().open_incident is not none
    if level is not :faulty or last_fault > last_recovery {
      expect not has_triggered
    } else if last_fault == -1 or number > last_recovery {
      expect has_triggered
    }

    if level is :faulty { last_fault = max(last_fault, number) }
    if level is :healthy { last_recovery = max(last_recovery, number) }
  }
}

test "a `reader` line without an `end` before it is a fault, and still begins its stream" {
  (name, channel) = each(("door", 1), ("oxygen", 0))
  var station = connected()
  _ = station.send(1, "reader oxygen\n1 50\nreader {name}\n1 0\n2 0\n")
  expect station.status().channels.sum(each => each.readers) == 1
  batch = station.batch()
  expect causes(batch) == "reader_gone x1"
  expect batch.records.map(record => (record.channel, record.run, record.number))
    == [(0, 1, 1), (channel, 2, 1), (channel, 2, 2)]
}

test "a trigger whose note isn't UTF-8 still makes an incident" {
  var station = connected()
  in_latin_1: [u8] = [0xfc]
  expect station.receive(1, concat(["trigger ", in_latin_1, "berhitzt\n"])).text
    == "ok incident 1\n"
  expect station.batch().outline.triggers.values()[0].first.subject.ends_with("berhitzt")
}

const example_config: [u8] = embed "../printer.json"

test "with the example config, a reader that hangs has its last record in the incident" {
  example = json.decode<Config>(example_config.utf8_lossy())
  for channel in example.channels {
    limit = channel.silence_ms else continue
    var station = Station.new(example, 1)
    station.connect(1, "client")
    _ = station.send(1, "reader {channel.name}\n1 5\n")
    station.advance(limit + 100)
    station.check_readers(limit + 100)
    expect numbers(station.batch()) == [1]
  }
}

// Takes all that's waiting to be saved, once any incident has ended, and counts its triggers.
fn Station.count_ended(edit self, cause: Cause) -> Int {
  @advance(@recorder.now + @recorder.limits.before + @recorder.limits.after)
  var count = 0
  while @take_batch(1 << 30) is some(batch) {
    count += batch.outline.triggers.values().sum(alike => {
      if alike.first.cause == cause { alike.count } else { 0 }
    })
  }

  count
}

type Cycle = List<Number> where it.size > 0

// The reader goes round and round these numbers, and may add one to them at each record.
test "whatever a reader's numbers, a fault that lasts over two seconds triggers" (
  cycle: Cycle,
  counts_up: Bool,
) {
  var station = connected(), sent = 0
  _ = station.send(1, "reader oxygen job\n")
  for _ in 0..3 {
    for level in [Level.healthy, :faulty] {
      for _ in 0..22 {
        number = cycle[sent % cycle.size] / 2 + if counts_up { sent } else { 0 }
        _ = station.send(1, "{number} {level.value}\n")
        station.advance(station.recorder.now + 100)
        sent += 1
      }
    }

    expect station.count_ended(:above) >= 1
  }
}

test "old numbers for over two seconds begin a new run, and aren't silence" {
  var station = connected()
  _ = station.send(1, "reader oxygen job\n1 50\n9 50\n")
  for at in 1000..=3000 by 100 {
    station.advance(at)
    _ = station.send(1, if at == 2000 { "5 50\n" } else { "1 50\n" })
    station.check_readers(at)
  }

  expect station.take_batch(1) is none
  station.advance(3001)
  _ = station.send(1, "1 101\n")
  batch = station.batch()
  expect causes(batch) == "reader_renumbered x1, above x1"
  expect batch.outline.triggers.values()[0].first == Trigger {
    cause: :reader_renumbered,
    subject: "oxygen",
    detail: "run 1, 20 dropped as repeats, client 1",
  }

  expect batch.records.map(record => (record.run, record.number)) == [(2, 1)]
  expect station.status().channels[0].totals == Counts { records: 4, repeats: 20 }
}

test "the two seconds start again when any reader moves the run's highest number" {
  var station = connected()
  for id in [1, 2] { _ = station.send(id, "reader door job\n") }
  mover = each(1, 2)
  for number in 1..10 {
    _ = station.send(mover, "{number} 0\n")
    _ = station.send(1, "1 0\n")
    station.advance(number * 2000)
    _ = station.send(1, "1 0\n")
  }

  expect station.take_batch(1) is none
}

test "a run's other reader stays in it when one renumbers" {
  var station = connected()
  for id in [1, 2] { _ = station.send(id, "reader door job\n7 0\n") }
  station.advance(2001)
  _ = station.send(2, "7 0\n")
  _ = station.send(1, "7 0\n8 0\n")
  expect station.batch().records.map(record => (record.run, record.number)) == [(2, 7), (1, 8)]
  expect station.send(1, "end\nreader door job\n") == "ok\nok run 2\n"
  expect station.status().channels[1].readers == 2
}

type Fault = gone(Id) | replaced(Id) | renumbered(Id) | silent | crossing | command

// The channel whose reader vanishes, if that's what this is.
fn Fault.vanished(self) -> Text? {
  match self {
    :gone(id) | :replaced(id) | :renumbered(id) => if id == 1 { "oxygen" } else { "door" }
    :silent => "oxygen"
    :crossing | :command => none
  }
}

// Has a new client cause one fault, at just that time, which is over 2 seconds away.
fn Station.cause(edit self, fault: Fault, at: Time) {
  join = "reader {fault.vanished() else "oxygen"}\n"
  @connect(3, "client 3")
  _ = @send(3, "{join}1 50\n1 50\n")
  @advance(at)
  match fault {
    :gone(_) => @disconnect(3)
    :replaced(_) => _ = @send(3, join)
    :renumbered(_) => {
      run = @next_run
      _ = @send(3, "1 50\n")
      expect @clients[3].reader?.run == run
    }
    :silent => @check_readers(at)
    :crossing => _ = @send(3, "2 101\n")
    :command => _ = @send(3, "trigger\n")
  }

  _ = @send(3, "end\n")
  @disconnect(3)
}

// The windows come to 7 seconds, so a streak can outlast two faults of other kinds.
table Pause | ms: Int {
  short     | 2001
  half      | 3500
  longest   | 6999
  too_long  | 7000
}

type Times = Int where 1 <= it <= 7

test "only the first five of a channel's streak of vanishings trigger, and all other faults do" (
  bursts: List<(Fault, Pause, Times)>,
) {
  var station = connected(before_ms: 4000, after_ms: 3000)
  var streaks = Map<Text, List<Int>>(), counts = Map<Int, Int>(), until = 0
  var trigger_times = List<Int>()
  for (fault, pause, times) in bursts {
    for _ in 0..times {
      at = station.recorder.now + pause.ms
      station.cause(fault, at)
      if fault.vanished() is some(channel) {
        edit streak = streaks.get_or_insert(channel, [])
        if streak.last() is some(last) and at - last >= 7000 { streak.clear() }
        streak.push(at)
        if streak.size <= 5 { trigger_times.push(at) }
      } else {
        trigger_times.push(at)
      }

      while station.take_batch(1 << 30) is some(batch) {
        counts[batch.outline.id] = batch.outline.triggers.values().sum(alike => alike.count)
        until = batch.outline.window.until
      }

      expect counts.values().sum() == trigger_times.size and trigger_times.last() == until - 3000
    }
  }
}

// Returns how many crossings these lines make.
fn Station.crossings_from(edit self, id: ClientId, lines: Str) -> Int {
  _ = @send(id, lines)
  @count_ended(:above)
}

type ProbeStep = reading(Id, Level) | leave(Id, says_end: Bool) | resume(Id) | fall_silent

// Each probe has a named run, which it resumes whenever it has something to send.
test "a healthy reading resets an alarm unless a probe that's still heard hasn't recovered" (
  steps: List<ProbeStep>,
) {
  var station = connected(), is_tripped = false
  var joined = Set<Int>(), heard = Set<Int>(), unrecovered = Set<Int>()
  for number, step in steps {
    if step is :reading(id, _) | :resume(id) and not joined.has(id) {
      _ = station.send(id, "reader oxygen probe{id}\n")
      joined.add(id)
      heard.add(id)
    }

    match step {
      :reading(id, level) => {
        crossings = station.crossings_from(id, "{number} {level.value}\n")
        expect crossings == Int(level is :faulty and not is_tripped)
        heard.add(id)
        if level is :faulty {
          unrecovered.add(id)
          is_tripped = true
        } else if level is :healthy {
          unrecovered.swap_remove(id)
          if not heard.has_any(unrecovered) { is_tripped = false }
        }
      }
      :leave(id, says_end) => {
        if says_end { _ = station.send(id, "end\n") }
        station.disconnect(id)
        station.connect(id, "another")
        joined.swap_remove(id)
        heard.swap_remove(id)
      }
      :resume(_) => {}
      :fall_silent => {
        station.advance(station.recorder.now + 201)
        station.check_readers(station.recorder.now)
        heard.clear()
      }
    }
  }
}

// With a pause before it, a record may begin a new run.
test "in any order, a probe triggers no more often beside another than it would alone" (
  arrivals: List<(Id, Small, Level, Bool)>,
) {
  var both = connected(before_ms: 1, after_ms: 1), alone = connected(before_ms: 1, after_ms: 1)
  for id in [1, 2] { _ = both.send(id, "reader oxygen\n") }
  _ = alone.send(1, "reader oxygen\n")
  var beside_count = 0, alone_count = 0
  for (id, number, level, pauses) in arrivals {
    if pauses { both.advance(both.recorder.now + 1500) }
    alone.advance(both.recorder.now)
    line = "{number} {level.value}\n"
    crossings = both.crossings_from(id, line)
    if id == 1 {
      beside_count += crossings
      alone_count += alone.crossings_from(id, line)
      expect beside_count <= alone_count
    }
  }
}

test "a hovering probe triggers once, though it renumbers or its records are late" {
  (first, pause) = each(("1 101\n1 95\n", 3000), ("9 50\n1 101\n", 10))
  var station = connected(before_ms: 1, after_ms: 1)
  _ = station.send(2, "reader oxygen\n")
  expect station.crossings_from(1, "reader oxygen\n{first}") == 1
  station.advance(pause)
  expect station.crossings_from(1, "1 95\n") == 0 and station.crossings_from(2, "1 50\n") == 0
  expect station.crossings_from(1, "2 101\n") == 0
}

test "the two seconds go on across a connection's streams, while it stays in the same run" {
  (name, expected) = each(("job", 1), ("other", 0))
  var station = connected()
  _ = station.send(1, "reader door job\n1 0\n1 0\nend\n")
  station.advance(2001)
  _ = station.send(1, "reader door {name}\n1 0\n1 0\nend\n")
  expect station.count_ended(:reader_renumbered) == expected
}

// The Bool says that the run has had that number before, so the record is dropped as a repeat.
type Stalled = List<(Level, Bool)> where 1 <= it.size <= 20

test "across a renumbering, no fault triggers twice, and one that lasts does trigger" (
  earlier: Level,
  stalled: Stalled,
  has_healthy_neighbor: Bool,
) {
  var station = connected(before_ms: 1, after_ms: 1)
  for id in [1, 2] { _ = station.send(id, "reader oxygen\n") }
  var sent = List<(Int, Level)>()
  for number, (_, is_repeat) in stalled {
    if is_repeat { sent.push((number, earlier)) }
  }

  // The counter wraps here, and the last record begins the new run.
  sent.push((65_535, earlier))
  for number, (level, _) in stalled { sent.push((number, level)) }
  sent.push((stalled.size, :faulty))

  var since_recovery = 0
  for at, (number, level) in sent {
    if at == sent.size - 1 { station.advance(station.recorder.now + 2001) }
    if level is :healthy { since_recovery = 0 }
    since_recovery += station.crossings_from(1, "{number} {level.value}\n")
    expect since_recovery <= 1
    if has_healthy_neighbor { expect station.crossings_from(2, "{at} 50\n") == 0 }
  }

  expect since_recovery == 1 and station.clients[1].reader?.run == 3
}

test "healthy records that were only sent again aren't a recovery at a later renumbering" {
  var station = connected(before_ms: 1, after_ms: 1)
  expect station.crossings_from(1, "reader oxygen\n1 50\n2 101\n1 50\n2 101\n3 95\n1 95\n") == 1
  station.advance(3000)
  expect station.crossings_from(1, "2 101\n") == 0 and station.clients[1].reader?.run == 2
}

test "late faults after a recovery and a renumbering trigger alike, with or without a neighbor" {
  has_neighbor = each(false, true)
  var station = connected(before_ms: 1, after_ms: 1)
  expect station.crossings_from(1, "reader oxygen\n0 50\n3 101\n0 50\n") == 1
  station.advance(3000)
  expect station.crossings_from(1, "3 95\n1 50\n0 101\n") == 1
  if has_neighbor { _ = station.send(2, "reader oxygen\n0 50\n") }
  expect station.crossings_from(1, "2 101\n") == 0
}
