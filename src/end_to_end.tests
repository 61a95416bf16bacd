// Sends generated lines to the real main's socket, and compares the files that it saves with what
// the model in model.tests says they should be.
import csv
import fake_net
import json
import net
import random
import sim
import time
import server/scenarios { DiskFault, main_host, read_file, set_disk_fault, wait }
import ./model { Incident, Model, Received }
import ./scenes/helpers/clients { connect }
import ./scenes/helpers/machine { Settings, start_daemon, with_machine }
import ./scenes/helpers/saved_files { files_in, in_incidents }
import ./summary { Summary }
import ./summary_file { check_keys }

with scenarios

table Reader | channel: Str | run_name: Str? {
  job        | "oxygen"     | "job"
  same_job   | "oxygen"     | "job"
  probe      | "oxygen"     | none
  laser      | "laser"      | "job"
}

// Where a record's number is, from its run's highest.
table Jump | size: Int {
  next     | 1
  skip     | 3
  again    | 0
  back     | -1
  far_back | -4
}

table Level | value: Str {
  normal    | "50"
  high      | "100"
  near_high | "91"
  from_high | "90"
  low       | "0"
  near_low  | "9"
  from_low  | "10"
  garbled   | `"off",`
}

type Ticks = Int where 1 <= it <= 25
type Times = Int where 1 <= it <= 7
type Note = smoke | noise
type Build = bracket | vane

type Step =
  | record(Reader, Jump, Level)
  | end(Reader)
  | vanish(Reader)
  | keep_dying(Reader, Times)
  | build(Build?)
  | layer(u8)
  | trigger(Note)
  | pause(Ticks)
  | lull  // a second, so that two of them are enough for a renumbering

// Each step takes a tick. Windows are whole ticks long, so that steps often fall on their edges.
const tick = 5ms

// What each record has after its value.
const extra = `a,b "c"`

type Stream { connection: net.Conn, id: Int }

// Takes each step with both the daemon and the model.
type Printer {
  operator: net.Conn,
  streams: Map<Reader, Stream> = Map(),
  model: Model = Model.new(),
}

fn Printer.join(edit self, reader: Reader) {
  connection = connect()
  connection.add("reader {reader.channel} {reader.run_name else ""}\n")
  @streams[reader] = Stream { connection, id: @model.join(reader.channel, reader.run_name) }
}

fn Printer.take_step(edit self, step: Step) {
  now = Moment.from_ms(Clock.now().ms())
  match step {
    :record(reader, jump, level) => {
      if not @streams.has(reader) { @join(reader) }
      id = @streams[reader].id
      number = max((@model.highest(id) else 10) + jump.size, 0)
      @streams[reader].connection.add("{number} {level.value} {extra}\n")
      @model.receive(now, id, number, level.value)
    }
    :end(reader) => if @streams.swap_remove(reader) is some(gone) {
      gone.connection.add("end\n")
      @model.leave(gone.id)
    }
    :vanish(reader) => if @streams.swap_remove(reader) is some(gone) {
      gone.connection.add("999 10")  // It dies in the middle of a line.
      @model.leave(gone.id)
      @model.vanish(now, :reader_gone, reader.channel)
    }
    :keep_dying(reader, times) => for _ in 0..times {
      @take_step(:record(reader, :next, :normal))
      @take_step(:vanish(reader))
    }
    :build(build) => {
      @operator.add("build {build?.name else ""}\n")
      @model.set_build(build?.name)
    }
    :layer(layer) => {
      @operator.add("layer {layer}\n")
      @model.layer = Int(layer)
    }
    :trigger(note) => {
      @operator.add("trigger {note.name}\n")
      @model.fault(now, :operator, note.name)
    }
    :pause(ticks) => wait(tick * (ticks - 1))
    :lull => wait(1s - tick)
  }

  wait(tick)
}

const roomy = Settings {
  before_ms: model.before.ms(),
  after_ms: model.after.ms(),
  channels: model.channels,
}

fn with_instant_network(settings: Settings, scene: fn()) {
  with_machine(settings, () => {
    // The model takes a line to arrive when it's sent, and by default that can take a millisecond.
    // Reads still end in the middle of lines.
    fake_net.Network.set_faults(fake_net.Faults { ..fake_net.no_faults, short_io_per_1000: 200 })
    scene()
  })
}

// Starts the daemon, takes the steps, and stops it once every window has ended.
fn print(steps: [Step], disk: DiskFault = :ok) -> List<Incident> {
  daemon = start_daemon()
  set_disk_fault(disk)
  var printer = Printer { operator: connect() }
  for step in steps { printer.take_step(step) }
  wait(model.after)
  set_disk_fault(:ok)
  daemon.signal(:term)
  expect daemon.wait_for_exit(1m) == 0
  printer.model.incidents()
}

data Saved { summary: Summary, rows: List<List<Text>> }

fn saved_incidents() -> List<Saved> {
  files_in("incidents").filter(name => name.ends_with(".json")).map(name => {
    summary_text = read_file(in_incidents(name)) else panic("it was listed")
    check_keys(json.parse(summary_text).root())
    summary = json.decode<Summary>(summary_text)
    text = read_file(in_incidents(name.replace(".json", ".csv"))) else ""
    expect text.size == summary.file_bytes
    var rows = csv.rows(text, ',')
    if not rows.is_empty() {
      expect rows.remove(0) == ["time", "channel", "run", "number", "layer", "value", "extra"]
    }

    Saved { summary, rows }
  })
}

fn row_of(record: Received) -> List<Text> {
  Received { at, channel, run, number, layer, value, .. } = record
  [time.format(at), channel, "{run}", "{number}", layer.map(it => "{it}") else "", value, extra]
}

const header_bytes = "time,channel,run,number,layer,value,extra\n".size

fn row_bytes(record: Received) -> Int {
  var line = ""
  csv.add_exact_row(edit line, row_of(record), ',', line_ending: :lf)
  line.size
}

fn check_triggers(summary: Summary, expected: Incident) {
  expect summary.from == expected.from and summary.until == expected.until
  expect summary.layer.map(layer => Int(layer)) == expected.faults[0].layer
  expect summary.build == expected.faults[0].build
  alike = expected.faults.group_by(fault => (fault.cause, fault.subject, fault.build)).values()
  expect summary.triggers.size == alike.size
  for index, note in summary.triggers {
    (first, last) = (alike[index][0], alike[index][alike[index].size - 1])
    expect (note.cause, note.subject, note.at) == (first.cause, first.subject, first.at)
    expect note.layer.map(layer => Int(layer)) == first.layer and note.build == first.build
    expect note.last_at == last.at and note.count == alike[index].size
  }
}

// Checks that each of these records is in the file once or else in a gap, that each number which
// they skipped is too, and that the incident has nothing else.
fn check_records(saved: Saved, records: [Received]) {
  kept = records.filter(record => saved.rows.has(row_of(record)))
  expect saved.rows == kept.map(record => row_of(record))
  for name in ["laser", "oxygen"] {
    expect saved.summary.channels_without_records.has(name)
      == not records.any(record => record.channel == name)
  }

  runs = records.group_by(record => record.run)
  expect saved.summary.runs.map(note => Int(note.run)).sorted() == runs.keys().sorted()
  for note in saved.summary.runs {
    own = runs[note.run]
    held = kept.filter(record => record.run == note.run).map(record => record.number)
    expect (note.channel, note.received, note.saved) == (own[0].channel, own.size, held.size)
    expect own.map(record => record.number - record.skipped).min() == Int(note.numbers.first)
    expect own.map(record => record.number).max() == Int(note.numbers.last)

    var missing = List<Int>(), listed = List<Int>()
    for number in note.numbers.first..=note.numbers.last {
      if not held.has(number) { missing.push(number) }
    }

    for gap in note.gaps {
      for number in gap.first..=gap.last { listed.push(number) }
    }

    expect listed == missing and note.gaps_are_exact
  }
}

// Compares the saved incidents with the model's, and returns them.
fn check_incidents(expected: [Incident]) -> List<Saved> {
  incidents = saved_incidents()
  expect incidents.size == expected.size
  for index, saved in incidents {
    expect saved.summary.incident == index + 1
    check_triggers(saved.summary, expected[index])
    check_records(saved, expected[index].records)
  }

  incidents
}

fn check_with_room(steps: [Step], disk: DiskFault = :ok) {
  with_instant_network(roomy, () => {
    expected = print(steps, disk)
    for index, saved in check_incidents(expected) {
      expect saved.summary.state == :complete and saved.rows.size == expected[index].records.size
    }
  })
}

// Generated lists of steps are short, and seldom have many records in one run.
fn long_print(seed: u32) -> List<Step> {
  var rng = random.new(seed)
  List.filled_by(150, _ => {
    reader = Reader.all[rng.below(Reader.all.size)]
    match rng.below(42) {
      0 => :end(reader)
      1 => :vanish(reader)
      2 => :trigger(Note.all[rng.below(Note.all.size)])
      3..=5 => :layer(u8(rng.below(256)))
      6..=9 => :pause(1 + rng.below(25))
      10 | 11 => :lull
      12 => :keep_dying(reader, 1 + rng.below(7))
      13 | 14 => :build(Build.all.get(rng.below(Build.all.size + 1)))
      else =>
        :record(reader, Jump.all[rng.below(Jump.all.size)], Level.all[rng.below(Level.all.size)])
    }
  })
}

test "with room for everything, the saved incidents are the model's" (steps: List<Step>) {
  check_with_room(steps)
}

test "so are those of a long print" (seed: u32) { check_with_room(long_print(seed)) }

type SyncMs = Int where 1 <= it <= 5000

test "however slow the disk, the saved incidents are the same" (seed: u32, sync_ms: SyncMs) {
  check_with_room(long_print(seed), :slow(Duration.from_ms(sync_ms)))
}

// Three records fill this much memory.
test "when memory runs short, the records that were dropped are the gaps" (seed: u32) {
  with_instant_network(Settings { ..roomy, memory: "600" }, () => {
    incidents = check_incidents(print(long_print(seed)))
    expect incidents.all(saved => saved.summary.state == :complete)
    expect incidents.any(saved => saved.summary.runs.any(run => 0 < run.saved < run.received))
  })
}

fn bytes_in(folder: Str) -> Int {
  csv_names = files_in(folder).filter(name => name.ends_with(".csv"))
  csv_names.sum(name => read_file("box/{folder}/{name}")?.size else panic("it was listed"))
}

// A row takes about 55 bytes.
type Budget = Int where 0 <= it <= 6000

test "when the disk runs short, the oldest records go, and are gaps" (seed: u32, budget: Budget) {
  with_instant_network(Settings { ..roomy, sample_every_ms: 10, disk: "{budget}" }, () => {
    expected = print(long_print(seed))
    incidents = check_incidents(expected)
    expect bytes_in("incidents") + bytes_in("routine") <= budget

    // An incident gives up its records only to a later one, and only if they can't both fit.
    var later_bytes = 0
    for index, saved in reverse incidents {
      later_bytes += header_bytes + expected[index].records.sum(record => row_bytes(record))
      is_newest = index == incidents.size - 1
      if later_bytes <= budget { expect saved.rows.size == expected[index].records.size }
      if is_newest { expect saved.summary.state == :complete }
      if is_newest and budget >= 200 and expected[index].records.first() is some(first) {
        expect saved.rows.first() == row_of(first)
      }
    }
  })
}

// After a crash, a summary is as it was at some earlier moment, so it speaks of the records up to
// that moment.
fn check_after_crash(expected: [Incident]) -> List<Saved> {
  main_host().power_loss()
  _ = start_daemon(ready_in: 200ms)
  incidents = saved_incidents()
  expect incidents.size <= expected.size
  for index, saved in incidents {
    Summary { incident, state, from, recorded_until, runs, .. } = saved.summary
    records = expected[index].records
    received = runs.sum(run => run.received)
    expect incident == index + 1 and from == expected[index].from and state is not :recording
    expect records.count(record => record.at < recorded_until) <= received <= records.size
    check_records(saved, records[..received])
  }

  incidents
}

test "a power cut loses only the last moments, and leaves true summaries" (seed: u32) {
  with_instant_network(roomy, () => {
    _ = start_daemon()
    var printer = Printer { operator: connect() }
    steps = long_print(seed)
    for step in steps[..100] { printer.take_step(step) }
    settled = printer.model.incidents()

    // These take at least a quarter of a second.
    for step in steps[100..] { printer.take_step(step) }
    incidents = check_after_crash(printer.model.incidents())
    expect incidents.size >= settled.size
    for index, incident in settled {
      expect incident.records.all(record => incidents[index].rows.has(row_of(record)))
    }
  })
}

test "whichever write a crash or a disk fault hits, the summaries are true" {
  set_time_limit(120s)

  // The small budget has room for only one of the two incidents.
  disk: Text? = each(none, some("350"))
  with_instant_network(Settings { ..roomy, disk }, () => {
    _ = start_daemon()
    var printer = Printer { operator: connect() }
    steps: List<Step> = [
      :record(:job, :next, :normal),
      :record(:job, :skip, :high),
      :record(:laser, :next, :normal),
      :trigger(:smoke),
      :record(:job, :back, :normal),
      :pause(25),
      :record(:job, :skip, :low),
      :record(:laser, :next, :normal),
      :pause(25),
      :pause(25),
      :pause(25),
    ]

    // A daemon that was woken late would give a record another time than the model does.
    sim.set_max_delay(0ms)
    simulate(only: [:crash, :power_loss, :error], () => {
      // Once the daemon is dead, the readers can't write any more.
      {
        for step in steps { printer.take_step(step) }
      } catch _ {}
    })

    _ = check_after_crash(printer.model.incidents())
  })
}
