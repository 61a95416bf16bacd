// A plain model of the daemon, written from SPEC.md, NOTES.md and README.md. It remembers all that
// happened, and only works out the incidents at the end. It shares no logic with the daemon.
import ./capture { Cause }

pub const before = 60ms
pub const after = 40ms

// Oxygen has an upper and a lower limit.
pub const channels = `
  [{"name": "laser", "silence_ms": null},
   {"name": "oxygen", "silence_ms": null,
    "thresholds": [{"trip": 100, "recover": 90}, {"trip": 0, "recover": 10}]}]
  `

// `skipped` counts the numbers that this record jumped over.
pub data Received {
  at: Moment,
  channel: Text,
  run: Int,
  number: Int,
  skipped: Int,
  is_late: Bool,
  layer: Int?,
  value: Text,
}

pub data Fault { at: Moment, cause: Cause, subject: Text, build: Text?, layer: Int? }

pub data Incident { from: Moment, until: Moment, faults: List<Fault>, records: List<Received> }

// A connection's one reader. `sent` has each record's time, and its run's highest number before it.
type Stream { run: Int, sent: List<(Moment, Int?)> = [], is_open: Bool = true }

// One run's readings of oxygen. `sent` has even the repeats, and says whether each triggered.
type Probe { readings: List<Received> = [], sent: List<(Received, Bool)> = [] }

pub type Model {
  build: Text? = none,
  pub layer: Int? = none,
  runs: List<(Text, Text?)> = [],  // each one's channel and name
  streams: List<Stream> = [],
  records: List<Received> = [],
  probes: Map<(Int, Limit), Probe> = Map(),  // for each run
  heeded: List<List<Received>> = [[], []],   // those that each Limit's alarm didn't ignore
  faults: List<Fault> = [],
  vanishings: List<(Text, Moment)> = [],
}

pub fn Model.new() -> Model { Model {} }

// Returns the run that a new reader is in.
fn Model.run_for(edit self, channel: Text, name: Text?) -> Int {
  if name is not none and @runs.find((channel, name)) is some(at) { return at + 1 }
  @runs.push((channel, name))
  for limit in Limit.all { @probes[(@runs.size, limit)] = Probe {} }
  @runs.size
}

// Returns the number of a new reader's stream.
pub fn Model.join(edit self, channel: Text, name: Text?) -> Int {
  run = @run_for(channel, name)
  @streams.push(Stream { run })
  @streams.size - 1
}

pub fn Model.leave(edit self, stream: Int) { @streams[stream].is_open = false }

// The highest number in a stream's run.
pub fn Model.highest(self, stream: Int) -> Int? {
  run = @streams[stream].run
  @records.filter(record => record.run == run).map(record => record.number).max()
}

pub fn Model.fault(edit self, at: Moment, cause: Cause, subject: Str) {
  @faults.push(Fault { at, cause, subject, build: @build, layer: @layer })
}

pub fn Model.set_build(edit self, name: Text?) {
  if name == @build { return }
  @build = name
  @layer = none
}

// A vanishing is muted if it's the sixth or later, and each came soon after the one before.
pub fn Model.vanish(edit self, at: Moment, cause: Cause, channel: Text) {
  @vanishings.push((channel, at))
  times = @vanishings.filter(each => each.0 == channel).map(each => each.1)
  six = times.last_items(6)
  is_muted = six.size == 6 and [1, 2, 3, 4, 5].all(i => six[i] - six[i - 1] < before + after)
  if not is_muted { @fault(at, cause, channel) }
}

fn is_newer(record: Received, earlier: Received?) -> Bool {
  other = earlier else return true
  if record.run == other.run { record.number > other.number } else { not record.is_late }
}

table Limit | cause: Cause | sign: Int | trip: Int | recover: Int {
  upper     | :above       | 1         | 100       | 90
  lower     | :below       | -1        | 0         | 10
}

fn Limit.is_faulty(self, record: Received) -> Bool {
  record.value.to_int() is some(value) and (value - @trip) * @sign >= 0
}

fn Limit.is_healthy(self, record: Received) -> Bool {
  record.value.to_int() is some(value) and (value - @recover) * @sign <= 0
}

// `has_crossed` says that the last record is faulty, and came after a recovery from any fault.
type Outcome { fault: Received? = none, recovery: Received? = none, has_crossed: Bool = false }

fn Outcome.is_recovered(self) -> Bool {
  bad = @fault else return true
  @recovery is some(good) and good.run == bad.run and good.number > bad.number
}

fn Limit.judge(self, records: [Received]) -> Outcome {
  var state = Outcome {}
  for record in records {
    state.has_crossed = @is_faulty(record)
      and (state.fault is none or (state.is_recovered() and is_newer(record, state.recovery)))
    if state.has_crossed or (@is_faulty(record) and is_newer(record, state.fault)) {
      state.fault = record
    }

    if @is_healthy(record) {
      if is_newer(record, state.fault) { state.fault = none }
      if is_newer(record, state.recovery) { state.recovery = record }
    }
  }

  state
}

fn Limit.without_faults(self, records: [Received]) -> List<Received> {
  records.filter(record => not @is_faulty(record))
}

// Whether the shared alarm passes over oxygen's newest record.
fn Model.is_ignored(self, limit: Limit, record: Received) -> Bool {
  if not limit.is_healthy(record) {
    return record.is_late and not limit.judge(@probes[(record.run, limit)].readings).has_crossed
  }

  limit.judge(@heeded[Int(limit)]).fault is not none and @has_faulty_reader(limit)
}

fn Model.has_faulty_reader(self, limit: Limit) -> Bool {
  @streams.any(stream => {
    stream.is_open and not limit.judge(@probes[(stream.run, limit)].readings).is_recovered()
  })
}

fn Model.is_set_off_by(edit self, limit: Limit, record: Received) -> Bool {
  @probes[(record.run, limit)].readings.push(record)
  if @is_ignored(limit, record) { return false }
  @heeded[Int(limit)].push(record)
  limit.judge(@heeded[Int(limit)]).has_crossed
}

fn Model.check_limits(edit self, record: Received, is_repeat: Bool) {
  for limit in Limit.all {
    triggers = not is_repeat and @is_set_off_by(limit, record)
    @probes[(record.run, limit)].sent.push((record, triggers))
    if triggers { @fault(record.at, limit.cause, "oxygen") }
  }
}

// A fault that triggered before a renumbering doesn't trigger again until it has recovered. A
// healthy reading among the old numbers that led to the renumbering is such a recovery.
fn Model.carry_over(edit self, limit: Limit, from: Int, to: Int) {
  Probe { readings, sent } = copy @probes[(from, limit)]
  turn = sent.find_last_where(((record, triggered)) => triggered or limit.is_healthy(record))
  if turn is some(at) and sent[at] is (fault, true) {
    @probes[(to, limit)] = Probe { readings: [fault], sent: [(fault, true)] }
    @heeded[Int(limit)] = [fault]
  } else if turn is some(at) and sent[at..].all(each => each.0.is_late) {
    @probes[(to, limit)].readings = limit.without_faults(readings)
    if @has_faulty_reader(limit) { return }
    @heeded[Int(limit)] = limit.without_faults(@heeded[Int(limit)])
  } else {
    @probes[(to, limit)].readings = readings
  }
}

// Whether the stream has sent records for over 2 seconds, up to this one, with no new highest.
fn Model.has_renumbered(self, at: Moment, stream: Int, number: Int) -> Bool {
  highest = @highest(stream) else return false
  number <= highest
    and @streams[stream].sent.any(((then, was)) => was == highest and at - then > 2s)
}

pub fn Model.receive(edit self, at: Moment, stream: Int, number: Int, value: Str) {
  (channel, name) = copy @runs[@streams[stream].run - 1]
  if @has_renumbered(at, stream, number) {
    earlier = @streams[stream].run
    @runs[earlier - 1].1 = none
    @streams[stream] = Stream { run: @run_for(channel, name) }
    for limit in Limit.all { @carry_over(limit, earlier, @streams[stream].run) }
    @vanish(at, :reader_renumbered, channel)
  }

  @streams[stream].sent.push((at, @highest(stream)))
  run = @streams[stream].run
  is_repeat = @records.any(record => record.run == run and record.number == number)
  highest = @highest(stream) else number
  record = Received {
    at,
    channel,
    run,
    number,
    skipped: max(number - highest - 1, 0),
    is_late: is_repeat or number < highest,
    layer: @layer,
    value,
  }

  if not is_repeat { @records.push(record) }
  if channel == "oxygen" { @check_limits(record, is_repeat) }
}

pub fn Model.incidents(self) -> List<Incident> {
  var incidents = List<Incident>()
  for fault in @faults {
    if edit incidents.last() is some(last) and fault.at - before < last.until {
      last.until = fault.at + after
      last.faults.push(fault)
    } else {
      from = fault.at - before
      incidents.push(Incident { from, until: fault.at + after, faults: [fault], records: [] })
    }
  }

  for edit incident in incidents {
    incident.records = @records.filter(record => incident.from <= record.at < incident.until)
  }

  incidents
}
