// A plain model of the daemon, written from SPEC.md, NOTES.md and README.md. It remembers all that
// happened, and only works out the incidents at the end. It shares no logic with the daemon.
import ./capture { Cause }

pub const before = 60ms
pub const after = 40ms

// Oxygen has an upper and a lower limit.
pub const channels = `
  [{"name": "laser", "silence_ms": null},
   {"name": "oxygen", "silence_ms": null,
    "thresholds": [{"trip": 100, "recover": 90}, {"trip": 0, "recover": 10}]}]
  `

// `skipped` counts the numbers that this record jumped over.
pub data Received {
  at: Moment,
  channel: Text,
  run: Int,
  number: Int,
  skipped: Int,
  is_late: Bool,
  layer: Int?,
  value: Text,
}

pub data Fault { at: Moment, cause: Cause, subject: Text, layer: Int? }

pub data Incident { from: Moment, until: Moment, faults: List<Fault>, records: List<Received> }

// From a `reader` line on. `sent` has each record's time, and its run's highest number before it.
type Stream { run: Int, sent: List<(Moment, Int?)> = [] }

pub type Model {
  pub layer: Int? = none,
  runs: List<(Text, Text?)> = [],  // each one's channel and name
  streams: List<Stream> = [],
  records: List<Received> = [],
  faults: List<Fault> = [],
  vanishings: List<(Text, Moment)> = [],
}

pub fn Model.new() -> Model { Model {} }

// Returns the run that a new reader is in.
fn Model.run_for(edit self, channel: Text, name: Text?) -> Int {
  if name is not none and @runs.find((channel, name)) is some(at) { return at + 1 }
  @runs.push((channel, name))
  @runs.size
}

// Returns the number of a new reader's stream.
pub fn Model.join(edit self, channel: Text, name: Text?) -> Int {
  run = @run_for(channel, name)
  @streams.push(Stream { run })
  @streams.size - 1
}

// The highest number in a stream's run.
pub fn Model.highest(self, stream: Int) -> Int? {
  run = @streams[stream].run
  @records.filter(record => record.run == run).map(record => record.number).max()
}

pub fn Model.fault(edit self, at: Moment, cause: Cause, subject: Str) {
  @faults.push(Fault { at, cause, subject, layer: @layer })
}

// A vanishing is muted if it's the sixth or later, and each came soon after the one before.
pub fn Model.vanish(edit self, at: Moment, cause: Cause, channel: Text) {
  @vanishings.push((channel, at))
  times = @vanishings.filter(each => each.0 == channel).map(each => each.1)
  six = times.last_items(6)
  is_muted = six.size == 6 and [1, 2, 3, 4, 5].all(i => six[i] - six[i - 1] < before + after)
  if not is_muted { @fault(at, cause, channel) }
}

fn is_newer(record: Received, earlier: Received?) -> Bool {
  other = earlier else return true
  if record.run == other.run { record.number > other.number } else { not record.is_late }
}

// Whether oxygen's last record is faulty, and the reading had recovered from any fault before it.
fn Model.has_crossed(self, is_faulty: fn(Int) -> Bool, is_healthy: fn(Int) -> Bool) -> Bool {
  var fault: Received? = none, recovery: Received? = none, has_crossed = false
  for record in @records {
    has_crossed = false
    value = record.value.to_int() else continue
    if record.channel != "oxygen" { continue }
    if is_faulty(value) {
      has_crossed = match (fault, recovery) {
        (none, _) => true
        (some(_), none) => false
        (some(bad), some(good)) =>
          good.run == bad.run and good.number > bad.number and is_newer(record, good)
      }

      if has_crossed or is_newer(record, fault) { fault = record }
    } else if is_healthy(value) {
      if is_newer(record, fault) { fault = none }
      if is_newer(record, recovery) { recovery = record }
    }
  }

  has_crossed
}

// Whether the stream has sent records for over 2 seconds, up to this one, with no new highest.
fn Model.has_renumbered(self, at: Moment, stream: Int, number: Int) -> Bool {
  highest = @highest(stream) else return false
  number <= highest
    and @streams[stream].sent.any(((then, was)) => was == highest and at - then > 2s)
}

pub fn Model.receive(edit self, at: Moment, stream: Int, number: Int, value: Str) {
  (channel, name) = copy @runs[@streams[stream].run - 1]
  if @has_renumbered(at, stream, number) {
    @runs[@streams[stream].run - 1].1 = none
    @streams[stream] = Stream { run: @run_for(channel, name) }
    @vanish(at, :reader_renumbered, channel)
  }

  @streams[stream].sent.push((at, @highest(stream)))
  run = @streams[stream].run
  if @records.any(record => record.run == run and record.number == number) { return }
  highest = @highest(stream) else number
  @records.push(Received {
    at,
    channel,
    run,
    number,
    skipped: max(number - highest - 1, 0),
    is_late: number < highest,
    layer: @layer,
    value,
  })

  if @has_crossed(level => level >= 100, level => level <= 90) { @fault(at, :above, channel) }
  if @has_crossed(level => level <= 0, level => level >= 10) { @fault(at, :below, channel) }
}

pub fn Model.incidents(self) -> List<Incident> {
  var incidents = List<Incident>()
  for fault in @faults {
    if edit incidents.last() is some(last) and fault.at - before < last.until {
      last.until = fault.at + after
      last.faults.push(fault)
    } else {
      from = fault.at - before
      incidents.push(Incident { from, until: fault.at + after, faults: [fault], records: [] })
    }
  }

  for edit incident in incidents {
    incident.records = @records.filter(record => incident.from <= record.at < incident.until)
  }

  incidents
}
