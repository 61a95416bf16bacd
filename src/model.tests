// A plain model of the daemon, written from SPEC.md, NOTES.md and README.md. It remembers all that
// happened, and only works out the incidents at the end. It shares no logic with the daemon.
import ./capture { Cause }

pub const before = 60ms
pub const after = 40ms

// Oxygen has an upper and a lower limit.
pub const channels = `
  [{"name": "laser", "silence_ms": null},
   {"name": "oxygen", "silence_ms": null,
    "thresholds": [{"trip": 100, "recover": 90}, {"trip": 0, "recover": 10}]}]
  `

// `skipped` counts the numbers that this record jumped over.
pub data Received {
  at: Moment,
  channel: Text,
  run: Int,
  number: Int,
  skipped: Int,
  is_late: Bool,
  layer: Int?,
  value: Text,
}

pub data Fault { at: Moment, cause: Cause, subject: Text, layer: Int? }

pub data Incident { from: Moment, until: Moment, faults: List<Fault>, records: List<Received> }

pub type Model {
  pub layer: Int? = none,
  runs: List<(Text, Text?)> = [],  // each one's channel and name
  records: List<Received> = [],
  faults: List<Fault> = [],
}

pub fn Model.new() -> Model { Model {} }

// Returns the run that a new reader is in.
pub fn Model.join(edit self, channel: Text, name: Text?) -> Int {
  if name is not none and @runs.find((channel, name)) is some(at) { return at + 1 }
  @runs.push((channel, name))
  @runs.size
}

pub fn Model.highest(self, run: Int) -> Int? {
  @records.filter(record => record.run == run).map(record => record.number).max()
}

pub fn Model.fault(edit self, at: Moment, cause: Cause, subject: Str) {
  @faults.push(Fault { at, cause, subject, layer: @layer })
}

// Whether oxygen has had a faulty value, and no healthy one since then that came in order.
fn Model.is_in_fault(self, is_faulty: fn(Int) -> Bool, is_healthy: fn(Int) -> Bool) -> Bool {
  for record in @records.reversed() {
    value = record.value.to_int() else continue
    if record.channel != "oxygen" { continue }
    if is_faulty(value) { return true }
    if is_healthy(value) and not record.is_late { return false }
  }

  false
}

pub fn Model.receive(edit self, at: Moment, run: Int, number: Int, value: Str) {
  if @records.any(record => record.run == run and record.number == number) { return }
  channel = @runs[run - 1].0
  if channel == "oxygen" and value.to_int() is some(level) {
    if level >= 100 and not @is_in_fault(each => each >= 100, each => each <= 90) {
      @fault(at, :above, channel)
    }

    if level <= 0 and not @is_in_fault(each => each <= 0, each => each >= 10) {
      @fault(at, :below, channel)
    }
  }

  highest = @highest(run) else number
  @records.push(Received {
    at,
    channel,
    run,
    number,
    skipped: max(number - highest - 1, 0),
    is_late: number < highest,
    layer: @layer,
    value,
  })
}

pub fn Model.incidents(self) -> List<Incident> {
  var incidents = List<Incident>()
  for fault in @faults {
    if edit incidents.last() is some(last) and fault.at - before < last.until {
      last.until = fault.at + after
      last.faults.push(fault)
    } else {
      from = fault.at - before
      incidents.push(Incident { from, until: fault.at + after, faults: [fault], records: [] })
    }
  }

  for edit incident in incidents {
    incident.records = @records.filter(record => incident.from <= record.at < incident.until)
  }

  incidents
}
