// What's known about one channel apart from its records: its runs, its alarms and its vanishings.
import json { Json }
import ./alarm { Place, SharedAlarm }
import ./capture { Trigger }
import ./config
import ./numbering { Arrival, Numbering }
import ./protocol
import ./records { Record, RunId, Time }
import ./spans { Number }

// How many named runs without a reader can still be resumed.
const max_idle_runs = 16

type Run { id: RunId, name: Text?, reader_count: Int = 0, numbering: Numbering = Numbering.new() }

// Totals since the daemon started.
pub data Counts is Json {
  records: Int = 0,
  repeats: Int = 0,
  bad_lines: Int = 0,
  unreadable_values: Int = 0,  // records that the channel's thresholds couldn't be applied to
  muted_vanishings: Int = 0,
}

// Vanishings that each came soon after the one before.
pub data Streak { length: Size = 0, last_at: Time = 0 }

pub fn Streak.add(edit self, now: Time, pause_ms: Int) {
  @length = if now - @last_at < pause_ms { @length + 1 } else { 1 }
  @last_at = now
}

pub type Channel {
  pub readonly settings: config.Channel,
  pub counts: Counts = Counts {},
  pub streak: Streak = Streak {},
  pub readonly alarms: List<SharedAlarm>,
  runs: List<Run> = [],                  // the most recently joined or left is last
  pub readonly heard: List<RunId> = [],  // the run of each reader that isn't silent
}

pub fn Channel.new(settings: config.Channel) -> Channel {
  Channel { settings, alarms: settings.thresholds.map(threshold => SharedAlarm.new(threshold)) }
}

pub fn Channel.reader_count(self) -> Int { @runs.sum(run => run.reader_count) }

// Adds a reader to the run of that name, or else to a new run that gets the id `unused`. A run can
// have two readers, since a new connection may come before the old one's last records are read.
pub fn Channel.join(edit self, name: Str?, unused: RunId) -> RunId {
  known = @runs.find_where(run => name is not none and run.name == name)
  var run = if known is some(at) { @runs.remove(at) } else { Run { id: unused, name } }
  run.reader_count += 1
  id = run.id
  @runs.push(run)
  @start_hearing(id)
  id
}

pub fn Channel.start_hearing(edit self, id: RunId) { @heard.push(id) }

pub fn Channel.stop_hearing(edit self, id: RunId) {
  @heard.swap_remove(
    @heard.find(id) else panic("a reader is heard until it falls silent or leaves")
  )
}

fn Channel.position_of(self, id: RunId) -> Size {
  @runs.find_last_where(run => run.id == id) else panic("a run is kept while it has a reader")
}

pub fn Channel.leave(edit self, id: RunId, is_silent: Bool = false) {
  if not is_silent { @stop_hearing(id) }
  var run = @runs.remove(@position_of(id))
  run.reader_count -= 1

  // It goes to the back, since a run that has just lost its reader is the likeliest to be resumed.
  if run.reader_count > 0 or run.name is not none { @runs.push(run) } else { @forget(id) }
  if @runs.count(each => each.reader_count == 0) > max_idle_runs {
    oldest = @runs.find_where(each => each.reader_count == 0) else panic("some run is idle")
    @forget(@runs.remove(oldest).id)
  }
}

fn Channel.forget(edit self, id: RunId) {
  for edit alarm in @alarms { alarm.forget(id) }
}

// Moves one of a run's readers to a new run, which gets the id `unused` and takes over any name.
pub fn Channel.renumber(edit self, id: RunId, unused: RunId) {
  claim every number: Number { @numbering(unused).is_awaited(number) }

  name = @runs[@position_of(id)].name.take()
  @stop_hearing(id)
  for edit alarm in @alarms { alarm.carry_over(id, unused, @heard) }
  @leave(id, is_silent: true)
  @runs.push(Run { id: unused, name, reader_count: 1 })
  @start_hearing(unused)
}

pub fn Channel.highest(self, id: RunId) -> Int { @runs[@position_of(id)].numbering.highest() }

pub spec fn Channel.numbering(self, id: RunId) -> Numbering {
  if @runs.find_last_where(run => run.id == id) is some(at) {
    @runs[at].numbering
  } else {
    Numbering.new()
  }
}

pub fn Channel.receive(edit self, id: RunId, number: Number) -> Arrival {
  claim not @numbering(id).is_awaited(number)

  arrival = @runs[@position_of(id)].numbering.receive(number)
  if arrival is :repeat { @counts.repeats += 1 } else { @counts.records += 1 }
  arrival
}

// A record that's dropped for its old number moves no alarm, unless its reader goes on to renumber.
pub fn Channel.note_dropped(edit self, id: RunId, reading: [u8]) {
  if @alarms.is_empty() { return }
  value = protocol.value_of(reading) else return
  for edit alarm in @alarms { alarm.note_dropped(value, id) }
}

// Returns a trigger for each threshold that this record crosses.
pub fn Channel.crossings(edit self, record: Record, is_late: Bool) -> List<Trigger> {
  spec reading = protocol.value_of(record.reading)
  spec its_place = Place { run: record.run, number: record.number, is_late }
  claim result.size == old @alarms.count(alarm => alarm.is_set_off_by(reading, its_place))
  claim @alarms.size == old @alarms.size
    and every at, alarm in old @alarms { @alarms[at].is_after(alarm, reading, its_place, @heard) }

  var triggers = List<Trigger>()
  if @alarms.is_empty() { return triggers }
  value = protocol.value_of(record.reading) else {
    @counts.unreadable_values += 1
    return triggers
  }

  place = Place { run: record.run, number: record.number, is_late }
  for edit alarm in @alarms {
    if not alarm.observe(value, place, @heard) { continue }
    threshold = alarm.common.threshold
    triggers.push(Trigger {
      cause: if threshold.is_upper() { :above } else { :below },
      subject: @settings.name,
      detail: "record {record.number} read {value}, and the threshold is {threshold.trip}",
    })
  }

  triggers
}
