// Thresholds that trigger once, and not again until the reading has clearly recovered.
import json { Json }
import ./records { RunId }
import ./spans { Number }

// A reading that reaches `trip` is a fault, and one that's back at `recover` is healthy again. So
// this is an upper limit if `recover` is below `trip`, and a lower limit if it's above.
pub data Threshold is Json { trip: F64, recover: F64 }
  where trip < recover or recover < trip, "recover has to differ from trip"

pub fn Threshold.is_upper(self) -> Bool { @recover < @trip }

fn Threshold.is_fault(self, value: F64) -> Bool {
  claim result == (@recover < @trip <= value or value <= @trip < @recover)

  if @is_upper() { value >= @trip } else { value <= @trip }
}

fn Threshold.is_healthy(self, value: F64) -> Bool {
  claim result == (value <= @recover < @trip or @trip < @recover <= value)

  if @is_upper() { value <= @recover } else { value >= @recover }
}

// Where a reading comes in its run. It's late if a higher number arrived before it.
pub data Place { run: RunId, number: Number, is_late: Bool }

fn Place.is_further_in_run_than(self, other: Place) -> Bool {
  @run == other.run and @number > other.number
}

// Whether this reading was taken after one that arrived before it. Two runs' numbers can't be
// compared, so there only a reading that came in order counts as newer.
fn Place.follows(self, other: Place?) -> Bool {
  known = other else return true
  if @run == known.run { @number > known.number } else { not @is_late }
}

pub type Alarm {
  pub readonly threshold: Threshold,
  fault: Place? = none,     // the newest faulty reading, until a newer healthy one arrives
  recovery: Place? = none,  // the newest healthy reading
}

pub fn Alarm.new(threshold: Threshold) -> Alarm { Alarm { threshold } }

// Whether the reading at `place` was taken before a healthy one that has already arrived.
fn Alarm.has_recovered_since(self, place: Place) -> Bool {
  @recovery is some(recovery) and recovery.is_further_in_run_than(place)
}

fn Alarm.is_unrecovered(self) -> Bool { @fault is some(fault) and not @has_recovered_since(fault) }

// A fault that arrived after its own recovery doesn't hold back a reading from after that recovery.
fn Alarm.is_armed_for(self, place: Place) -> Bool {
  fault = @fault else return true
  @has_recovered_since(fault) and place.follows(@recovery)
}

// The value is none if the reading isn't a number.
pub spec fn Alarm.is_set_off_by(self, value: F64?, place: Place) -> Bool {
  value is some(level) and @threshold.is_fault(level) and @is_armed_for(place)
}

pub spec fn Alarm.after(self, value: F64?, place: Place) -> Alarm {
  is_fault = value is some(level) and @threshold.is_fault(level)
  is_healthy = value is some(level) and @threshold.is_healthy(level)
  Alarm {
    threshold: @threshold,
    fault: if is_fault and (@is_armed_for(place) or place.follows(@fault)) {
      place
    } else if is_healthy and place.follows(@fault) {
      none
    } else {
      @fault
    },
    recovery: if is_healthy and place.follows(@recovery) { place } else { @recovery },
  }
}

// Returns whether this reading triggers.
pub fn Alarm.observe(edit self, value: F64, place: Place) -> Bool {
  claim result == (old self).is_set_off_by(value, place)
  claim identical(self, (old self).after(value, place))

  if @threshold.is_healthy(value) {
    if place.follows(@fault) { @fault = none }
    if place.follows(@recovery) { @recovery = place }
  }

  if not @threshold.is_fault(value) { return false }
  triggers = @is_armed_for(place)
  if triggers or place.follows(@fault) { @fault = place }
  triggers
}

// What a run has last done, by arrival. That only counts if it renumbers, which shows that its late
// and repeated records were really its newest.
type Latest =
  | as_numbered       // The order of arrival adds nothing to what the run's own alarm says.
  | triggered(Place)  // It set off the channel's alarm, and hasn't read healthy since.
  | recovered         // It has read healthy under an old number, and sent nothing in order since.

// One run's state. `alarm` is the one that it would have alone, which tells whether it has
// recovered.
type Probe { alarm: Alarm, latest: Latest = :as_numbered }

fn Probe.new(threshold: Threshold) -> Probe { Probe { alarm: Alarm.new(threshold) } }

fn Probe.note_arrival(edit self, is_healthy: Bool, has_old_number: Bool) {
  if has_old_number {
    if is_healthy { @latest = :recovered }
  } else if is_healthy or @latest is :recovered {
    // The run's numbers have moved on, so they tell whether it has recovered.
    @latest = :as_numbered
  }
}

// Returns whether this reading would trigger if the run were alone on its channel.
fn Probe.observe(edit self, value: F64, place: Place) -> Bool {
  @note_arrival(@alarm.threshold.is_healthy(value), has_old_number: place.is_late)
  @alarm.observe(value, place)
}

// The state that a new run begins with, if it's this run's reader that has renumbered.
fn Probe.renumbered(self) -> Probe {
  match @latest {
    :as_numbered => self
    :triggered(fault) => Probe { ..self, alarm: Alarm { threshold: @alarm.threshold, fault } }
    :recovered => Probe { alarm: Alarm { ..@alarm, fault: none } }
  }
}

// The alarm that a channel's runs share, and each run's own state.
pub type SharedAlarm { pub readonly common: Alarm, probes: Map<RunId, Probe> = Map() }
  claim every _, probe in @probes { identical(probe.alarm.threshold, @common.threshold) }

pub fn SharedAlarm.new(threshold: Threshold) -> SharedAlarm {
  SharedAlarm { common: Alarm.new(threshold) }
}

// A reader that renumbers is still the same probe, so a fault that it hasn't recovered from stays.
// `heard` has the runs of the other readers that aren't silent.
pub fn SharedAlarm.carry_over(edit self, from: RunId, to: RunId, heard: [RunId]) {
  claim if (old self).has_triggered(from) { @has_triggered(to) and @is_tripped_by(to) }
  claim every run: RunId { run == to or identical(@of(run), (old self).of(run)) }

  earlier = copy @probes.get(from) else Probe.new(@common.threshold)
  probe = earlier.renumbered()
  match earlier.latest {
    :as_numbered => {}
    :recovered => if not @is_held(heard) { @common.fault = none }

    // It's safe to replace the whole channel's alarm. This run's fault is still going on, so that
    // has to be tripped, and the replacement is armed for no reading. It only forgets the places of
    // the last fault and recovery, and an old recovery's high number would make this fault look
    // over. Any other run that's faulty still holds the alarm, through its own probe.
    :triggered(_) => @common = probe.alarm
  }

  @probes[to] = probe
}

// Whether one of these runs has yet to recover, so that another's healthy reading resets nothing.
fn SharedAlarm.is_held(self, heard: [RunId]) -> Bool {
  @probes.any((run, probe) => probe.alarm.is_unrecovered() and heard.has(run))
}

pub fn SharedAlarm.forget(edit self, run: RunId) { @probes.swap_remove(run) }

// Notes the reading of a record that was dropped for its old number. Only a healthy one matters.
pub fn SharedAlarm.note_dropped(edit self, value: F64, run: RunId) {
  claim if not @common.threshold.is_healthy(value) { identical(self, old self) }

  if not @common.threshold.is_healthy(value) { return }
  edit probe = @probes.get_or_insert_by(run, () => Probe.new(@common.threshold))
  probe.note_arrival(is_healthy: true, has_old_number: true)
}

spec fn SharedAlarm.of(self, run: RunId) -> Alarm {
  @probes.get(run)?.alarm else Alarm.new(@common.threshold)
}

spec fn SharedAlarm.has_triggered(self, run: RunId) -> Bool {
  @probes.get(run)?.latest is some(:triggered(_))
}

spec fn SharedAlarm.is_tripped_by(self, run: RunId) -> Bool {
  @of(run).is_unrecovered() and @common.is_unrecovered()
}

pub spec fn SharedAlarm.is_set_off_by(self, value: F64?, place: Place) -> Bool {
  @common.is_set_off_by(value, place)
    and (not place.is_late or @of(place.run).is_set_off_by(value, place))
}

// Whether this is what `was` becomes after a reading.
pub spec fn SharedAlarm.is_after(
  self,
  was: SharedAlarm,
  value: F64?,
  place: Place,
  heard: [RunId],
) -> Bool {
  is_ignored = if value is some(level) and was.common.threshold.is_healthy(level) {
    was.common.fault is not none and any run in heard { @of(run).is_unrecovered() }
  } else {
    place.is_late and not was.of(place.run).is_set_off_by(value, place)
  }

  identical(@common, if is_ignored { was.common } else { was.common.after(value, place) })
    and every run: RunId {
      identical(
        @of(run),
        if run == place.run { was.of(run).after(value, place) } else { was.of(run) },
      )
    }
}

// Returns whether this reading triggers. `heard` has the runs with a reader that isn't silent.
pub fn SharedAlarm.observe(edit self, value: F64, place: Place, heard: [RunId]) -> Bool {
  claim result == (old self).is_set_off_by(value, place)
  claim @is_after(old self, value, place, heard)

  // Whatever the numbers, a trigger is remembered until its own run reads healthy.
  claim if result { @has_triggered(place.run) }
  claim every run: RunId {
    if (old self).has_triggered(run) {
      @has_triggered(run) or (run == place.run and @common.threshold.is_healthy(value))
    }
  }

  edit probe = @probes.get_or_insert_by(place.run, () => Probe.new(@common.threshold))
  triggers_alone = probe.observe(value, place)
  if @common.threshold.is_healthy(value) {
    if @common.fault is none or not @is_held(heard) { _ = @common.observe(value, place) }
    return false
  }

  // Its run's late faults trigger once between them, even if another run has reset the alarm.
  if place.is_late and not triggers_alone { return false }
  triggers = @common.observe(value, place)
  if triggers { probe.latest = :triggered(place) }
  triggers
}

data Reading { value: F64, place: Place }

// Counts the triggers in a series of readings. It's here for its claims, which are about the harm:
// a flood of triggers for one fault, or none at all.
fn count_triggers(edit alarm: Alarm, readings: [Reading]) -> Int {
  spec was = old alarm
  spec never_recovers = readings.all(each => {
    not was.threshold.is_healthy(each.value) and not was.has_recovered_since(each.place)
  })

  claim if never_recovers { result <= 1 }
  claim if was.fault is none and readings.any(each => was.threshold.is_fault(each.value)) {
    result >= 1
  }

  var count = 0
  for at, reading in readings {
    invariant if never_recovers {
      alarm.recovery == was.recovery
        and (count == 0
          or (count == 1 and alarm.fault is some(fault) and not was.has_recovered_since(fault)))
    }

    invariant if count == 0 and was.fault is none {
      alarm.fault is none and not readings[..at].any(each => was.threshold.is_fault(each.value))
    }

    if alarm.observe(reading.value, reading.place) { count += 1 }
  }

  count
}

// Counts one run's triggers among the readings of all. It too is here for its claim.
fn count_triggers_of(
  run: RunId,
  edit alarm: SharedAlarm,
  readings: [Reading],
  heard: [RunId],
) -> Int {
  spec was = old alarm
  spec hovers = heard.has(run) and readings.all(each => {
    each.place.run != run
      or (not was.common.threshold.is_healthy(each.value)
        and each.place.follows(was.of(run).recovery)
        and not was.common.has_recovered_since(each.place))
  })

  // A reading that isn't late has a higher number than those of its run that arrived before it.
  spec lateness_is_right = every at, each in readings {
    each.place.is_late
      or (not was.common.has_recovered_since(each.place) and every earlier in 0..at {
        not readings[earlier].place.is_further_in_run_than(each.place)
      })
  }

  claim if hovers and lateness_is_right { result <= 1 }

  // A run begins with the alarm tripped, if its reader had triggered before it renumbered.
  claim if hovers and lateness_is_right and was.is_tripped_by(run) { result == 0 }

  var count = 0
  for at, reading in readings {
    invariant if hovers and lateness_is_right {
      every later in at..readings.size {
        place = readings[later].place
        (place.is_late and place.run != run) or not alarm.common.has_recovered_since(place)
      }
    }

    invariant if hovers and lateness_is_right {
      faults = count + Int(was.is_tripped_by(run))
      alarm.of(run).recovery == was.of(run).recovery
        and (faults == 0 or (faults == 1 and alarm.is_tripped_by(run)))
    }

    if alarm.observe(reading.value, reading.place, heard) and reading.place.run == run {
      count += 1
    }
  }

  count
}
