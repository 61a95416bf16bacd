// Thresholds that trigger once, and not again until the reading has clearly recovered.
import json { Json }
import ./records { RunId }
import ./spans { Number }

// A reading that reaches `trip` is a fault, and one that's back at `recover` is healthy again. So
// this is an upper limit if `recover` is below `trip`, and a lower limit if it's above.
pub data Threshold is Json { trip: F64, recover: F64 }
  where trip < recover or recover < trip, "recover has to differ from trip"

pub fn Threshold.is_upper(self) -> Bool { @recover < @trip }

fn Threshold.is_fault(self, value: F64) -> Bool {
  claim result == (@recover < @trip <= value or value <= @trip < @recover)

  if @is_upper() { value >= @trip } else { value <= @trip }
}

fn Threshold.is_healthy(self, value: F64) -> Bool {
  claim result == (value <= @recover < @trip or @trip < @recover <= value)

  if @is_upper() { value <= @recover } else { value >= @recover }
}

// Where a reading comes in its run. It's late if a higher number arrived before it.
pub data Place { run: RunId, number: Number, is_late: Bool }

fn Place.is_further_in_run_than(self, other: Place) -> Bool {
  @run == other.run and @number > other.number
}

// Whether this reading was taken after one that arrived before it. Two runs' numbers can't be
// compared, so there only a reading that came in order counts as newer.
fn Place.follows(self, other: Place?) -> Bool {
  known = other else return true
  if @run == known.run { @number > known.number } else { not @is_late }
}

pub type Alarm {
  pub readonly threshold: Threshold,
  fault: Place? = none,     // the newest faulty reading, until a newer healthy one arrives
  recovery: Place? = none,  // the newest healthy reading
}

pub fn Alarm.new(threshold: Threshold) -> Alarm { Alarm { threshold } }

// Whether the reading at `place` was taken before a healthy one that has already arrived.
fn Alarm.has_recovered_since(self, place: Place) -> Bool {
  @recovery is some(recovery) and recovery.is_further_in_run_than(place)
}

// A fault that arrived after its own recovery doesn't hold back a reading from after that recovery.
fn Alarm.is_armed_for(self, place: Place) -> Bool {
  fault = @fault else return true
  @has_recovered_since(fault) and place.follows(@recovery)
}

// The value is none if the reading isn't a number.
pub spec fn Alarm.is_set_off_by(self, value: F64?, place: Place) -> Bool {
  value is some(level) and @threshold.is_fault(level) and @is_armed_for(place)
}

pub spec fn Alarm.after(self, value: F64?, place: Place) -> Alarm {
  is_fault = value is some(level) and @threshold.is_fault(level)
  is_healthy = value is some(level) and @threshold.is_healthy(level)
  Alarm {
    threshold: @threshold,
    fault: if is_fault and (@is_armed_for(place) or place.follows(@fault)) {
      place
    } else if is_healthy and place.follows(@fault) {
      none
    } else {
      @fault
    },
    recovery: if is_healthy and place.follows(@recovery) { place } else { @recovery },
  }
}

// Returns whether this reading triggers.
pub fn Alarm.observe(edit self, value: F64, place: Place) -> Bool {
  claim result == (old self).is_set_off_by(value, place)
  claim identical(self, (old self).after(value, place))

  if @threshold.is_healthy(value) {
    if place.follows(@fault) { @fault = none }
    if place.follows(@recovery) { @recovery = place }
  }

  if not @threshold.is_fault(value) { return false }
  triggers = @is_armed_for(place)
  if triggers or place.follows(@fault) { @fault = place }
  triggers
}

data Reading { value: F64, place: Place }

// Counts the triggers in a series of readings. It's here for its claims, which are about the harm:
// a flood of triggers for one fault, or none at all.
fn count_triggers(edit alarm: Alarm, readings: [Reading]) -> Int {
  spec was = old alarm
  spec never_recovers = readings.all(each => {
    not was.threshold.is_healthy(each.value) and not was.has_recovered_since(each.place)
  })

  claim if never_recovers { result <= 1 }
  claim if was.fault is none and readings.any(each => was.threshold.is_fault(each.value)) {
    result >= 1
  }

  var count = 0
  for at, reading in readings {
    invariant if never_recovers {
      alarm.recovery == was.recovery
        and (count == 0
          or (count == 1 and alarm.fault is some(fault) and not was.has_recovered_since(fault)))
    }

    invariant if count == 0 and was.fault is none {
      alarm.fault is none and not readings[..at].any(each => was.threshold.is_fault(each.value))
    }

    if alarm.observe(reading.value, reading.place) { count += 1 }
  }

  count
}
