// Thresholds that trigger once, and not again until the reading has clearly recovered.
import json { Json }

// A reading that reaches `trip` is a fault, and one that's back at `recover` is healthy again. So
// this is an upper limit if `recover` is below `trip`, and a lower limit if it's above.
pub data Threshold is Json { trip: F64, recover: F64 }
  where trip < recover or recover < trip, "recover has to differ from trip"

pub fn Threshold.is_upper(self) -> Bool { @recover < @trip }

fn Threshold.is_fault(self, value: F64) -> Bool {
  claim result == (@recover < @trip <= value or value <= @trip < @recover)

  if @is_upper() { value >= @trip } else { value <= @trip }
}

fn Threshold.is_healthy(self, value: F64) -> Bool {
  claim result == (value <= @recover < @trip or @trip < @recover <= value)

  if @is_upper() { value <= @recover } else { value >= @recover }
}

pub type Alarm { pub readonly threshold: Threshold, pub readonly is_tripped: Bool = false }

pub fn Alarm.new(threshold: Threshold) -> Alarm { Alarm { threshold } }

pub spec fn Alarm.is_set_off_by(self, value: F64?) -> Bool {
  not @is_tripped and value is some(level) and @threshold.is_fault(level)
}

// Whether it will be tripped after a reading, which is none if it isn't a number.
pub spec fn Alarm.is_tripped_after(self, value: F64?, is_late: Bool) -> Bool {
  is_recovery = not is_late and value is some(level) and @threshold.is_healthy(level)
  @is_set_off_by(value) or (@is_tripped and not is_recovery)
}

// Returns whether this reading triggers. One that arrived out of order can show a fault, but it's
// too stale to show a recovery.
pub fn Alarm.observe(edit self, value: F64, is_late: Bool) -> Bool {
  claim identical(@threshold, old @threshold)
  claim result == (not old @is_tripped and @threshold.is_fault(value))
  claim @is_tripped
    == (result or (old @is_tripped and (is_late or not @threshold.is_healthy(value))))

  if @is_tripped {
    @is_tripped = is_late or not @threshold.is_healthy(value)
    return false
  }

  @is_tripped = @threshold.is_fault(value)
  @is_tripped
}

// Counts the triggers in a series of readings. It's here for its claims, which are about the harm:
// a flood of triggers for one fault, or none at all.
fn count_triggers(edit alarm: Alarm, values: [F64]) -> Int {
  claim if values.all(value => not alarm.threshold.is_healthy(value)) { result <= 1 }
  claim if not old alarm.is_tripped and values.any(value => alarm.threshold.is_fault(value)) {
    result >= 1
  }

  var count = 0
  for at, value in values {
    invariant if values.all(each => not alarm.threshold.is_healthy(each)) {
      count == 0 or (count == 1 and alarm.is_tripped)
    }

    invariant if count == 0 and not old alarm.is_tripped {
      not alarm.is_tripped and not values[..at].any(each => alarm.threshold.is_fault(each))
    }

    if alarm.observe(value, is_late: false) { count += 1 }
  }

  count
}
