fn in_order(run: RunId, number: Number) -> Place { Place { run, number, is_late: false } }
fn late(run: RunId, number: Number) -> Place { Place { run, number, is_late: true } }

fn triggers(trip: F64, recover: F64, values: [F64]) -> Int {
  var alarm = Alarm.new(Threshold { trip, recover })
  readings =
    List.filled_by(values.size, at => Reading { value: values[at], place: in_order(1, at) })
  count_triggers(edit alarm, readings)
}

test "an upper limit triggers once while the reading hovers" {
  expect triggers(100.0, 90.0, [99.9]) == 0
  expect triggers(100.0, 90.0, [99.0, 100.0, 99.0, 101.0, 90.1, 100.0]) == 1
  expect triggers(100.0, 90.0, [100.0, 90.0, 100.0]) == 2
}

test "so does a lower limit" {
  expect triggers(5.0, 6.0, [5.1]) == 0
  expect triggers(5.0, 6.0, [5.0, 5.9, 4.0]) == 1
  expect triggers(5.0, 6.0, [5.0, 6.0, 4.0]) == 2
}

test "a late reading can trigger, but one from before the fault isn't a recovery" {
  var alarm = Alarm.new(Threshold { trip: 100.0, recover: 90.0 })
  expect alarm.observe(120.0, late(1, 5))
  expect not alarm.observe(50.0, each(late(1, 4), late(2, 6)))
  expect not alarm.observe(120.0, in_order(1, 9))
}

test "a new run's readings are newer than the last one's, whatever their numbers" {
  var alarm = Alarm.new(Threshold { trip: 100.0, recover: 90.0 })
  expect not alarm.observe(50.0, in_order(1, 8)) and alarm.observe(120.0, in_order(1, 9))
  expect not alarm.observe(120.0, in_order(2, 1)) and not alarm.observe(120.0, in_order(2, 2))
  expect not alarm.observe(50.0, in_order(3, 1)) and alarm.observe(120.0, in_order(3, 2))
}

test "another run's healthy readings reset a shared alarm only if the faulty run isn't heard" {
  readings = List.filled_by(8, at => {
    Reading { value: if at % 2 == 0 { 100.0 } else { 50.0 }, place: in_order(1 + at % 2, at) }
  })

  var alarm = SharedAlarm.new(Threshold { trip: 100.0, recover: 90.0 })
  is_heard = each(true, false)
  heard: List<RunId> = if is_heard { [1, 2] } else { [2] }
  expect count_triggers_of(1, edit alarm, readings, heard) == if is_heard { 1 } else { 4 }
}

test "a run that's forgotten takes no memory" {
  var alarm = SharedAlarm.new(Threshold { trip: 100.0, recover: 90.0 })
  expect alarm.observe(100.0, in_order(1, 1), [1])
  alarm.forget(1)
  expect alarm.probes.is_empty()
  expect not alarm.observe(100.0, in_order(2, 1), [2])
}
