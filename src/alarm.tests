fn triggers(trip: F64, recover: F64, values: [F64]) -> Int {
  var alarm = Alarm.new(Threshold { trip, recover })
  count_triggers(edit alarm, values)
}

test "an upper limit triggers once while the reading hovers" {
  expect triggers(100.0, 90.0, [99.9]) == 0
  expect triggers(100.0, 90.0, [99.0, 100.0, 99.0, 101.0, 90.1, 100.0]) == 1
  expect triggers(100.0, 90.0, [100.0, 90.0, 100.0]) == 2
}

test "so does a lower limit" {
  expect triggers(5.0, 6.0, [5.1]) == 0
  expect triggers(5.0, 6.0, [5.0, 5.9, 4.0]) == 1
  expect triggers(5.0, 6.0, [5.0, 6.0, 4.0]) == 2
}

test "a late reading can trigger, but can't recover" {
  var alarm = Alarm.new(Threshold { trip: 100.0, recover: 90.0 })
  expect alarm.observe(120.0, is_late: true)
  expect not alarm.observe(50.0, is_late: true)
  expect not alarm.observe(120.0, is_late: false)
}
