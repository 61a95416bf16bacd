import ./alarm { Threshold }

fn oxygen() -> Channel {
  thresholds = [Threshold { trip: 100.0, recover: 90.0 }, Threshold { trip: 0.0, recover: 5.0 }]
  Channel.new(config.Channel { name: "oxygen", thresholds })
}

test "a named run is resumed, and any other starts over" {
  var channel = oxygen()
  for id, name in [some("a"), none] {
    expect channel.join(name, id) == id and channel.receive(id, 1) == :newest(0)
    channel.leave(id)
  }

  expect channel.join("a", 2) == 0 and channel.receive(0, 1) == :repeat
  expect channel.join(none, 3) == 3 and channel.receive(3, 1) == :newest(0)
  expect channel.counts == Counts { records: 3, repeats: 1 } and channel.reader_count() == 2
}

test "old runs are forgotten, but not while they have a reader" {
  var channel = oxygen()
  _ = channel.join("busy", 0)
  for id in 1..100 { channel.leave(channel.join("run{id}", id)) }
  expect channel.runs.size == max_idle_runs + 1
  expect channel.join("busy", 100) == 0 and channel.join("run99", 101) == 99
  expect channel.join("run1", 102) == 102
}

test "each threshold has its own alarm, and a reading that isn't a number moves none" {
  var channel = oxygen(), causes = List<Text>()
  for number, reading in ["101", "nan", "open", "102", "-1", "101"] {
    record = Record { at: 0, channel: 0, run: 0, number, reading: reading.bytes }
    causes.append(channel.crossings(record, is_late: false).map(trigger => "{trigger.cause}"))
  }

  expect causes == ["above", "below", "above"] and channel.counts.unreadable_values == 2
}

test "the run whose reader left last is remembered, however long ago it began" {
  var channel = oxygen()
  _ = channel.receive(channel.join("job", 0), 1)
  for id in 1..=max_idle_runs { channel.leave(channel.join("run{id}", id)) }
  channel.leave(0)
  expect channel.join("job", 100) == 0 and channel.receive(0, 1) == :repeat
  expect channel.join("run1", 101) == 101 and channel.join("run2", 102) == 2
}
