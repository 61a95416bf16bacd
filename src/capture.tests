import ./spans { Number }

fn record(at: Time, channel: ChannelId, number: Number) -> Record {
  Record { at, channel, run: channel, number }
}

test "batches merge the channels in order of time" {
  var capture = Capture.new(1, Window { from: 0, until: 100 }, 2), stretch = Stretch.new(100)
  for at in [10, 30] { stretch.add(record(at, 1, at)) }
  capture.add_lead_up(1, edit stretch)
  for at in [20, 40] { capture.add(record(at, 0, at)) }

  first = capture.take_batch(3 * record(0, 0, 0).memory_bytes(), is_closed: true)
  expect first.records.map(each => each.at) == [10, 20, 30] and not first.is_last
  second = capture.take_batch(1 << 20, is_closed: true)
  expect second.records.map(each => each.at) == [40] and second.is_last
  expect not capture.has_unsaved_work()
}

test "the outline covers skipped and lost numbers" {
  var capture = Capture.new(1, Window { from: 0, until: 100 }, 1)
  capture.add(Record { ..record(1, 0, 7), skipped: 2 })
  capture.add_loss(record(2, 0, 8))
  expect capture.outline.runs.values()
    == [Arrivals { channel: 0, numbers: Span { first: 5, last: 8 }, count: 2 }]
}

test "triggers that are alike are counted together" {
  var capture = Capture.new(1, Window { from: 0, until: 100 }, 1)
  for at, subject in ["a", "b", "a"] {
    capture.add_trigger(Trigger { cause: :operator, subject }, at, 100 + at)
  }

  expect capture.outline.triggers.values().map(each => (each.at, each.last_at, each.count))
    == [(0, 2, 2), (1, 1, 1)]
  expect capture.outline.window.until == 102
}
