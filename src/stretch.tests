import ./spans { Number }

fn record(at: Time, number: Number) -> Record { Record { at, channel: 0, run: 1, number } }

test "a freeze takes what arrived from its start on, and leaves nothing" {
  var stretch = Stretch.new(100)
  for number in 0..10 { stretch.add(record(number * 10, number)) }
  (queue, losses) = stretch.freeze(70)
  expect queue.records.map(each => each.number) == [7, 8, 9] and losses.is_empty()
  expect queue.bytes == 3 * record(0, 0).memory_bytes() and stretch.queue.bytes == 0
}

test "discarded records leave their numbers behind" {
  var stretch = Stretch.new(100)
  for (at, number) in [(1, 0), (5, 1), (5, 2), (6, 3)] { stretch.add(record(at, number)) }
  for _ in 0..3 { stretch.discard_oldest() }
  (queue, losses) = stretch.freeze(5)
  expect queue.records.map(each => each.number) == [3]
  expect losses.into_list()
    == [Loss { at: 5, run: 1, numbers: Span { first: 1, last: 2 }, count: 2 }]
}

test "an old loss behind a newer one stays out of the lead-up" {
  var stretch = Stretch.new(100)
  stretch.add(record(1, 50))
  stretch.add_loss(record(9, 3))
  stretch.discard_oldest()
  expect stretch.freeze(5).1.map(loss => loss.at) == [9]
}
