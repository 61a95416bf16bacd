import ./capture { Capture, Trigger, Window }

// Receives the numbers 1, 2, 5, 3 and 6 by the time `now`, and saves all but the last.
fn example(now: u8) -> Summary {
  var incident = Capture.new(4, Window { from: 0, until: 20 }, 2), ledger = Ledger.new()
  incident.add_trigger(Trigger { cause: :operator, subject: "smoke", layer: 12 }, 10, 20)
  for (number, skipped) in [(1, 0), (2, 0), (5, 2), (3, 0)] {
    incident.add(Record { at: 10, channel: 0, run: 1, number, skipped })
  }

  ledger.add(incident.take_batch(1 << 20, is_closed: false).records, 100)
  incident.add(Record { at: 11, channel: 0, run: 1, number: 6 })
  incident.advance(now)
  ledger.summary(incident.outline, ["oxygen", "laser"], Calendar { zero: Moment.epoch() })
}

test "numbers that never came, or aren't saved yet, are gaps" {
  summary = example(15)
  expect summary.layer == 12 and summary.channels_without_records == ["laser"]
  expect summary.runs == [
    RunNote {
      channel: "oxygen",
      run: 1,
      numbers: Span { first: 1, last: 6 },
      received: 5,
      saved: 4,
      gaps: [Span.of(4), Span.of(6)],
    },
  ]

  expect json.decode<Summary>(json.encode(summary)) == summary
}

test "an incident is complete only if its whole window was recorded" {
  var early = example(19), whole = example(20)
  early.finish()
  whole.finish()
  expect early.state == :interrupted and whole.state == :complete
}

test "a discarded incident keeps its causes, and lists everything as a gap" {
  var summary = example(20)
  summary.discard_records()
  summary.finish()
  expect summary.state == :discarded and summary.triggers == example(20).triggers
  expect summary.runs[0].gaps == [Span { first: 1, last: 6 }]
}

test "past a limit, one gap covers the rest of a lossy run" {
  var ledger = Ledger.new()
  ledger.add(List.filled_by(12_000, i => Record { at: 0, channel: 0, run: 1, number: 2 * i }), 1)
  arrivals = Arrivals { channel: 0, numbers: Span { first: 0, last: 23_998 }, count: 12_000 }
  note = ledger.run_note(1, arrivals, "laser")
  expect note.saved == 12_000 and note.gaps.size == max_spans and not note.gaps_are_exact
  expect note.gaps.last() == Span { first: 19_999, last: 23_998 }
}

test "an incident's layer is the one at its first trigger" {
  var incident = Capture.new(1, Window { from: 0, until: 20 }, 1)
  for (subject, layer) in [("smoke", 12), ("noise", 13), ("smoke", 14)] {
    incident.add_trigger(Trigger { cause: :operator, subject, layer: u32(layer) }, 10, 20)
  }

  summary = Ledger.new().summary(incident.outline, ["laser"], Calendar { zero: Moment.epoch() })
  expect summary.layer == 12 and summary.triggers.map(note => note.layer) == [12, 13]
}
