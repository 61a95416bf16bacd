// An incident's summary: what caused it, which records its file holds, and which are missing.
import json { Json }
import ./capture { Arrivals, Cause, Outline }
import ./config { Name }
import ./records { Layer, Record, RunId }
import ./rows { Calendar }
import ./spans { Span, Spans, covers }

pub type State =
  | recording
  | complete
  | interrupted  // The daemon stopped before the window ended.
  | discarded    // The records were given up for room or on request, or were missing after a crash.

pub data Summary {
  incident: Int,
  state: State,
  build: Name? = none,  // at the first trigger
  layer: Layer?,        // at the first trigger
  from: Moment,
  until: Moment,
  recorded_until: Moment,
  triggers: List<TriggerNote>,
  runs: List<RunNote>,
  channels_without_records: List<Text>,
  file_bytes: Size,  // how much of the CSV file this summary describes
}

pub Summary is Json {
  is_saved = true
  writes_null = true
}

pub data TriggerNote {
  cause: Cause,
  subject: Text,
  detail: Text,
  build: Name? = none,
  layer: Layer?,
  at: Moment,
  last_at: Moment,
  count: Int,
}

// Summary's `writes_null` doesn't reach the records inside it.
pub TriggerNote is Json { writes_null = true }

pub data RunNote {
  channel: Text,
  run: RunId,
  numbers: Span,
  received: Int,
  saved: Int,
  gaps: List<Span>,
  gaps_are_exact: Bool = true,  // If not, they also cover some records that were saved.
}

pub fn Summary.has_trigger_in(self, build: Str) -> Bool {
  @triggers.any(note => note.build == build)
}

// Ends a summary to which nothing more will be added.
pub fn Summary.finish(edit self) {
  claim @state is not :recording and identical(self, Summary { ..old self, state: @state })
  claim if @state is :complete { old @state is :complete or @recorded_until >= @until }

  if @state is not :recording { return }
  @state = if @recorded_until >= @until { :complete } else { :interrupted }
}

pub fn Summary.discard_records(edit self) {
  claim every run in @runs { run.saved == 0 and run.gaps == [run.numbers] }

  @state = :discarded
  @file_bytes = 0
  @runs = @runs.map(run => RunNote { ..run, saved: 0, gaps: [run.numbers], gaps_are_exact: true })
}

// A reader that loses every other record mustn't make a summary outgrow the memory. So past this
// many stretches, a run's records are only counted, and its gaps cover them.
const max_spans = 10_000

type Held { numbers: Spans = Spans.new(), count: Int = 0, is_exact: Bool = true }

// What an incident's CSV file holds.
pub type Ledger { held: Map<RunId, Held> = Map(), pub readonly file_bytes: Size = 0 }

pub fn Ledger.new() -> Ledger { Ledger {} }

// Call this only once the records are durable.
pub fn Ledger.add(edit self, records: [Record], bytes: Size) {
  // Nothing is noted as saved that wasn't passed in.
  claim every run: RunId {
    every number: Int {
      if @holds(run, number) {
        (old self).holds(run, number)
          or records.any(record => record.run == run and record.number == number)
      }
    }
  }

  for record in records {
    edit held = @held.get_or_insert(record.run, Held {})
    held.count += 1
    if held.numbers.spans.size >= max_spans {
      held.is_exact = false
    } else if not held.numbers.add(record.number) {
      panic("a run's numbering lets each number through only once")
    }
  }

  @file_bytes += bytes
}

spec fn Ledger.holds(self, run: RunId, number: Int) -> Bool {
  @held.get(run) is some(held) and covers(held.numbers.spans, number)
}

fn Ledger.run_note(self, run: RunId, arrivals: Arrivals, channel: Str) -> RunNote {
  // Each number is either noted as saved or in a gap, and never both.
  claim result.run == run and result.numbers == arrivals.numbers
  claim every number: Int {
    covers(result.gaps, number) == (arrivals.numbers.has(number) and not @holds(run, number))
  }

  Arrivals { numbers, count, .. } = arrivals
  held = @held.get(run)
    else return RunNote { channel, run, numbers, received: count, saved: 0, gaps: [numbers] }

  RunNote {
    channel,
    run,
    numbers,
    received: count,
    saved: held.count,
    gaps: held.numbers.gaps(numbers),
    gaps_are_exact: held.is_exact,
  }
}

// Records that are still in memory count as gaps, so that the summary stays true after a crash.
pub fn Ledger.summary(
  self,
  outline: Outline,
  channel_names: [Text],
  calendar: Calendar,
) -> Summary {
  claim outline.first_trigger() is some(first)
    and result.layer == first.layer
    and result.build == first.build
  claim result.file_bytes == @file_bytes and result.state is :recording

  // Every run in the window is listed, and each of its numbers is either noted as saved or in a
  // gap.
  claim result.runs.size == outline.runs.size
  claim every run, arrivals in outline.runs {
    any note in result.runs { note.run == run and note.numbers == arrivals.numbers }
  }

  claim every note in result.runs {
    every number: Int {
      covers(note.gaps, number) == (note.numbers.has(number) and not @holds(note.run, number))
    }
  }

  triggers = outline.triggers.values().map(alike => TriggerNote {
    cause: alike.first.cause,
    subject: alike.first.subject,
    detail: alike.first.detail,
    build: alike.first.build,
    layer: alike.first.layer,
    at: calendar.date(alike.at),
    last_at: calendar.date(alike.last_at),
    count: alike.count,
  })

  earliest = triggers.first() else panic("an incident begins with a trigger")
  runs =
    outline.runs.map((run, arrivals) => @run_note(run, arrivals, channel_names[arrivals.channel]))
  Summary {
    incident: outline.id,
    state: :recording,
    build: earliest.build,
    layer: earliest.layer,
    from: calendar.date(outline.window.from),
    until: calendar.date(outline.window.until),
    recorded_until: calendar.date(outline.recorded_until),
    triggers,
    runs: runs.sorted_by(note => (note.channel[..], note.run)),
    channels_without_records: channel_names.filter(
      name => not runs.any(note => note.channel == name)
    ),
    file_bytes: @file_bytes,
  }
}
