// Holds the log's lines for a thread that does nothing but write them, since a paused terminal or a
// full pipe blocks whichever thread writes to it.
import system
import tasks

const max_waiting_lines = 10_000
const changed = tasks.Notify.new()

// A line, and how many were dropped just after it.
type Entry { line: LogLine, dropped: Int = 0 }

pub type Lines { waiting: Deque<Entry> = Deque(), has_closed: Bool = false }

pub locked port LogQueue = Lines { add, next, close, has_news }

pub fn Lines.new() -> Lines { Lines {} }

fn Lines.add(edit self, take line: LogLine) {
  if @waiting.size < max_waiting_lines {
    @waiting.push_back(Entry { line })
    changed.wake_all()
  } else {
    @waiting[@waiting.size - 1].dropped += 1
  }
}

fn Lines.next(edit self) -> Entry? { @waiting.pop_front() }

// Says that nothing more will be added.
fn Lines.close(edit self) {
  @has_closed = true
  changed.wake_all()
}

fn Lines.has_news(self) -> Bool { @has_closed or not @waiting.is_empty() }

// A log that never waits.
pub data QueuedLog {}

pub QueuedLog is Log {
  forward is_enabled
  fn line(self, line: LogLine) { LogQueue.add(line) }
  fn record(self, record: system.LogRecord) { LogQueue.add(record.text()) }
}

// Passes the lines on to the real log. It only returns once none is left.
pub fn write_until_closed() {
  loop {
    _ = changed.wait_until(forever, () => LogQueue.has_news())
    entry = LogQueue.next() else return
    Log.line(entry.line)
    if entry.dropped > 0 {
      Log.line("the log was held up, so it dropped {entry.dropped} lines")
    }
  }
}
