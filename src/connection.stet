// A client's connection: its answers, when it's read, and how it ends. Nothing here uses the
// socket.
import ./protocol { Change }

// A client with more than this waiting isn't read, so that a slow disk can't fill the memory.
const max_waiting_bytes = 64 << 10

// A reader's records can't wait, or they'd miss their window. So it may have this much waiting, and
// is then cut off, which doesn't go unnoticed.
const max_reader_bytes = 16 << 20

// How long a refused client has to take its answers. It may never look at them, and only finds out
// that its records are being thrown away when it's cut off.
const refusal_grace = 3s

pub type ClientId = Int

// Why no more of a client's lines count. In each case it's hung up on after its last answer.
pub type Ending =
  | finished        // It has sent everything, and may take its answers as slowly as it likes.
  | refused         // Its grace begins after its last answer, which may have to wait for the disk.
  | dropping_input  // It's refused, and what it sends is being lost, so its grace begins at once.

// What came of the bytes that a client has just sent.
pub data Answer {
  text: Text = "",
  deferred: List<Deferred> = [],
  begins_stream: Bool = false,
  ending: Ending? = none,
}

// A change that can't be answered until it's on disk, and the answers that have to follow its own.
pub data Deferred { change: Change, later_text: Text = "" }

pub fn Answer.say(edit self, line: Str) {
  edit text = if edit @deferred.last() is some(last) { last.later_text } else { @text }
  text.add("{line}\n")
}

pub type Action =
  | keep_reading
  | pause
  | hang_up  // once the socket has taken the answers
  | cut_off  // at once, which loses the answers

pub type Connection {
  has_streamed: Bool = false,  // The client is a reader, or has been one.
  ending: Ending? = none,
  grace_ends_at: MonotonicTime? = none,
}

pub fn Connection.new() -> Connection { Connection {} }

pub fn Connection.note(edit self, answer: Answer, now: MonotonicTime) {
  if answer.begins_stream { @has_streamed = true }

  // A refused client stays refused, even if it then finishes sending.
  if @ending is none { @ending = answer.ending }
  if answer.ending is some(:dropping_input) { @begin_grace(now) }
}

// What to do once the answers that are ready have been sent. `waiting_bytes` is the memory that the
// client's other requests and answers take, while they wait for the disk.
pub fn Connection.next_action(edit self, waiting_bytes: Int, now: MonotonicTime) -> Action {
  if waiting_bytes == 0 and @ending is some(ending) {
    if ending is :refused { @begin_grace(now) }
    :hang_up
  } else if @has_streamed {
    if waiting_bytes > max_reader_bytes { :cut_off } else { :keep_reading }
  } else {
    if waiting_bytes > max_waiting_bytes { :pause } else { :keep_reading }
  }
}

fn Connection.begin_grace(edit self, now: MonotonicTime) {
  if @grace_ends_at is none { @grace_ends_at = now + refusal_grace }
}

// Whether to cut the client off, whatever answers it's still owed.
pub fn Connection.is_out_of_grace(self, now: MonotonicTime) -> Bool {
  @grace_ends_at is some(time) and time <= now
}
