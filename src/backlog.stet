// Keeps each client's answers in order, while its changes to incidents wait for the disk.
import tasks
import ./protocol { Change }
import ./station { Answer, ClientId, Deferred }

pub const changed = tasks.Notify.new()

// A client with more than this waiting isn't read, so that a slow disk can't fill the memory.
const max_waiting_bytes = 64 << 10

// A reader's records can't wait, or they'd miss their window. So it may have this much waiting, and
// is then cut off, which doesn't go unnoticed.
const max_reader_bytes = 16 << 20

fn memory_bytes(deferred: Deferred) -> Int {
  note_bytes = if deferred.change is :keep(_, note) { note.size } else { 0 }
  64 + note_bytes + deferred.later_text.size
}

// What's owed to one client. `ready` comes before the answer to the first of `deferred`.
type Owed {
  ready: Text = "",
  deferred: Deque<Deferred> = Deque(),
  bytes: Int = 0,
  hangs_up: Bool = false,
  is_for_reader: Bool = false,
}

// What to do with a connection now.
pub data Reply { client: ClientId, text: Text, is_paused: Bool, hangs_up: Bool, cuts_off: Bool }

pub type Answers {
  owed: Map<ClientId, Owed> = Map(),

  // The clients that have changes to make. They take turns, so that none waits for all of
  // another's.
  turns: Deque<ClientId> = Deque(),
  has_closed: Bool = false,
}

// The thread that reads the socket shares this with the keeper.
pub locked port Backlog = Answers { add, next, finish, take_replies, close, is_done }

pub fn Answers.new() -> Answers { Answers {} }

pub fn Answers.add(edit self, client: ClientId, answer: Answer) {
  edit owed = @owed.get_or_insert(client, Owed {})
  if edit owed.deferred.last() is some(last) {
    last.later_text.add(answer.text)
    owed.bytes += answer.text.size
  } else {
    owed.ready.add(answer.text)
    if not answer.deferred.is_empty() {
      @turns.push_back(client)
      changed.wake_all()
    }
  }

  for each in answer.deferred {
    owed.bytes += memory_bytes(each)
    owed.deferred.push_back(each)
  }

  if answer.hangs_up { owed.hangs_up = true }
  if answer.is_for_reader { owed.is_for_reader = true }
}

// The change whose turn it is, which stays the same until it's finished.
pub fn Answers.next(self) -> Change? { @owed[try @turns.first()].deferred[0].change }

// Answers the change that `next` gives.
pub fn Answers.finish(edit self, line: Str) {
  client = @turns.pop_front() else panic("a change was waiting")
  edit owed = @owed[client]
  finished = owed.deferred.pop_front() else panic("a client with a turn has a change")
  owed.bytes -= memory_bytes(finished)
  owed.ready.add("{line}\n{finished.later_text}")
  if not owed.deferred.is_empty() { @turns.push_back(client) }
}

// Returns one for each client that was owed anything.
pub fn Answers.take_replies(edit self) -> List<Reply> {
  var replies = List<Reply>()
  for client, edit owed in @owed {
    text = replace(edit owed.ready, "")
    replies.push(Reply {
      client,
      text,
      is_paused: owed.bytes > max_waiting_bytes and not owed.is_for_reader,
      hangs_up: owed.hangs_up and owed.deferred.is_empty(),
      cuts_off: owed.bytes > max_reader_bytes and owed.is_for_reader,
    })
  }

  @owed.retain((_, owed) => not owed.deferred.is_empty())
  replies
}

// Says that nothing more will be added.
pub fn Answers.close(edit self) {
  @has_closed = true
  changed.wake_all()
}

pub fn Answers.is_done(self) -> Bool { @has_closed and @turns.is_empty() }
