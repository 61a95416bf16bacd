// Keeps each client's answers in order, while its changes to incidents wait for the disk.
import tasks
import ./connection { Answer, ClientId, Deferred }
import ./protocol { Change }

pub const changed = tasks.Notify.new()

fn memory_bytes(deferred: Deferred) -> Int {
  note_bytes = if deferred.change is :keep(_, note) { note.size } else { 0 }
  64 + note_bytes + deferred.later_text.size
}

// What's owed to one client. `ready` comes before the answer to the first of `deferred`.
type Owed { ready: Text = "", deferred: Deque<Deferred> = Deque(), bytes: Int = 0 }

// What can be sent to a client now. `waiting_bytes` is 0 only if it's owed nothing more.
pub data Reply { client: ClientId, text: Text, waiting_bytes: Int }

pub type Answers {
  owed: Map<ClientId, Owed> = Map(),

  // The clients that have changes to make. They take turns, so that none waits for all of
  // another's.
  turns: Deque<ClientId> = Deque(),
  has_closed: Bool = false,
}

// The thread that reads the socket shares this with the keeper.
pub locked port Backlog = Answers { add, next, finish, take_replies, close, is_done }

pub fn Answers.new() -> Answers { Answers {} }

pub fn Answers.add(edit self, client: ClientId, answer: Answer) {
  edit owed = @owed.get_or_insert(client, Owed {})
  if edit owed.deferred.last() is some(last) {
    last.later_text.add(answer.text)
    owed.bytes += answer.text.size
  } else {
    owed.ready.add(answer.text)
    if not answer.deferred.is_empty() {
      @turns.push_back(client)
      changed.wake_all()
    }
  }

  for each in answer.deferred {
    owed.bytes += memory_bytes(each)
    owed.deferred.push_back(each)
  }
}

// The change whose turn it is, which stays the same until it's finished.
pub fn Answers.next(self) -> Change? { @owed[try @turns.first()].deferred[0].change }

// Answers the change that `next` gives.
pub fn Answers.finish(edit self, line: Str) {
  client = @turns.pop_front() else panic("a change was waiting")
  edit owed = @owed[client]
  finished = owed.deferred.pop_front() else panic("a client with a turn has a change")
  owed.bytes -= memory_bytes(finished)
  owed.ready.add("{line}\n{finished.later_text}")
  if not owed.deferred.is_empty() { @turns.push_back(client) }
}

// Returns one for each client that was owed anything.
pub fn Answers.take_replies(edit self) -> List<Reply> {
  var replies = List<Reply>()
  for client, edit owed in @owed {
    text = replace(edit owed.ready, "")
    replies.push(Reply { client, text, waiting_bytes: owed.bytes })
  }

  @owed.retain((_, owed) => not owed.deferred.is_empty())
  replies
}

// Says that nothing more will be added.
pub fn Answers.close(edit self) {
  @has_closed = true
  changed.wake_all()
}

pub fn Answers.is_done(self) -> Bool { @has_closed and @turns.is_empty() }
