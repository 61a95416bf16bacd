// The event loop, which passes what happens on the socket to the station, and sends its answers.
import conns { Conns }
import net
import sockets
import tasks
import ./backlog { Backlog }
import ./capture { Trigger }
import ./connection { Answer, ClientId, Connection }
import ./station { Live }
import ./writer { steady_now }

// How often windows and silences are checked when nothing arrives.
const tick = 50ms

// How long the sockets are read after a signal to stop, if readers keep them from running empty.
const max_drain_time = 5s

// A reader that never looks at its answers isn't cut off. It only misses those that don't fit.
const connection_limits = conns.Limits {
  max_unsent_bytes: 64 << 10,
  max_connections: 1000,
  idle_timeout: forever,
  write_timeout: forever,
}

type Clients {
  connections: Conns<ClientId>,
  states: Map<ClientId, Connection> = Map(),  // one for each of `connections`
  count: Int = 0,

  // Those that have an ending, so that a turn needn't look at every connection's grace.
  leaving: Set<ClientId> = Set(),
}

// Returns after a signal to stop, once what was sent before it has been read.
pub fn run(listener: net.Conn, signals: sockets.SignalQueue) {
  var clients = Clients { connections: Conns<ClientId>.new(connection_limits) }
  while not tasks.is_canceled() {
    read_until = steady_now()
    (_, signal) = tasks.race(
      () => clients.connections.wait_and_accept([listener.id()]),
      () => signals.next(tick),
    )

    _ = clients.handle_events()
    _ = clients.send_replies()
    clients.cut_off_refused()
    Live.check_readers(read_until)
    match signal {
      none => {}
      some(:usr1) => trigger_by_signal()
      some(_) => break
    }
  }

  // What was sent before the signal still counts, even on a connection that isn't accepted yet. It
  // gets a tick to arrive, and after that only what's already waiting is read, unless a client has
  // yet to be answered.
  stopped_at = Clock.monotonic()
  while Clock.monotonic() < stopped_at + max_drain_time {
    time_left = if Backlog.next() is none { stopped_at + tick - Clock.monotonic() } else { tick }
    tasks.limit_waits(time_left, () => clients.connections.wait_and_accept([listener.id()]))
    has_events = clients.handle_events()
    has_replies = clients.send_replies()
    if not has_events and not has_replies { break }
  }

  Net.close(listener)

  // Signals that are pending together don't come in the order that they were sent.
  while signals.next(0s) is some(signal) {
    if signal is :usr1 { trigger_by_signal() }
  }
}

fn trigger_by_signal() {
  _ = Live.trigger(Trigger { cause: :operator, subject: "SIGUSR1" })
}

// Returns whether there were any.
fn Clients.handle_events(edit self) -> Bool {
  Live.advance(steady_now())
  var has_events = false
  while @connections.next() is some(event) {
    has_events = true
    match take event {
      :accepted(socket, _) => {
        @count += 1
        peer = describe_peer(socket)
        if @connections.add(@count, take socket) {
          @states[@count] = Connection.new()
          Live.connect(@count, peer)
        }
      }
      :data(id, bytes) => @queue_answer(id, Live.receive(id, bytes))
      :read_closed(id) => {
        Live.disconnect(id)
        @queue_answer(id, Answer { ending: :finished })
      }
      :closed(id, _) => {
        Live.disconnect(id)
        _ = @states.swap_remove(id)
        _ = @leaving.swap_remove(id)
      }
      :writable(_) => {}
    }
  }

  for line in Live.take_log_lines() { Log.line(line) }
  has_events
}

fn Clients.queue_answer(edit self, id: ClientId, answer: Answer) {
  @states[id].note(answer, Clock.monotonic())
  if answer.ending is not none { @leaving.add(id) }
  Backlog.add(id, answer)
}

// Returns whether any client was owed anything.
fn Clients.send_replies(edit self) -> Bool {
  replies = Backlog.take_replies()
  now = Clock.monotonic()
  for reply in replies {
    // A client's changes are still made after its connection has closed.
    edit state = @states.get(reply.client) else continue
    if not reply.text.is_empty() { _ = @connections.send(reply.client, reply.text) }
    action = state.next_action(reply.waiting_bytes, now)
    @connections.pause(reply.client, action is :pause)
    match action {
      :keep_reading | :pause => {}
      :hang_up => @connections.close(reply.client)
      :cut_off => @connections.abort(reply.client)
    }
  }

  not replies.is_empty()
}

fn Clients.cut_off_refused(edit self) {
  now = Clock.monotonic()
  for id in @leaving {
    if @states[id].is_out_of_grace(now) { @connections.abort(id) }
  }
}

fn describe_peer(socket: net.Conn) -> Text {
  :known(peer) = Sockets.peer_credentials(socket) else return "an unknown process"
  "process {peer.process} of user {peer.user}"
}
