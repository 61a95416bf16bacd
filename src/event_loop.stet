// The event loop, which passes what happens on the socket to the station, and sends its answers.
import conns { Conns }
import net
import sockets
import tasks
import ./backlog { Backlog }
import ./capture { Trigger }
import ./station { Answer, ClientId, Live }
import ./writer { steady_now }

// How often windows and silences are checked when nothing arrives.
const tick = 50ms

// How long the sockets are read after a signal to stop, if readers keep them from running empty.
const max_drain_time = 5s

// How long a refused client has to take its answers. It may never look at them, and only finds out
// that its records are being thrown away when it's cut off.
const refusal_grace = 3s

// A reader that never looks at its answers isn't cut off. It only misses those that don't fit.
const connection_limits = conns.Limits {
  max_unsent_bytes: 64 << 10,
  max_connections: 1000,
  idle_timeout: forever,
  write_timeout: forever,
}

type Clients {
  connections: Conns<ClientId>,
  count: Int = 0,

  // When to cut off each refused client. It's none while one just waits for an answer from the
  // disk.
  refused: Map<ClientId, MonotonicTime?> = Map(),
}

// Returns after a signal to stop, once what was sent before it has been read.
pub fn run(listener: net.Conn, signals: sockets.SignalQueue) {
  var clients = Clients { connections: Conns<ClientId>.new(connection_limits) }
  while not tasks.is_canceled() {
    read_until = steady_now()
    (_, signal) = tasks.race(
      () => clients.connections.wait_and_accept([listener.id()]),
      () => signals.next(tick),
    )

    _ = clients.handle_events()
    _ = clients.send_replies()
    clients.cut_off_refused()
    Live.check_readers(read_until)
    match signal {
      none => {}
      some(:usr1) => trigger_by_signal()
      some(_) => break
    }
  }

  // What was sent before the signal still counts, even on a connection that isn't accepted yet. It
  // gets a tick to arrive, and after that only what's already waiting is read, unless a client has
  // yet to be answered.
  stopped_at = Clock.monotonic()
  while Clock.monotonic() < stopped_at + max_drain_time {
    time_left = if Backlog.next() is none { stopped_at + tick - Clock.monotonic() } else { tick }
    tasks.limit_waits(time_left, () => clients.connections.wait_and_accept([listener.id()]))
    has_events = clients.handle_events()
    has_replies = clients.send_replies()
    if not has_events and not has_replies { break }
  }

  Net.close(listener)

  // Signals that are pending together don't come in the order that they were sent.
  while signals.next(0s) is some(signal) {
    if signal is :usr1 { trigger_by_signal() }
  }
}

fn trigger_by_signal() {
  _ = Live.trigger(Trigger { cause: :operator, subject: "SIGUSR1" })
}

// Returns whether there were any.
fn Clients.handle_events(edit self) -> Bool {
  Live.advance(steady_now())
  var has_events = false
  while @connections.next() is some(event) {
    has_events = true
    match take event {
      :accepted(connection, _) => {
        @count += 1
        peer = describe_peer(connection)
        if @connections.add(@count, take connection) { Live.connect(@count, peer) }
      }
      :data(id, bytes) => {
        answer = Live.receive(id, bytes)
        if answer.hangs_up { @refused[id] = none }
        if answer.drops_input { @begin_grace(id) }
        Backlog.add(id, answer)
      }
      :read_closed(id) => {
        Live.disconnect(id)
        Backlog.add(id, Answer { hangs_up: true })
      }
      :closed(id, _) => {
        Live.disconnect(id)
        _ = @refused.swap_remove(id)
      }
      :writable(_) => {}
    }
  }

  for line in Live.take_log_lines() { Log.line(line) }
  has_events
}

// Returns whether any client was owed anything.
fn Clients.send_replies(edit self) -> Bool {
  replies = Backlog.take_replies()
  for reply in replies {
    if not reply.text.is_empty() { _ = @connections.send(reply.client, reply.text) }
    @connections.pause(reply.client, reply.is_paused)
    if reply.hangs_up {
      @connections.close(reply.client)
      @begin_grace(reply.client)
    }

    if reply.cuts_off { @connections.abort(reply.client) }
  }

  not replies.is_empty()
}

// Does nothing for a client that wasn't refused, which may take its answers as slowly as it likes.
fn Clients.begin_grace(edit self, id: ClientId) {
  edit deadline = @refused.get(id) else return
  if deadline is none { deadline = Clock.monotonic() + refusal_grace }
}

fn Clients.cut_off_refused(edit self) {
  for id, deadline in @refused {
    if deadline is some(time) and time <= Clock.monotonic() { @connections.abort(id) }
  }
}

fn describe_peer(connection: net.Conn) -> Text {
  :known(peer) = Sockets.peer_credentials(connection) else return "an unknown process"
  "process {peer.process} of user {peer.user}"
}
