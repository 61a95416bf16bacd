// The event loop, which passes what happens on the socket to the station.
import conns { Conns }
import cores
import error
import io
import net
import semaphore
import sockets
import tasks
import ./archive { Archive }
import ./backlog { Answers, Backlog }
import ./builds
import ./capture { Trigger }
import ./config { Config }
import ./folder { Folder, SavedBuild }
import ./incident_numbers
import ./keeper { Keeper }
import ./locks { Discards, Marks }
import ./log_queue { LogQueue, QueuedLog }
import ./station { Answer, ClientId, Live, Station }
import ./writer { Writer, steady_now }

// How often windows and silences are checked when nothing arrives.
const tick = 50ms

// How long the disk gets to take what's still in memory, after a signal to stop.
const shutdown_grace = 30s

// How long the sockets are read after a signal to stop, if readers keep them from running empty.
const max_drain_time = 5s

// How long a refused client has to take its answers. It may never look at them, and only finds out
// that its records are being thrown away when it's cut off.
const refusal_grace = 3s

// A reader that never looks at its answers isn't cut off. It only misses those that don't fit.
const connection_limits = conns.Limits {
  max_unsent_bytes: 64 << 10,
  max_connections: 1000,
  idle_timeout: forever,
  write_timeout: forever,
}

const stopped = tasks.Notify.new()

pub fn socket_path(dir: Path) -> Path { "{dir}/socket" }

type Clients {
  connections: Conns<ClientId>,
  count: Int = 0,

  // When to cut off each refused client. It's none while one just waits for an answer from the
  // disk.
  refused: Map<ClientId, MonotonicTime?> = Map(),
}

// Runs until a signal stops it.
pub fn serve(dir: Path, config: Config) {
  io.make_folders(dir)
  _lock = io.lock("{dir}/lock", 0s) catch io.Error { reason: :busy, .. } {
    fail error.other("another daemon is using that folder")
  }

  files = Folder.new(dir)
  archive = Archive.open(files, config.disk_bytes())
  first_incident = files.next_incident()
  with LogQueue = log_queue.Lines.new() {
    loaded = with Log = QueuedLog {} { builds.load(files) }
    with Live = Station.new(config, first_incident, loaded?.build), Backlog = Answers.new() {
      sockets.receive_signals([:term, :int, :hup, :usr1], signals => {
        cores.each(Thread.all.size, at => match Thread.all[at] {
          :socket => with Log = QueuedLog {} { serve_socket(dir, signals) }
          :disk => {
            with Log = QueuedLog {} { serve_disk(archive, config, loaded) }
            LogQueue.close()
          }
          :log => log_queue.write_until_closed()
        })
      })
    }
  }
}

// The disk and the log can each block a thread. A record's time is when it's read, so neither may
// share the socket's.
type Thread = socket | disk | log

fn serve_socket(dir: Path, signals: sockets.SignalQueue) {
  claim never uses files

  listener = net.listen_at(socket_path(dir))
  Log.line("listening")
  listen(listener, signals)
  Live.stop()
  Backlog.close()
  stopped.wake_all()
}

// Returns once the station has stopped and everything is saved.
fn serve_disk(archive: Archive, config: Config, loaded: SavedBuild?) {
  with Marks = semaphore.Semaphore.new(1), Discards = semaphore.Semaphore.new(1) {
    (are_records_saved, is_build_saved, are_changes_saved) = tasks.race(
      () => tasks.all(
        () => save_records(archive, config),
        () => builds.save_changes(archive.folder, loaded),
        () => Keeper { folder: archive.folder, budget: config.disk_bytes() }.run(),
      ),
      () => {
        _ = stopped.wait_until(forever, () => Live.is_stopped())
        _ = tasks.sleep(shutdown_grace)
      },
      () => incident_numbers.watch(archive.folder),
    ).0

    error.check(are_records_saved, "stopped before the disk had taken every captured record")
    error.check(is_build_saved, "stopped before the disk had taken the build")
    error.check(are_changes_saved, "stopped in the middle of a keep, a release or a discard")
  }
}

// Returns false if it's canceled with records unsaved.
fn save_records(archive: Archive, config: Config) -> Bool {
  var saver = Writer.new(archive, config)
  saver.run() catch writer.GaveUp(_) { return false }
  true
}

fn listen(listener: net.Conn, signals: sockets.SignalQueue) {
  var clients = Clients { connections: Conns<ClientId>.new(connection_limits) }
  while not tasks.is_canceled() {
    read_until = steady_now()
    (_, signal) = tasks.race(
      () => clients.connections.wait_and_accept([listener.id()]),
      () => signals.next(tick),
    )

    _ = clients.handle_events()
    _ = clients.send_replies()
    clients.cut_off_refused()
    Live.check_readers(read_until)
    match signal {
      none => {}
      some(:usr1) => trigger_by_signal()
      some(_) => break
    }
  }

  // What was sent before the signal still counts, even on a connection that isn't accepted yet. It
  // gets a tick to arrive, and after that only what's already waiting is read, unless a client has
  // yet to be answered.
  stopped_at = Clock.monotonic()
  while Clock.monotonic() < stopped_at + max_drain_time {
    time_left = if Backlog.next() is none { stopped_at + tick - Clock.monotonic() } else { tick }
    tasks.limit_waits(time_left, () => clients.connections.wait_and_accept([listener.id()]))
    has_events = clients.handle_events()
    has_replies = clients.send_replies()
    if not has_events and not has_replies { break }
  }

  Net.close(listener)

  // Signals that are pending together don't come in the order that they were sent.
  while signals.next(0s) is some(signal) {
    if signal is :usr1 { trigger_by_signal() }
  }
}

fn trigger_by_signal() {
  _ = Live.trigger(Trigger { cause: :operator, subject: "SIGUSR1" })
}

// Returns whether there were any.
fn Clients.handle_events(edit self) -> Bool {
  Live.advance(steady_now())
  var has_events = false
  while @connections.next() is some(event) {
    has_events = true
    match take event {
      :accepted(connection, _) => {
        @count += 1
        peer = describe_peer(connection)
        if @connections.add(@count, take connection) { Live.connect(@count, peer) }
      }
      :data(id, bytes) => {
        answer = Live.receive(id, bytes)
        if answer.hangs_up { @refused[id] = none }
        if answer.drops_input { @begin_grace(id) }
        Backlog.add(id, answer)
      }
      :read_closed(id) => {
        Live.disconnect(id)
        Backlog.add(id, Answer { hangs_up: true })
      }
      :closed(id, _) => {
        Live.disconnect(id)
        _ = @refused.swap_remove(id)
      }
      :writable(_) => {}
    }
  }

  for line in Live.take_log_lines() { Log.line(line) }
  has_events
}

// Returns whether any client was owed anything.
fn Clients.send_replies(edit self) -> Bool {
  replies = Backlog.take_replies()
  for reply in replies {
    if not reply.text.is_empty() { _ = @connections.send(reply.client, reply.text) }
    @connections.pause(reply.client, reply.is_paused)
    if reply.hangs_up {
      @connections.close(reply.client)
      @begin_grace(reply.client)
    }

    if reply.cuts_off { @connections.abort(reply.client) }
  }

  not replies.is_empty()
}

// Does nothing for a client that wasn't refused, which may take its answers as slowly as it likes.
fn Clients.begin_grace(edit self, id: ClientId) {
  edit deadline = @refused.get(id) else return
  if deadline is none { deadline = Clock.monotonic() + refusal_grace }
}

fn Clients.cut_off_refused(edit self) {
  for id, deadline in @refused {
    if deadline is some(time) and time <= Clock.monotonic() { @connections.abort(id) }
  }
}

fn describe_peer(connection: net.Conn) -> Text {
  :known(peer) = Sockets.peer_credentials(connection) else return "an unknown process"
  "process {peer.process} of user {peer.user}"
}
