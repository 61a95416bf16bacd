// Starts the daemon: takes its folder, makes the state that its threads share, and runs them.
import cores
import error
import io
import net
import sockets
import ./archive { Archive }
import ./backlog { Answers, Backlog }
import ./builds
import ./config { Config }
import ./disk_tasks
import ./event_loop
import ./folder { Folder }
import ./log_queue { LogQueue, QueuedLog }
import ./station { Live, Station }

pub fn socket_path(dir: Path) -> Path { "{dir}/socket" }

// Runs until a signal stops it.
pub fn serve(dir: Path, config: Config) {
  io.make_folders(dir)
  _lock = io.lock("{dir}/lock", 0s) catch io.Error { reason: :busy, .. } {
    fail error.other("another daemon is using that folder")
  }

  files = Folder.new(dir)
  archive = Archive.open(files, config.disk_bytes())
  first_incident = files.next_incident()
  with LogQueue = log_queue.Lines.new() {
    loaded = with Log = QueuedLog {} { builds.load(files) }
    with Live = Station.new(config, first_incident, loaded?.build), Backlog = Answers.new() {
      sockets.receive_signals([:term, :int, :hup, :usr1], signals => {
        cores.each(Thread.all.size, at => match Thread.all[at] {
          :socket => with Log = QueuedLog {} { serve_socket(dir, signals) }
          :disk => {
            with Log = QueuedLog {} { disk_tasks.run(archive, config, loaded) }
            LogQueue.close()
          }
          :log => log_queue.write_until_closed()
        })
      })
    }
  }
}

// The disk and the log can each block a thread. A record's time is when it's read, so neither may
// share the socket's.
type Thread = socket | disk | log

fn serve_socket(dir: Path, signals: sockets.SignalQueue) {
  claim never uses files

  listener = net.listen_at(socket_path(dir))
  Log.line("listening")
  event_loop.run(listener, signals)
  disk_tasks.wind_down()
}
