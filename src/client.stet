// The commands that talk to a running daemon.
import error
import io
import net
import streams
import system
import tasks
import ./daemon

const answer_timeout = 10s

type Session { connection: net.Conn, lines: streams.LineReader }

fn Session.open(dir: Path) -> Session {
  connection = tasks.limit_waits(answer_timeout, () => net.connect_at(daemon.socket_path(dir)))
  Session { connection, lines: streams.LineReader.new(system.no_limit) }
}

// Returns what follows the daemon's "ok".
fn Session.ask(edit self, request: Str, timeout: Duration = answer_timeout) -> Text {
  error.check(not request.contains("\n"), "a request has to be one line")
  tasks.limit_waits(timeout, () => {
    @connection.add("{request}\n")
    error.check(@connection.next_line(edit @lines), "the daemon hung up without an answer")
  })

  answer = @lines.line().utf8_lossy()
  rest = answer.strip_prefix("ok")
    else fail error.other("refused: {system.unquoted_line(answer.trim_prefix("error "))}")
  rest.trim()
}

pub fn ask(dir: Path, request: Str) -> Text {
  var session = Session.open(dir)
  session.ask(request)
}

// Waits for as long as the disk takes. Giving up would look like a refusal, though the change could
// still be made.
pub fn ask_to_save(dir: Path, request: Str) {
  var session = Session.open(dir)
  _ = session.ask(request, forever)
}

// Passes standard input on as it is. A pipe ends the same way whether its writer finished or died,
// so it's for the writer to print `end`.
pub fn feed(dir: Path, channel: Str, run: Str?) {
  var session = Session.open(dir)
  _ = session.ask("reader {channel} {run else ""}")
  Session { connection, lines } = take session

  // The answers are read throughout, so that a hang-up is noticed even while the input is quiet.
  var answers = lines, refused = 0
  _ = tasks.all(
    () => {
      while connection.next_line(edit answers) {
        if answers.line().starts_with("error") { refused += 1 }
      }

      tasks.cancel_siblings()
    },
    () => pass_on_input(connection),
  )

  if refused > 0 {
    fail error.other("the daemon refused at least {refused} of the lines")
  }
}

// This is canceled when the daemon hangs up, which it should do once it has read everything.
fn pass_on_input(connection: net.Conn) {
  {
    while io.read_stdin_chunk() is some(chunk) { connection.add(chunk) }
  } catch e {
    error.check(not tasks.is_canceled(), "the daemon hung up before the input had ended")
    fail e
  }

  Net.shutdown(connection)
  error.check(tasks.sleep(answer_timeout) is not :woke, "the daemon didn't answer in time")
}
