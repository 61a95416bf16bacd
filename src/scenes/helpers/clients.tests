// What readers and operators do to a simulated daemon.
import json
import net
import server/scenarios { CommandResult, main_host, run_command, wait }
import ./machine { Settings, short_windows }

pub fn connect(lines: Str = "") -> net.Conn {
  connection = main_host().run_function(() => net.connect_at("box/socket"))
  connection.add(lines)
  connection
}

pub fn answer_to(connection: net.Conn) -> Text { (connection.next() else []).utf8_lossy() }

// Everything up to the daemon's hanging up.
pub fn all_answers(connection: net.Conn) -> List<Text> {
  var text = ""
  while connection.next() is some(bytes) { text.add(bytes.utf8_lossy()) }
  text.lines().map(line => copy line)
}

pub fn answers_to(lines: Str) -> List<Text> {
  operator = connect(lines)
  Net.shutdown(operator)
  all_answers(operator)
}

pub fn records(from: Int, to: Int, value: Str) -> Text {
  List.filled_by(to - from, at => "{from + at} {value}\n").join("")
}

// Sends these numbers one at a time, reading each of the values by turns.
pub fn stream(reader: net.Conn, from: Int, to: Int, values: [Int] = [20], pause: Duration = 100ms) {
  for number in from..to {
    reader.add("{number} {values[(number - from) % values.size]}\n")
    wait(pause)
  }
}

// Sends 10,000 records a second for that long, and returns the next number.
pub fn flood(reader: net.Conn, first: Int, time: Duration) -> Int {
  var next = first
  for _ in 0..time.ms() / 20 {
    reader.add(records(next, next + 200, "512.25"))
    next += 200
    wait(20ms)
  }

  next
}

pub fn faults(count: Int) {
  for _ in 0..count {
    _reader = connect("reader pd1\n{records(1000, 2000, "512.25")}end\ntrigger look\n")
    wait(1s)
  }
}

// This has room for just four of the incidents that `faults` makes.
pub const four_faults = Settings { ..short_windows, disk: "180168" }

pub fn small_fault() {
  _reader = connect("reader pd1\n1 5\nend\ntrigger\n")
  wait(1s)
}

// This has room for just four of the incidents that `small_fault` makes.
pub const four_small_faults = Settings { ..short_windows, disk: "320" }

pub fn command(arguments: Str, input: Str = "") -> CommandResult {
  run_command("--dir box {arguments}", input: input)
}

pub fn is_ok(arguments: Str) -> Bool { command(arguments) == CommandResult {} }

pub fn is_refused(arguments: Str, reason: Str) -> Bool {
  result = command(arguments)
  result.exit_code == 1
    and result.stderr.starts_with("faultbox: refused")
    and result.stderr.contains(reason)
}

// The parts of `status` that the tests look at.
pub data Status is json.Json {
  build: Text?,
  layer: Int?,
  open_incident: Int?,
  unsaved_bytes: Int,
  disk_problem: Text?,
  channels: List<ChannelStatus>,
}

pub data ChannelStatus { totals: Totals }
pub data Totals { records: Int, repeats: Int, unreadable_values: Int, muted_vanishings: Int }

pub fn status() -> Status { json.decode<Status>(command("status").stdout) }

// The rows that `list` prints under its header.
pub fn listed(options: Str = "") -> List<Text> {
  result = command("list {options}")
  lines = result.stdout.lines().map(line => copy line)
  expect result.exit_code == 0 and result.stderr == ""
  expect lines.first() == "incident,at,build,layer,state,gaps,bytes,kept,causes,note"
  lines[1..]
}

// Each incident's `kept` and `note`.
pub fn marks() -> List<Text> {
  listed().map(row => row.split(',').list()[7..].join(",").replace(",operator ,", " "))
}
