// Runs the real main as a daemon on a simulated machine. The scripts in test/ use a real one.
import server/scenarios { HostProcess, start_command, wait, write_file }
import /src/main

// What goes in the config file. A setting that's none is left out, and so gets its default.
pub data Settings {
  before_ms: Int,
  after_ms: Int,
  channels: Text,  // as JSON
  sample_every_ms: Int? = none,
  memory: Text? = none,
  disk: Text? = none,
}

// Oxygen trips at 100, and both channels have the default limit on silence.
pub const long_windows = Settings {
  before_ms: 2000,
  after_ms: 1000,
  channels: `[{"name": "oxygen", "thresholds": [{"trip": 100, "recover": 90}]}, {"name": "laser"}]`,
}

// Oxygen trips at 1000, and no channel has a limit on silence.
pub const short_windows = Settings {
  before_ms: 300,
  after_ms: 200,
  channels: `
    [{"name": "oxygen", "thresholds": [{"trip": 1000, "recover": 800}], "silence_ms": null},
     {"name": "pd1", "silence_ms": null},
     {"name": "door", "silence_ms": null}]
    `,
}

pub const half_second_windows = Settings { ..short_windows, before_ms: 500, after_ms: 500 }

pub const only_o2 = Settings {
  ..short_windows,
  channels: `[{"name": "o2", "thresholds": [{"trip": 1000, "recover": 800}], "silence_ms": null}]`,
}

// The next daemon to start reads this.
pub fn write_config(settings: Settings) {
  var members = "\"before_ms\": {settings.before_ms}, \"after_ms\": {settings.after_ms}"
  if settings.sample_every_ms is some(ms) { members.add(", \"sample_every_ms\": {ms}") }
  if settings.memory is some(size) { members.add(", \"memory\": \"{size}\"") }
  if settings.disk is some(size) { members.add(", \"disk\": \"{size}\"") }
  write_file("printer.json", "\{{members}, \"channels\": {settings.channels}}")
}

// Runs a scene on a fresh machine, where no daemon has started yet.
pub fn with_machine(settings: Settings, scene: fn()) {
  scenarios.run(main.main, autostart: false, () => {
    write_config(settings)
    scene()
  })
}

pub fn with_daemon(settings: Settings, scene: fn(HostProcess)) {
  with_machine(settings, () => scene(start_daemon()))
}

// Starts one of faultbox's commands, and doesn't wait for it.
pub fn start(arguments: Str) -> HostProcess { start_command("--dir box {arguments}") }

// Gives the daemon that long to listen, and to recover from any crash.
pub fn start_daemon(ready_in: Duration = 500ms) -> HostProcess {
  process = start("serve --config printer.json")
  wait(ready_in)
  process
}

pub fn stop(process: HostProcess) {
  process.signal(:term)
  expect process.wait_for_exit(5s) == 0
}

// What becomes of a daemon whose disk has failed.
pub type Ending = goes_on | kill | power_loss
