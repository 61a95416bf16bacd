// faultbox holds a printer's recent sensor records in memory, and saves those around each fault.
import cli
import error
import io
import json
import settings
import ./archive { Archive }
import ./client
import ./config { Config, Name }
import ./daemon
import ./folder { Folder }
import ./incident_numbers
import ./keeper { Keeper }
import ./listing
import ./protocol
import ./records { Layer }
import ./recovery
import ./summaries

// Saved files are only removed, cut or moved by these functions, whose own claims say when.
claim never uses Folder.remove except [
  Archive.add_records,
  Archive.add_samples,
  incident_numbers.reserve,
  incident_numbers.give_up,
  recovery.recover,
  Keeper.answer_keep,
  Keeper.answer_release,
  Keeper.answer_discard,
  summaries.save_own,
]

claim never uses Folder.write_records except [Archive.add_records, recovery.recover]

claim never uses Folder.set_aside except [
  Archive.add_records,
  incident_numbers.give_up,
  recovery.recover,
]

claim never uses io.remove except [Folder.remove, Folder.prepare]

// There's no third way to save a summary.
claim never uses Folder.save_summary except [summaries.rewrite]
claim never uses Folder.save_own_summary except [summaries.save_own]

// Saves the sensor records from the moments before and after a fault.
data Options {
  dir: cli.File,  // the daemon's folder, which has its socket and all that it saves
  command: Command,
}

type Command =
  | serve(Serve)                            // run the daemon
  | feed(channel: Word, Feed)               // send a reader's records, from standard input
  | build(name: Text?)                      // say which build is being printed, or that none is
  | layer(number: Layer)                    // say which powder layer is being printed
  | trigger(note: Text)                     // save the moments around now
  | status                                  // show what the daemon is holding
  | list(Filter)                            // print the saved incidents as CSV
  | keep(incident: Size, note: List<Text>)  // protect an incident's records from being discarded
  | release(incident: Size)                 // stop protecting them
  | discard(incident: Size)                 // remove an incident's records, but not its summary

data Serve {
  config: cli.File,  // a JSON file of channels, thresholds and limits
}

data Feed {
  run: Word?,  // go on with the numbering of an earlier feed that had this name
}

data Filter {
  build: Text?,  // only the incidents that have a trigger in this build
}

type Word = Text where it.size > 0 and not it.bytes.any(byte => byte.is_space()), "must be one word"

Options is cli.Cli { dir as "-d --dir DIR", command as "COMMAND" }
Serve is cli.Cli { config as "--config FILE" }
Feed is cli.Cli { run as "--run NAME" }
Filter is cli.Cli { build as "--build NAME" }

fn run(dir: Path, command: Command) -> u8 {
  match command {
    :serve(options) => {
      config = settings.json_file<Config>(options.config.path()) catch e {
        return io.report(2, "faultbox: {e}")
      }

      daemon.serve(dir, config)
    }
    :feed(channel, options) => client.feed(dir, channel, options.run)
    :build(name) => {
      // On a line, a blank name would pass for none.
      error.check(name is not some(given) or Name.of(given) is not none, protocol.build_name_rule)
      _ = client.ask(dir, "build {name else ""}")
    }
    :layer(number) => _ = client.ask(dir, "layer {number}")
    :trigger(note) => Console.print(client.ask(dir, "trigger {note}"))
    :status => Console.print(json.pretty(client.ask(dir, "status")))
    :list(filter) => listing.print(dir, filter.build)
    :keep(incident, note) => client.ask_to_save(dir, "keep {incident} {note.join(" ")}")
    :release(incident) => client.ask_to_save(dir, "release {incident}")
    :discard(incident) => client.ask_to_save(dir, "discard {incident}")
  }

  0
}

fn main() -> u8 {
  options = cli.read<Options>("faultbox") catch e { return cli.report(e) }
  run(options.dir.path(), options.command) catch e { io.report(1, "faultbox: {e}") }
}
