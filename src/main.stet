// faultbox holds a printer's recent sensor records in memory, and saves those around each fault.
import cli
import io
import settings
import ./config { Config }
import ./daemon

// Saves the sensor records from the moments before and after a fault.
data Options {
  dir: cli.File,  // the daemon's folder, which has its socket and all that it saves
  command: Command,
}

type Command =
  | serve(Serve)  // run the daemon

data Serve {
  config: cli.File,  // a JSON file of channels, thresholds and limits
}

Options is cli.Cli { dir as "-d --dir DIR", command as "COMMAND" }
Serve is cli.Cli { config as "--config FILE" }

fn main() -> u8 {
  options = cli.read<Options>("faultbox") catch e { return cli.report(e) }
  dir = options.dir.path()
  match options.command {
    :serve(serve) => {
      config = settings.json_file<Config>(serve.config.path()) catch e {
        return io.report(2, "faultbox: {e}")
      }

      daemon.serve(dir, config) catch e { return io.report(1, "faultbox: {e}") }
    }
  }

  0
}
