// Keeps the current build on disk, so that it outlasts the daemon. This has a task of its own,
// since the writer may be busy for longer than a new build can wait.
import tasks
import ./folder { Folder, SavedBuild }
import ./station { Live }

const poll_interval = 100ms

// Returns none if that's unknown, which mustn't keep faults from being recorded.
pub fn load(files: Folder) -> SavedBuild? {
  files.read_build() catch e {
    Log.line("can't read the saved build, so starting with none: {e}")
    none
  }
}

// Saves each new build, until the station has stopped and its last build is saved. Returns false if
// it's canceled before that.
pub fn save_changes(files: Folder, loaded: SavedBuild?) -> Bool {
  var on_disk = loaded, problem: Text? = none
  loop {
    wanted = SavedBuild { build: Live.current_build() }
    if Live.was_told_build() and on_disk != wanted {
      {
        files.save_build(wanted)
        on_disk = wanted
        problem = none
      } catch e {
        // A save that failed may have replaced the file all the same.
        on_disk = none
        if problem != "{e}" { Log.line("can't save the build, and will keep trying: {e}") }
        problem = "{e}"
      }

      Live.set_disk_problem(:build, problem)
    } else if Live.is_stopped() {
      return true
    }

    if tasks.sleep(poll_interval) is not :woke { return false }
  }
}
