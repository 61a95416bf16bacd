// Runs the tasks that use the disk side by side, and gives them time to finish at shutdown.
import error
import semaphore
import tasks
import ./archive { Archive }
import ./backlog { Backlog }
import ./builds
import ./config { Config }
import ./folder { SavedBuild }
import ./incident_numbers
import ./keeper { Keeper }
import ./locks { Discards, Marks }
import ./station { Live }
import ./writer { Writer }

// How long the disk gets to take what's still in memory, after a signal to stop.
const shutdown_grace = 30s

const stopped = tasks.Notify.new()

// Returns once the station has stopped and everything is saved.
pub fn run(archive: Archive, config: Config, loaded: SavedBuild?) {
  with Marks = semaphore.Semaphore.new(1), Discards = semaphore.Semaphore.new(1) {
    (are_records_saved, is_build_saved, are_changes_saved) = tasks.race(
      () => tasks.all(
        () => save_records(archive, config),
        () => builds.save_changes(archive.folder, loaded),
        () => Keeper { folder: archive.folder, budget: config.disk_bytes() }.run(),
      ),
      () => {
        _ = stopped.wait_until(forever, () => Live.is_stopped())
        _ = tasks.sleep(shutdown_grace)
      },
      () => incident_numbers.watch(archive.folder),
    ).0

    error.check(are_records_saved, "stopped before the disk had taken every captured record")
    error.check(is_build_saved, "stopped before the disk had taken the build")
    error.check(are_changes_saved, "stopped in the middle of a keep, a release or a discard")
  }
}

// Returns false if it's canceled with records unsaved.
fn save_records(archive: Archive, config: Config) -> Bool {
  var saver = Writer.new(archive, config)
  saver.run() catch writer.GaveUp(_) { return false }
  true
}

// Tells the tasks that no more work will come, so that each returns once it has saved what's left.
pub fn wind_down() {
  Live.stop()
  Backlog.close()
  stopped.wake_all()
}
