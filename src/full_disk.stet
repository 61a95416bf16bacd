// Gets a write through when the file system itself is full, whatever is left of the disk budget.
import io
import ./folder { Folder }

// Gives up routine files until the write goes through. It gives up no incident, since whatever
// filled the disk could go on to take that space too.
pub fn despite_full_disk<T: Owned, E>(folder: Folder, write: fn() -> T fails E | io.Error) -> T {
  loop {
    return write() catch io.Error(e) {
      if e.reason is not :full { fail e }
      oldest = folder.list(:routine).first() else fail e
      folder.remove(:routine, oldest.id)
      continue
    }
  }
}
