// A file that's replaced only while it's as this run last read or wrote it. A lock keeps other runs
// out, but not an editor or a restore.
import file_changes { Snapshot }
import io

pub type TrackedFile { pub readonly path: Path, pub readonly seen: Snapshot }

// A save failed, and so did putting the file back as it was.
pub data MaybeSaved { cause: io.Error }

pub fn read(path: Path) -> TrackedFile { TrackedFile { path, seen: file_changes.snapshot(path) } }

// Fails with `changed` if the file isn't as it was last seen. After any io.Error, this call has
// made no difference to the file.
pub fn TrackedFile.replace(edit self, take bytes: List<u8>) {
  // The library compares them too, but may fail before it does. Another run's identical bytes would
  // then be taken for this one's, and put back.
  if @has_changed() { fail io.error(@path, :changed) }

  saved = Snapshot { bytes }
  @seen.replace_if_unchanged(@path, bytes) catch e {
    if e.reason is not :changed {
      @put_back(saved) catch _ { fail MaybeSaved { cause: e } }
    }

    fail e
  }

  @seen = saved
}

fn TrackedFile.has_changed(self) -> Bool {
  found = file_changes.snapshot(@path) catch e {
    if e.reason is :is_folder | :not_folder | :not_file { return true }
    fail e
  }

  found != @seen
}

// A save can fail at its last sync, when the new file is already in place. This is as careful as
// any other save, since a quicker one could lose all that the file had to a power cut.
fn TrackedFile.put_back(self, saved: Snapshot) {
  if file_changes.snapshot(@path) == @seen { return }
  if @seen.bytes is some(bytes) {
    saved.replace_if_unchanged(@path, bytes)
  } else {
    saved.remove_if_unchanged(@path)
  }
}
