// The folder of records, which has a file for each laptop.
import file_changes { Snapshot }
import io
import ./interview { Interview }
import ./records { Record }

pub fn is_tag(text: Str) -> Bool {
  1 <= text.size <= 40 and text.bytes.all(c => c is 'a'..='z' | 'A'..='Z' | '0'..='9' | '-' | '_')
}

// Why a laptop can't be read, opened or saved.
pub data Problem { message: Text }

fn record_path(folder: Path, tag: Str) -> Path { "{folder}/{tag}.answers" }

// Returns the tags of the laptops that have a file.
pub fn tags(folder: Path) -> List<Text> {
  io.list_names(folder).filter_map(name => {
    tag = try name.strip_suffix(".answers")
    if is_tag(tag) and tag == tag.lower_ascii() { "{tag}" } else { none }
  })
}

// Returns none if the laptop has no record. This needs no lock, since a save replaces the whole
// file at once.
pub fn read(folder: Path, tag: Str) -> Record? {
  path = record_path(folder, tag)
  parse(path, try file_changes.snapshot(path).bytes)
}

fn parse(path: Path, file: [u8]) -> Record {
  records.parse(file) catch records.BadLine(bad) {
    fail Problem { message: "{path.display()}:{bad.number}: {bad.message}" }
  }
}

// A laptop that this run has open. No other run can open it until this is dropped, or the run ends.
// The lock doesn't keep an editor or a restore out, so `seen` has the record's file as this run
// last read or saved it.
pub type Laptop {
  lock: io.File,
  tag: Text,
  path: Path,
  seen: Snapshot,
  pub readonly record: Record,
}

// A laptop that has no record begins with `given`. Any other keeps what it has, even if that's
// nothing, since its given answers may have been changed or taken back.
pub fn open(folder: Path, tag: Str, take given: Record) -> Laptop {
  // Otherwise another run could save an answer that this one's copy of the record doesn't have.
  claim before file_changes.snapshot(_, _) { io.File.lock returned _ }

  // Opening a laptop never overwrites its record, and never saves without the lock.
  claim before Laptop.save(laptop) {
    laptop.seen.bytes is none and last file_changes.snapshot returned found and found.bytes is none
  }

  io.make_folders(folder)

  // The lock has a file of its own, since each save puts a new file in the record's place. It's
  // never removed, or two runs could lock different files. `io.lock` would make it private to one
  // user, and this way it has the same permissions as the record.
  lock = io.open_to_write("{folder}/.{tag}.lock", durable: false)
  lock.lock(0s) catch io.Error { reason: :busy, .. } {
    fail Problem { message: "laptop {tag} is already open in another terminal" }
  }

  path = record_path(folder, tag)
  seen = file_changes.snapshot(path)
  if seen.bytes is some(file) {
    return Laptop { lock, tag, path, seen, record: parse(path, file) }
  }

  var laptop = Laptop { lock, tag, path, seen, record: given }
  if not laptop.record.words.is_empty() { laptop.save() }
  laptop
}

// Saves what the latest line did to the answers, if anything.
pub fn Laptop.keep(edit self, interview: Interview) {
  if @record.catch_up(interview.book, interview.answers) { @save() }
}

fn Laptop.save(edit self) {
  // A save replaces only what this run last read or saved, and putting that back only what the save
  // wrote.
  spec was = old self
  claim before Snapshot.replace_if_unchanged(expected, _, file, _) {
    (expected == was.seen and file == was.record.text().bytes)
      or (expected.bytes == was.record.text().bytes and was.seen.bytes == file)
  }

  claim before Snapshot.remove_if_unchanged(expected, _) {
    expected.bytes == was.record.text().bytes and was.seen.bytes is none
  }

  claim if succeeds { @seen.bytes == was.record.text().bytes }

  // No failure to save is swallowed.
  claim if succeeds {
    Snapshot.replace_if_unchanged returned _ and Snapshot.replace_if_unchanged never failed
  }

  // The save compares them too, but may fail before it does. Another run's identical answer would
  // then be taken for this one's, and put back.
  found = file_changes.snapshot(@path) catch e {
    if e.reason is :changed | :is_folder | :not_folder | :not_file { fail @changed() }
    fail Problem { message: "that wasn't saved: {e}" }
  }

  if found != @seen { fail @changed() }

  file = @record.text().into_bytes()
  saved = Snapshot { bytes: file }
  @seen.replace_if_unchanged(@path, file) catch e {
    if e.reason is :changed { fail @changed() }
    put_back(@path, @seen, saved) catch _ {
      fail Problem { message: "that may or may not have been saved: {e}" }
    }

    fail Problem { message: "that wasn't saved: {e}" }
  }

  @seen = saved
}

fn Laptop.changed(self) -> Problem {
  Problem {
    message: "laptop {@tag}'s record changed during this run, so that line wasn't saved: "
      + "open it again to carry on",
  }
}

// A save can fail at its last sync, when the new file is already in place. This is as careful as
// any other save, since a quicker one could lose all the earlier answers to a power cut.
fn put_back(path: Path, before: Snapshot, saved: Snapshot) {
  if file_changes.snapshot(path) == before { return }
  if before.bytes is some(file) {
    saved.replace_if_unchanged(path, file)
  } else {
    saved.remove_if_unchanged(path)
  }
}
