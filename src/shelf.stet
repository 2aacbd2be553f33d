// The folder of records, which has a file for each laptop.
import file_changes { Snapshot }
import io
import ./interview { Interview }
import ./records { Record }
import ./tracked_file { MaybeSaved, TrackedFile }

pub fn is_tag(text: Str) -> Bool {
  1 <= text.size <= 40 and text.bytes.all(c => c is 'a'..='z' | 'A'..='Z' | '0'..='9' | '-' | '_')
}

// Why a laptop can't be read, opened or saved.
pub data Problem { message: Text }

pub Problem is Shown {
  fn text(self) -> Text { @message }
}

// Returns the tags of the laptops that have a file.
pub fn tags(folder: Path) -> List<Text> {
  io.list_names(folder).filter_map(name => {
    tag = try name.strip_suffix(".answers")
    if is_tag(tag) and tag == tag.lower_ascii() { "{tag}" } else { none }
  })
}

// Returns the laptop's file, and the record that it holds, which is none if there's no such file.
fn fetch(folder: Path, tag: Str) -> (TrackedFile, Record?) {
  file = tracked_file.read("{folder}/{tag}.answers")
  bytes = file.seen.bytes else return (file, none)
  record = records.parse(bytes) catch records.BadLine(bad) {
    fail Problem { message: "{file.path.display()}:{bad.number}: {bad.message}" }
  }

  (file, record)
}

// Returns none if the laptop has no record. This needs no lock, since a save replaces the whole
// file at once.
pub fn read(folder: Path, tag: Str) -> Record? {
  (_, record) = fetch(folder, tag)
  record
}

// A laptop that this run has open. No other run can open it until this is dropped, or the run ends.
pub type Laptop {
  lock: io.File,
  pub readonly tag: Text,
  pub readonly record: Record,  // The answers, which each save writes out.
  file: TrackedFile,            // Where they go. Its bytes serve only to notice another's change.
}

// A laptop that has no record begins with `given`. Any other keeps what it has, even if that's
// nothing, since its given answers may have been changed or taken back.
pub fn open(folder: Path, tag: Str, take given: Record) -> Laptop {
  // Otherwise another run could save an answer that this one's copy of the record doesn't have.
  claim before file_changes.snapshot(_, _) { io.File.lock returned _ }

  // Opening a laptop never overwrites its record, and never saves without the lock.
  claim before Laptop.save(laptop) {
    laptop.file.seen.bytes is none
      and last file_changes.snapshot returned found
      and found.bytes is none
  }

  io.make_folders(folder)

  // The lock has a file of its own, since each save puts a new file in the record's place. It's
  // never removed, or two runs could lock different files. `io.lock` would make it private to one
  // user, and this way it has the same permissions as the record.
  lock = io.open_to_write("{folder}/.{tag}.lock", durable: false)
  lock.lock(0s) catch io.Error { reason: :busy, .. } {
    fail Problem { message: "laptop {tag} is already open in another terminal" }
  }

  (file, saved) = fetch(folder, tag)
  if take saved is some(record) { return Laptop { lock, tag, record, file } }

  var laptop = Laptop { lock, tag, record: given, file }
  if not laptop.record.words.is_empty() { laptop.save() }
  laptop
}

// Saves what the latest line did to the answers, if anything.
pub fn Laptop.keep(edit self, interview: Interview) {
  if @record.catch_up(interview.book, interview.answers) { @save() }
}

fn Laptop.save(edit self) {
  // A save replaces only what this run last read or saved, and putting that back only what the save
  // wrote.
  spec was = old self
  claim before Snapshot.replace_if_unchanged(expected, _, bytes, _) {
    (expected == was.file.seen and bytes == was.record.text().bytes)
      or (expected.bytes == was.record.text().bytes and was.file.seen.bytes == bytes)
  }

  claim before Snapshot.remove_if_unchanged(expected, _) {
    expected.bytes == was.record.text().bytes and was.file.seen.bytes is none
  }

  claim if succeeds { @file.seen.bytes == was.record.text().bytes }

  // No failure to save is swallowed.
  claim if succeeds {
    Snapshot.replace_if_unchanged returned _ and Snapshot.replace_if_unchanged never failed
  }

  @file.replace(@record.text().into_bytes()) catch failure {
    fail Problem {
      message: match failure {
        io.Error { reason: :changed, .. } =>
          "laptop {@tag}'s record changed during this run, so that line wasn't saved: "
            + "open it again to carry on"
        io.Error(e) => "that wasn't saved: {e}"
        MaybeSaved(e) => "that may or may not have been saved: {e.cause}"
      },
    }
  }
}
