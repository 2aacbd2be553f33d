// The folder of records, which has a file for each laptop.
import io
import ./interview { Interview }
import ./records { Record }

pub fn is_tag(text: Str) -> Bool {
  1 <= text.size <= 40 and text.bytes.all(c => c is 'a'..='z' | 'A'..='Z' | '0'..='9' | '-' | '_')
}

// Why a laptop can't be read, opened or saved.
pub data Problem { message: Text }

fn record_path(folder: Path, tag: Str) -> Path { "{folder}/{tag}.answers" }

// Returns the tags of the laptops that have a file.
pub fn tags(folder: Path) -> List<Text> {
  io.list_names(folder).filter_map(name => {
    tag = try name.strip_suffix(".answers")
    if is_tag(tag) and tag == tag.lower_ascii() { "{tag}" } else { none }
  })
}

fn contents(path: Path) -> List<u8>? {
  io.read(path) catch io.Error { reason: :missing, .. } { none }
}

// Returns none if the laptop has no record. This needs no lock, since a save replaces the whole
// file at once.
pub fn read(folder: Path, tag: Str) -> Record? {
  path = record_path(folder, tag)
  records.parse(try contents(path)) catch records.BadLine(bad) {
    fail Problem { message: "{path.display()}:{bad.number}: {bad.message}" }
  }
}

// A laptop that this run has open. No other run can open it until this is dropped, or the run ends.
pub type Laptop { lock: io.File, path: Path, pub readonly record: Record }

// A laptop that has no record begins with `given`. Any other keeps what it has, even if that's
// nothing, since its given answers may have been changed or taken back.
pub fn open(folder: Path, tag: Str, take given: Record) -> Laptop {
  // Otherwise another run could save an answer that this one's copy of the record doesn't have.
  claim before read(_, _) { io.File.lock returned _ }

  // Opening a laptop never overwrites its record, and never saves without the lock.
  claim before save(_, _) { last read returned none }

  io.make_folders(folder)

  // The lock has a file of its own, since each save puts a new file in the record's place. It's
  // never removed, or two runs could lock different files. `io.lock` would make it private to one
  // user, and this way it has the same permissions as the record.
  lock = io.open_to_write("{folder}/.{tag}.lock", durable: false)
  lock.lock(0s) catch io.Error { reason: :busy, .. } {
    fail Problem { message: "laptop {tag} is already open in another terminal" }
  }

  path = record_path(folder, tag)
  if read(folder, tag) is some(record) { return Laptop { lock, path, record } }
  if not given.words.is_empty() { save(path, given) }
  Laptop { lock, path, record: given }
}

// Saves what the latest line did to the answers, if anything.
pub fn Laptop.keep(edit self, interview: Interview) {
  if @record.catch_up(interview.book, interview.answers) { save(@path, @record) }
}

fn save(path: Path, record: Record) {
  // No failure to save is swallowed.
  claim if succeeds { io.save returned _ and io.save never failed }

  before = contents(path)
  io.save(path, record.text()) catch e {
    put_back(path, before) catch _ {
      fail Problem { message: "that may or may not have been saved: {e}" }
    }

    fail Problem { message: "that wasn't saved: {e}" }
  }
}

// A save can fail at its last sync, when the new file is already in place. This is as careful as
// any other save, since a quicker one could lose all the earlier answers to a power cut.
fn put_back(path: Path, before: List<u8>?) {
  if contents(path) == before { return }
  if before is some(file) { io.save(path, file) } else { io.remove(path) }
}
