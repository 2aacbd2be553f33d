// The folder of records, which has a file for each laptop.
import io
import ./interview { Interview }
import ./records { Record }

pub fn is_tag(text: Str) -> Bool {
  1 <= text.size <= 40 and text.bytes.all(c => c is 'a'..='z' | 'A'..='Z' | '0'..='9' | '-' | '_')
}

// Why a laptop can't be opened, when the disk isn't at fault.
pub data Refusal { message: Text }

fn record_path(folder: Path, tag: Str) -> Path { "{folder}/{tag}.answers" }

fn read(path: Path) -> Record {
  file = io.read(path) catch io.Error { reason: :missing, .. } { return Record {} }
  records.parse(file) catch bad {
    fail Refusal { message: "{path.display()}:{bad.number}: {bad.message}" }
  }
}

// A laptop that this run has open. No other run can open it until this is dropped, or the run ends.
pub type Laptop { lock: io.File, path: Path, pub readonly record: Record }

pub fn open(folder: Path, tag: Str) -> Laptop {
  io.make_folders(folder)

  // The lock has a file of its own, since each save puts a new file in the record's place. It's
  // never removed, or two runs could lock different files. `io.lock` would make it private to one
  // user, and this way it has the same permissions as the record.
  lock = io.open_to_write("{folder}/.{tag}.lock", durable: false)
  lock.lock(0s) catch io.Error { reason: :busy, .. } {
    fail Refusal { message: "laptop {tag} is already open in another terminal" }
  }

  path = record_path(folder, tag)
  Laptop { lock, path, record: read(path) }
}

// Saves what the latest line did to the answers, if anything.
pub fn Laptop.keep(edit self, interview: Interview) {
  if @record.catch_up(interview.book, interview.answers) { io.save(@path, @record.text()) }
}
