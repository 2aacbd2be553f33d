// The folder of records, which has a file for each laptop.
import io
import ./interview { Interview }
import ./records { Record }

pub fn is_tag(text: Str) -> Bool {
  1 <= text.size <= 40 and text.bytes.all(c => c is 'a'..='z' | 'A'..='Z' | '0'..='9' | '-' | '_')
}

// A record that's refused, with its file and line.
pub data BadRecord { message: Text }

fn record_path(folder: Path, tag: Str) -> Path { "{folder}/{tag}.answers" }

fn read(path: Path) -> Record {
  file = io.read(path) catch io.Error { reason: :missing, .. } { return Record {} }
  records.parse(file) catch bad {
    fail BadRecord { message: "{path.display()}:{bad.number}: {bad.message}" }
  }
}

// A laptop that this run has open.
pub type Laptop { path: Path, pub readonly record: Record }

pub fn open(folder: Path, tag: Str) -> Laptop {
  io.make_folders(folder)
  path = record_path(folder, tag)
  Laptop { path, record: read(path) }
}

// Saves what the latest line did to the answers, if anything.
pub fn Laptop.keep(edit self, interview: Interview) {
  if @record.catch_up(interview.book, interview.answers) { io.save(@path, @record.text()) }
}
