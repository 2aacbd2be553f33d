// Says where each laptop on record stands.
import io
import ./exit_codes
import ./impasse
import ./reasoning { Answers }
import ./records { Record }
import ./rulebook { Rulebook }
import ./sections { section }
import ./shelf

table Group    | heading: Str {
  for_repairer | "For a repairer"
  unfinished   | "Not finished"
  decided      | "Decided"
  unreadable   | "Unreadable"
}

type Entry { tag: Text, group: Group, detail: Text? }

// Returns the exit code. A record that can't be read is reported, and the rest are still listed.
pub fn print(book: Rulebook, folder: Path) -> u8 {
  claim never uses files except [files.read]

  var entries = List<Entry>(), exit_code = exit_codes.ok
  for tag in shelf.tags(folder) {
    saved = shelf.read(folder, tag) catch failure {
      exit_code = exit_codes.report("{failure}")
      entries.push(Entry { tag, group: :unreadable, detail: none })
      continue
    }

    if saved is some(record) and not record.words.is_empty() {
      entries.push(judge(tag, record, book))
    }
  }

  io.write_stdout(render(entries))
  exit_code
}

fn judge(tag: Str, record: Record, book: Rulebook) -> Entry {
  // A laptop is in the group of the step that opening it would begin with.
  claim match reasoning.next_step(book, record.answers(book)) {
    :no_verdict => result.group == :for_repairer
    :ask(_) => result.group == :unfinished
    :verdict(_) => result.group == :decided
  }

  answers = record.answers(book)
  match reasoning.next_step(book, answers) {
    :no_verdict => Entry { tag, group: :for_repairer, detail: hold_up(book, answers) }
    :ask(check) => Entry { tag, group: :unfinished, detail: "next is {book.checks[check].name}" }
    :verdict(outcome) => Entry { tag, group: :decided, detail: book.outcome_name(outcome) }
  }
}

// Says in a few words why there's no verdict.
fn hold_up(book: Rulebook, answers: Answers) -> Text {
  stuck = impasse.find(reasoning.work_out(book, answers)) else return "every outcome is ruled out"
  "couldn't tell {stuck.unknowns.join(", ")}"
}

fn Entry.line(self) -> Text {
  if @detail is some(detail) { "{@tag}: {detail}" } else { @tag }
}

fn render(entries: [Entry]) -> Text {
  if entries.is_empty() { return "No laptops on record.\n" }
  var text = ""
  for group in Group.all {
    members = entries.filter(entry => entry.group == group).sorted_by(entry => entry.tag[..])
    text.add(section(group.heading, members.map(entry => entry.line())))
  }

  text
}
