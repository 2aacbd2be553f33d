// Says where each laptop on record stands.
import ./impasse
import ./reasoning { Answers }
import ./records { Record }
import ./rulebook { Rulebook }
import ./sections { section }

table Group    | heading: Str {
  for_repairer | "For a repairer"
  unfinished   | "Not finished"
  decided      | "Decided"
  unreadable   | "Unreadable"
}

pub type Entry { tag: Text, group: Group, detail: Text? }

pub fn judge(tag: Str, record: Record, book: Rulebook) -> Entry {
  // A laptop is in the group of the step that opening it would begin with.
  claim match reasoning.next_step(book, record.answers(book)) {
    :no_verdict => result.group == :for_repairer
    :ask(_) => result.group == :unfinished
    :verdict(_) => result.group == :decided
  }

  answers = record.answers(book)
  match reasoning.next_step(book, answers) {
    :no_verdict => Entry { tag, group: :for_repairer, detail: hold_up(book, answers) }
    :ask(check) => Entry { tag, group: :unfinished, detail: "next is {book.checks[check].name}" }
    :verdict(outcome) => Entry { tag, group: :decided, detail: book.outcome_name(outcome) }
  }
}

// Says in a few words why there's no verdict.
fn hold_up(book: Rulebook, answers: Answers) -> Text {
  stuck = impasse.find(reasoning.work_out(book, answers)) else return "every outcome is ruled out"
  "couldn't tell {stuck.unknowns.join(", ")}"
}

pub fn unreadable(tag: Str) -> Entry { Entry { tag, group: :unreadable, detail: none } }

fn Entry.line(self) -> Text {
  if @detail is some(detail) { "{@tag}: {detail}" } else { @tag }
}

pub fn render(entries: [Entry]) -> Text {
  if entries.is_empty() { return "No laptops on record.\n" }
  var text = ""
  for group in Group.all {
    members = entries.filter(entry => entry.group == group).sorted_by(entry => entry.tag[..])
    text.add(section(group.heading, members.map(entry => entry.line())))
  }

  text
}
