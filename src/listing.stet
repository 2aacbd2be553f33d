// Says where each laptop on record stands.
import ./reasoning
import ./reasons
import ./records { Record }
import ./rulebook { Rulebook }

table Group    | heading: Str {
  for_repairer | "For a repairer"
  unfinished   | "Not finished"
  decided      | "Decided"
  unreadable   | "Unreadable"
}

pub type Entry { tag: Text, group: Group, detail: Text? }

pub fn judge(tag: Str, record: Record, book: Rulebook) -> Entry {
  // A laptop is in the group of the step that opening it would begin with.
  claim match reasoning.next_step(book, record.answers(book)) {
    :no_verdict => result.group == :for_repairer
    :ask(_) => result.group == :unfinished
    :verdict(_) => result.group == :decided
  }

  answers = record.answers(book)
  match reasoning.next_step(book, answers) {
    :no_verdict => Entry { tag, group: :for_repairer, detail: reasons.hold_up(book, answers) }
    :ask(check) => Entry { tag, group: :unfinished, detail: "next is {book.checks[check].name}" }
    :verdict(outcome) => Entry { tag, group: :decided, detail: book.outcome_name(outcome) }
  }
}

pub fn unreadable(tag: Str) -> Entry { Entry { tag, group: :unreadable, detail: none } }

pub fn render(entries: [Entry]) -> Text {
  if entries.is_empty() { return "No laptops on record.\n" }
  var text = ""
  for group in Group.all {
    members = entries.filter(entry => entry.group == group).sorted_by(entry => entry.tag[..])
    if not members.is_empty() { text.add("{group.heading}:\n") }
    for entry in members {
      text.add(
        if entry.detail is some(detail) { "  {entry.tag}: {detail}\n" } else { "  {entry.tag}\n" }
      )
    }
  }

  text
}
