// Tells the volunteer what their answers have shown, and what a change of answer withdraws.
import unicode
import ./readings
import ./reasoning { Answers }
import ./rulebook { Rulebook }

// Returns a phrase for each fact that the answers decide, and for the verdict.
fn conclusions(book: Rulebook, answers: Answers) -> List<Text> {
  var found = List<Text>()
  findings = reasoning.work_out(book, answers)
  for at, fact in book.facts {
    is_otherwise = fact.rules.any(rule => rule.conditions.is_empty())
    if findings.status(at) == :undecided or is_otherwise { continue }
    found.push("{fact.name} {findings.status(at).phrase}")
  }

  if reasoning.next_step(book, answers) is :verdict(winner) {
    found.push("the verdict is {book.facts[book.outcomes[winner].fact].name}")
  }

  found
}

pub fn so_far(book: Rulebook, answers: Answers) -> Text {
  if answers.is_empty() { return "You haven't answered anything yet.\n" }
  rows: List<List<Text>> = answers.map((at, answer) => {
    check = book.checks[at]
    ["  {check.name}", readings.show(check.scale, answer), copy check.question]
  })

  found = conclusions(book, answers)
  "Your answers:\n{unicode.format_table(rows, [])}{section("What follows:", found)}"
}

// Describes how the answer to one check was changed or taken back.
pub fn revision(at: Size, book: Rulebook, before: Answers, after: Answers) -> Text {
  check = book.checks[at]
  was = readings.show(check.scale, before[at])
  var text = if after.get(at) is some(answer) {
    "Changed {check.name} from {was} to {readings.show(check.scale, answer)}."
  } else {
    "Took back {check.name}, which was {was}."
  }

  if before.size > 1 {
    text.add(" Kept your {(before.size - 1).with_noun("other answer", "other answers")}.")
  }

  standing = Set.of(conclusions(book, after))
  withdrawn = conclusions(book, before).filter(conclusion => not standing.has(conclusion))
  "{text}\n{section("Withdrawn:", withdrawn)}"
}

fn section(title: Str, lines: [Text]) -> Text {
  if lines.is_empty() { "" } else { "{title}\n  {lines.join("\n  ")}\n" }
}
