// Words the two ways that an interview can end.
import ./impasse
import ./meaning { shows_verdict }
import ./notes
import ./readings
import ./reasoning { Answers, Findings }
import ./reasons { Reason, is_true_reason }
import ./rulebook { Condition, Rule, Rulebook }
import ./sections { section }

pub fn verdict(book: Rulebook, answers: Answers, winner: Size) -> Text {
  proved require shows_verdict(book, answers, :already, winner)

  findings = reasoning.work_out(book, answers)
  summary = "Verdict: {book.outcome_name(winner)}\n{book.outcomes[winner].advice}"
  ending(summary, reasons.for_verdict(winner, findings), findings)
}

pub fn no_verdict(book: Rulebook, answers: Answers) -> Text {
  findings = reasoning.work_out(book, answers)
  standing = if impasse.find(findings) is some(stuck) {
    "Still possible: {stuck.possible.join(", ")}\nYou couldn't tell: {stuck.unknowns.join(", ")}"
  } else {
    "Every outcome is ruled out."
  }

  ending("No verdict: ask a repairer.\n{standing}", reasons.for_no_verdict(findings), findings)
}

// Every ending has a summary, then the notes that its reasons leave out, and then the reasons.
fn ending(summary: Str, gathered: [Reason], findings: Findings) -> Text {
  proved require findings.is_complete()
  proved require every reason in gathered {
    is_true_reason(findings.book, findings.answers, reason)
  }

  found = notes.also_found(gathered, findings).map(rule => note_line(rule, " holds"))
  doubted = notes.not_ruled_out(findings).map(doubt => {
    names = doubt.checks.map(check => copy findings.book.checks[check].name)
    note_line(doubt.rule, ", since you couldn't tell {names.join(", ")}")
  })

  var text = "{summary}\n\n"
  for list in [section("Also found", found), section("Not ruled out", doubted)] {
    if not list.is_empty() { text.add("{list}\n") }
  }

  text + render(gathered, findings)
}

// `why` follows the line's number, and says why the rule is listed.
fn note_line(rule: Rule, why: Str) -> Text {
  note = rule.note else panic("only a rule with a note is listed")
  "Line {rule.line}{why}. {note}"
}

fn render(gathered: [Reason], findings: Findings) -> Text {
  proved require every reason in gathered {
    is_true_reason(findings.book, findings.answers, reason)
  }

  var text = "Reasons:\n"
  for reason in gathered {
    fact = findings.book.facts[reason.fact]
    text.add("  {fact.name} {reason.status.phrase}")
    if fact.has_otherwise() { text.add(", as no other outcome does") }
    text.add(if reason.note is some(note) { ". {note}\n" } else { ".\n" })
    for ground in reason.grounds {
      link = if ground.is_met { "and" } else { "but" }
      found = evidence(ground.condition, findings)
      text.add("    Line {ground.line} needs {ground.condition.text}, {link} {found}.\n")
    }
  }

  text
}

fn evidence(condition: Condition, findings: Findings) -> Text {
  // The volunteer is never said to have answered what they weren't asked, or couldn't tell.
  claim if condition.subject is :check(check, _) {
    match findings.answers.get(check) {
      none => result == "it wasn't checked"
      some(:cant_tell) => result == "you couldn't tell"
      some(answer) =>
        result == "you answered {readings.show(findings.book.checks[check].scale, answer)}"
    }
  }

  book = findings.book
  match condition.subject {
    :fact(fact) => "{book.facts[fact].name} {findings.status(fact).phrase}"
    :check(check, _) => match findings.answers.get(check) {
      none => "it wasn't checked"
      some(:cant_tell) => "you couldn't tell"
      some(answer) => "you answered {readings.show(book.checks[check].scale, answer)}"
    }
  }
}
