// Explains how an interview ended, from the outcomes back to the answers.
import ./readings
import ./reasoning { Answers, Findings, Status }
import ./rulebook { Condition, Rule, Rulebook }

// A condition that helps to explain a fact's status, and the line of its rule.
data Ground { line: Int, condition: Condition, is_met: Bool }

data Reason { fact: Size, status: Status, note: Text?, grounds: List<Ground> }

pub fn verdict(book: Rulebook, answers: Answers, winner: Size) -> Text {
  outcome = book.outcomes[winner]
  roots = [outcome.fact] + book.outcomes[..winner].map(above => above.fact)
  findings = reasoning.work_out(book, answers)
  text = render(gather(roots, findings), findings)
  "Verdict: {book.facts[outcome.fact].name}\n{outcome.advice}\n\n{text}"
}

pub fn no_verdict(book: Rulebook, answers: Answers) -> Text {
  findings = reasoning.work_out(book, answers)
  outcomes = book.outcomes.map(outcome => outcome.fact)

  // An outcome that can't be ruled out stands in the way of those below it, so they need no
  // reasons.
  reasons = gather(up_to(outcomes, fact => findings.facts[fact].to_fail == :blocked), findings)
  possible = up_to(outcomes, fact => findings.facts[fact].status() == :holding)
    .filter(fact => findings.facts[fact].status() != :failed)
    .map(fact => copy book.facts[fact].name)

  var text = "No verdict: ask a repairer.\n"
  if possible.is_empty() {
    text.add("Every outcome is ruled out.\n")
  } else {
    unknown = cited_checks(reasons).filter(check => answers.get(check) == :cant_tell)
    text.add("Still possible: {possible.join(", ")}\n")
    text.add("You couldn't tell: {unknown.map(check => copy book.checks[check].name).join(", ")}\n")
  }

  "{text}\n{render(reasons, findings)}"
}

// Returns the facts up to and including the first that `is_last`, or all of them.
fn up_to(facts: [Size], is_last: fn(Size) -> Bool) -> List<Size> {
  last = facts.find_where(is_last) else return copy facts
  copy facts[..last + 1]
}

// Returns a reason for each root and for each fact that a reason mentions, just once each.
fn gather(roots: [Size], findings: Findings) -> List<Reason> {
  var reasons = List<Reason>(), pending = roots.reversed(), seen = Set<Size>()
  while pending.pop() is some(fact) {
    if seen.has(fact) { continue }
    seen.add(fact)
    reason = reason_for(fact, findings)
    for ground in reverse reason.grounds {
      if ground.condition.subject is :fact(inner) { pending.push(inner) }
    }

    reasons.push(reason)
  }

  reasons
}

// One rule is enough to show that a fact holds. Otherwise each of its rules needs explaining.
fn reason_for(fact: Size, findings: Findings) -> Reason {
  rules = findings.book.facts[fact].rules
  status = findings.facts[fact].status()
  if rules.first_where(rule => findings.rule_way(rule, true) == :reached) is some(rule) {
    grounds = rule.conditions.map(condition => Ground { line: rule.line, condition, is_met: true })
    return Reason { fact, status, note: rule.note, grounds }
  }

  Reason { fact, status, note: none, grounds: rules.flat_map(rule => obstacles(rule, findings)) }
}

// Returns a condition that made the rule fail, or else all those that are undecided.
fn obstacles(rule: Rule, findings: Findings) -> List<Ground> {
  unmet = rule.conditions
    .filter(condition => findings.condition_way(condition, true) != :reached)
    .map(condition => Ground { line: rule.line, condition, is_met: false })
  failed = unmet.first_where(each => findings.condition_way(each.condition, false) == :reached)
  if failed is some(ground) { [ground] } else { unmet }
}

fn cited_checks(reasons: [Reason]) -> List<Size> {
  var checks = Set<Size>()
  for reason in reasons {
    for ground in reason.grounds {
      if ground.condition.subject is :check(check, _) { checks.add(check) }
    }
  }

  checks.keys()
}

fn render(reasons: [Reason], findings: Findings) -> Text {
  var text = "Reasons:\n"
  for reason in reasons {
    text.add("  {findings.book.facts[reason.fact].name} {reason.status.phrase}")
    if reason.grounds.is_empty() { text.add(", as no other outcome does") }
    text.add(if reason.note is some(note) { ". {note}\n" } else { ".\n" })
    for ground in reason.grounds {
      link = if ground.is_met { "and" } else { "but" }
      found = evidence(ground.condition, findings)
      text.add("    Line {ground.line} needs {ground.condition.text}, {link} {found}.\n")
    }
  }

  text
}

fn evidence(condition: Condition, findings: Findings) -> Text {
  book = findings.book
  match condition.subject {
    :fact(fact) => "{book.facts[fact].name} {findings.facts[fact].status().phrase}"
    :check(check, _) => match findings.answers.get(check) {
      none => "it wasn't checked"
      some(:cant_tell) => "you couldn't tell"
      some(answer) => "you answered {readings.show(book.checks[check].scale, answer)}"
    }
  }
}
