// Explains how an interview ended, from the outcomes back to the answers.
import ./readings
import ./reasoning { Answers, Status, Ways, condition_way, rule_way }
import ./rulebook { Condition, Rule, Rulebook }

// A condition that helps to explain a fact's status, and the line of its rule.
data Ground { line: Int, condition: Condition, is_met: Bool }

data Reason { fact: Size, status: Status, note: Text?, grounds: List<Ground> }

pub fn verdict(book: Rulebook, answers: Answers, winner: Size) -> Text {
  outcome = book.outcomes[winner]
  roots = [outcome.fact] + book.outcomes[..winner].map(above => above.fact)
  known = reasoning.work_out(book, answers)
  text = render(gather(roots, book, answers, known), book, answers, known)
  "Verdict: {book.facts[outcome.fact].name}\n{outcome.advice}\n\n{text}"
}

pub fn no_verdict(book: Rulebook, answers: Answers) -> Text {
  known = reasoning.work_out(book, answers)
  outcomes = book.outcomes.map(outcome => outcome.fact)

  // An outcome that can't be ruled out stands in the way of those below it, so they need no
  // reasons.
  reasons = gather(up_to(outcomes, fact => known[fact].to_fail == :blocked), book, answers, known)
  possible = up_to(outcomes, fact => known[fact].status() == :holding)
    .filter(fact => known[fact].status() != :failed)
    .map(fact => copy book.facts[fact].name)

  var text = "No verdict: ask a repairer.\n"
  if possible.is_empty() {
    text.add("Every outcome is ruled out.\n")
  } else {
    unknown = cited_checks(reasons).filter(check => answers.get(check) == :cant_tell)
    text.add("Still possible: {possible.join(", ")}\n")
    text.add("You couldn't tell: {unknown.map(check => copy book.checks[check].name).join(", ")}\n")
  }

  "{text}\n{render(reasons, book, answers, known)}"
}

// Returns the facts up to and including the first that `is_last`, or all of them.
fn up_to(facts: [Size], is_last: fn(Size) -> Bool) -> List<Size> {
  last = facts.find_where(is_last) else return copy facts
  copy facts[..last + 1]
}

// Returns a reason for each root and for each fact that a reason mentions, just once each.
fn gather(roots: [Size], book: Rulebook, answers: Answers, known: [Ways]) -> List<Reason> {
  var reasons = List<Reason>(), pending = roots.reversed(), seen = Set<Size>()
  while pending.pop() is some(fact) {
    if seen.has(fact) { continue }
    seen.add(fact)
    reason = reason_for(fact, book.facts[fact].rules, answers, known)
    for ground in reverse reason.grounds {
      if ground.condition.subject is :fact(inner) { pending.push(inner) }
    }

    reasons.push(reason)
  }

  reasons
}

// One rule is enough to show that a fact holds. Otherwise each of its rules needs explaining.
fn reason_for(fact: Size, rules: [Rule], answers: Answers, known: [Ways]) -> Reason {
  status = known[fact].status()
  if rules.first_where(rule => rule_way(rule, true, answers, known) == :reached) is some(rule) {
    grounds = rule.conditions.map(condition => Ground { line: rule.line, condition, is_met: true })
    return Reason { fact, status, note: rule.note, grounds }
  }

  Reason {
    fact,
    status,
    note: none,
    grounds: rules.flat_map(rule => obstacles(rule, answers, known)),
  }
}

// Returns a condition that made the rule fail, or else all those that are undecided.
fn obstacles(rule: Rule, answers: Answers, known: [Ways]) -> List<Ground> {
  unmet = rule.conditions
    .filter(condition => condition_way(condition, true, answers, known) != :reached)
    .map(condition => Ground { line: rule.line, condition, is_met: false })
  failed =
    unmet.first_where(each => condition_way(each.condition, false, answers, known) == :reached)
  if failed is some(ground) { [ground] } else { unmet }
}

fn cited_checks(reasons: [Reason]) -> List<Size> {
  var checks = Set<Size>()
  for reason in reasons {
    for ground in reason.grounds {
      if ground.condition.subject is :check(check, _) { checks.add(check) }
    }
  }

  checks.keys()
}

fn render(reasons: [Reason], book: Rulebook, answers: Answers, known: [Ways]) -> Text {
  var text = "Reasons:\n"
  for reason in reasons {
    text.add("  {book.facts[reason.fact].name} {reason.status.phrase}")
    if reason.grounds.is_empty() { text.add(", as no other outcome does") }
    text.add(if reason.note is some(note) { ". {note}\n" } else { ".\n" })
    for ground in reason.grounds {
      link = if ground.is_met { "and" } else { "but" }
      found = evidence(ground.condition, book, answers, known)
      text.add("    Line {ground.line} needs {ground.condition.text}, {link} {found}.\n")
    }
  }

  text
}

fn evidence(condition: Condition, book: Rulebook, answers: Answers, known: [Ways]) -> Text {
  match condition.subject {
    :fact(fact) => "{book.facts[fact].name} {known[fact].status().phrase}"
    :check(check, _) => match answers.get(check) {
      none => "it wasn't checked"
      some(:cant_tell) => "you couldn't tell"
      some(answer) => "you answered {readings.show(book.checks[check].scale, answer)}"
    }
  }
}
