// Gathers the reasons for an ending, from the outcomes back to the answers.
import ./meaning { has_status, shows_condition, shows_fact, shows_rule, shows_verdict }
import ./reasoning { Answers, Findings, Status }
import ./rulebook { Condition, Rule, Rulebook }

part proofs/reasons

// A condition that helps to explain a fact's status, and the line of its rule.
pub data Ground { line: Int, condition: Condition, is_met: Bool }

pub data Reason { fact: Size, status: Status, note: Text?, grounds: List<Ground> }

// The ground is one of the rule's conditions, and says truly whether the answers meet it.
spec fn is_ground_of(
  book: Rulebook,
  answers: Answers,
  fact: Int,
  rule: Rule,
  ground: Ground,
) -> Bool {
  ground.line == rule.line
    and rule.conditions.has(ground.condition)
    and ground.is_met == shows_condition(book, answers, :already, fact, ground.condition, true)
}

// The rule holds, and the reason has its note and all of its conditions, and no other rule's.
spec fn rests_on(book: Rulebook, answers: Answers, reason: Reason, rule: Rule) -> Bool {
  shows_rule(book, answers, :already, reason.fact, rule, true)
    and reason.note == rule.note
    and reason.grounds.size == rule.conditions.size
    and every at, ground in reason.grounds {
      ground.is_met and ground.line == rule.line and ground.condition == rule.conditions[at]
    }
}

// If the rule has failed, the grounds name a condition that made it fail.
spec fn names_failure(
  book: Rulebook,
  answers: Answers,
  fact: Int,
  rule: Rule,
  grounds: [Ground],
) -> Bool {
  not shows_rule(book, answers, :already, fact, rule, false) or any ground in grounds {
    is_ground_of(book, answers, fact, rule, ground)
      and shows_condition(book, answers, :already, fact, ground.condition, false)
  }
}

pub spec fn is_true_reason(book: Rulebook, answers: Answers, reason: Reason) -> Bool {
  if reason.fact >= book.facts.size { return false }
  rules = book.facts[reason.fact].rules
  has_status(book, answers, reason.fact, reason.status)
    and if reason.status == :holding {
      any rule in rules { rests_on(book, answers, reason, rule) }
    } else {
      reason.note is none
        and (every ground in reason.grounds {
          not ground.is_met
            and any rule in rules { is_ground_of(book, answers, reason.fact, rule, ground) }
        })
        and every rule in rules {
          names_failure(book, answers, reason.fact, rule, reason.grounds)
        }
    }
}

spec fn explains(reasons: [Reason], fact: Int) -> Bool {
  any reason in reasons { reason.fact == fact }
}

// Each fact that a reason cites has a reason of its own.
spec fn is_closed(reasons: [Reason]) -> Bool {
  every reason in reasons {
    every ground in reason.grounds {
      if ground.condition.subject is :fact(inner) { explains(reasons, inner) }
    }
  }
}

// `other` has each finding that the reasons cite, and may say anything at all of the other checks.
spec fn keeps_cited(reasons: [Reason], answers: Answers, other: Answers) -> Bool {
  every reason in reasons {
    every ground in reason.grounds {
      if ground.condition.subject is :check(check, _) and answers.get(check) is some(:reading(_)) {
        other.get(check) == answers.get(check)
      }
    }
  }
}

// Returns why the winner holds, and then why each outcome above it doesn't.
pub fn for_verdict(winner: Size, findings: Findings) -> List<Reason> {
  spec book = findings.book
  spec answers = findings.answers
  proved require findings.is_complete() and shows_verdict(book, answers, :already, winner)
  claim every reason in result { is_true_reason(book, answers, reason) }

  // The answers that the reasons cite are enough for the verdict.
  claim every other: Answers {
    if keeps_cited(result, answers, other) { shows_verdict(book, other, :already, winner) }
  } by {
    verdict_carries_over(book, answers, other, result, winner)
  }

  outcomes = findings.book.outcomes
  roots = [outcomes[winner].fact] + outcomes[..winner].map(above => above.fact)
  gather(roots, findings)
}

// An outcome that can't be ruled out stands in the way of those below it, so they need no reasons.
pub fn for_no_verdict(findings: Findings) -> List<Reason> {
  proved require findings.is_complete()
  claim every reason in result { is_true_reason(findings.book, findings.answers, reason) }

  outcomes = findings.book.outcomes.map(outcome => outcome.fact)
  gather(up_to(outcomes, fact => findings.facts[fact].to_fail == :blocked), findings)
}

// Returns the facts up to and including the first that `is_last`, or all of them.
pub fn up_to(facts: [Size], is_last: fn(Size) -> Bool) -> List<Size> {
  last = facts.find_where(is_last) else return copy facts
  copy facts[..last + 1]
}

// Returns a reason for each root and for each fact that a reason mentions, just once each.
pub fn gather(roots: [Size], findings: Findings) -> List<Reason> {
  proved require findings.is_complete()
  claim every reason in result { is_true_reason(findings.book, findings.answers, reason) }
  claim is_closed(result) and every root in roots { explains(result, root) }

  var reasons = List<Reason>(), pending = roots.reversed(), seen = Set<Size>()
  while pending.pop() is some(fact) {
    invariant every each in seen { explains(reasons, each) }
    invariant every root in roots { seen.has(root) or pending.has(root) }
    invariant every reason in reasons {
      every ground in reason.grounds {
        if ground.condition.subject is :fact(inner) { seen.has(inner) or pending.has(inner) }
      }
    }

    if seen.has(fact) { continue }
    seen.add(fact)
    reason = reason_for(fact, findings)
    spec waiting = pending
    for at, ground in reverse reason.grounds {
      invariant every each in waiting { pending.has(each) }
      invariant every done in reason.grounds[at..] {
        if done.condition.subject is :fact(inner) { pending.has(inner) }
      }

      if ground.condition.subject is :fact(inner) { pending.push(inner) }
    }

    reasons.push(reason)
  }

  reasons
}

// One rule is enough to show that a fact holds. Otherwise each of its rules needs explaining.
fn reason_for(fact: Size, findings: Findings) -> Reason {
  proved require findings.is_complete()
  claim result.fact == fact and is_true_reason(findings.book, findings.answers, result)

  rules = findings.book.facts[fact].rules
  proof meaning.later_facts_are_unused(findings.book, findings.answers, fact)
  status = findings.status(fact)
  if rules.first_where(rule => findings.rule_way(rule, true) == :reached) is some(rule) {
    grounds = rule.conditions.map(condition => Ground { line: rule.line, condition, is_met: true })
    return Reason { fact, status, note: rule.note, grounds }
  }

  prove status != :holding
  grounds = rules.flat_map(rule => obstacles(rule, findings))
  prove every rule in rules {
    names_failure(findings.book, findings.answers, findings.facts.size, rule, grounds)
  }

  prove every rule in rules {
    names_failure(findings.book, findings.answers, fact, rule, grounds)
  }

  Reason { fact, status, note: none, grounds }
}

// Returns a condition that made the rule fail, or else all those that are undecided.
fn obstacles(rule: Rule, findings: Findings) -> List<Ground> {
  spec user = findings.facts.size
  claim every ground in result {
    not ground.is_met and is_ground_of(findings.book, findings.answers, user, rule, ground)
  }

  claim names_failure(findings.book, findings.answers, user, rule, result)

  prove every each in rule.conditions {
    not (shows_condition(findings.book, findings.answers, :already, user, each, true)
      and shows_condition(findings.book, findings.answers, :already, user, each, false))
  } by {
    meaning.condition_is_one_way(findings.book, findings.answers, user, each)
  }

  unmet = rule.conditions
    .filter(condition => findings.condition_way(condition, true) != :reached)
    .map(condition => Ground { line: rule.line, condition, is_met: false })

  failed = unmet.first_where(each => findings.condition_way(each.condition, false) == :reached)
  if failed is some(ground) { [ground] } else { unmet }
}

pub fn cited_checks(reasons: [Reason]) -> List<Size> {
  var checks = Set<Size>()
  for reason in reasons {
    for ground in reason.grounds {
      if ground.condition.subject is :check(check, _) { checks.add(check) }
    }
  }

  checks.keys()
}
