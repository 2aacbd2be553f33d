// Picks the rules whose notes an ending has to show besides its reasons.
import ./meaning { fact_hangs_on, is_undecided_rule, is_unknown_behind, shows_rule }
import ./reasoning { Answers, Findings }
import ./reasons { Reason, is_true_reason }
import ./rulebook { Rule, Rulebook, has_distinct_lines }

// --- Also found: the rules that hold

// An `otherwise` has no conditions, and holds whatever the answers are.
spec fn is_noted_and_met(book: Rulebook, answers: Answers, rule: Rule) -> Bool {
  (any fact in book.facts { fact.rules.has(rule) })
    and rule.note is not none
    and not rule.conditions.is_empty()
    and shows_rule(book, answers, :already, book.facts.size, rule, true)
}

spec fn cites_as_holding(reasons: [Reason], line: Int) -> Bool {
  any reason in reasons {
    reason.status == :holding and any ground in reason.grounds { ground.line == line }
  }
}

pub fn also_found(reasons: [Reason], findings: Findings) -> List<Rule> {
  spec book = findings.book
  spec answers = findings.answers
  proved require findings.is_complete()
  proved require every reason in reasons { is_true_reason(book, answers, reason) }

  // Just the rules that hold and have a note, but for those that the reasons give, in the order of
  // the file.
  claim every rule: Rule {
    result.has(rule)
      == (is_noted_and_met(book, answers, rule) and not cites_as_holding(reasons, rule.line))
  }

  claim every at in 1..result.size { result[at - 1].line <= result[at].line }

  // No note of a rule that the answers meet is lost between this list and the reasons.
  claim every rule: Rule {
    if has_distinct_lines(book.facts) and is_noted_and_met(book, answers, rule) {
      result.has(rule) or any reason in reasons { reason.note == rule.note }
    }
  }

  holding = reasons.filter(reason => reason.status == :holding)
  cited_lines = Set.of(holding.flat_map(reason => reason.grounds.map(ground => ground.line)))
  var found = findings.book.facts.flat_map(fact => fact.rules.filter(rule => {
    rule.note is not none
      and not rule.is_otherwise()
      and not cited_lines.has(rule.line)
      and findings.rule_way(rule, true) == :reached
  }))

  found.sort_by(rule => rule.line)
  found
}

// --- Not ruled out: the rules that a "can't tell" leaves undecided

// A rule that has a note, and the can't tells that it hangs on.
pub data Doubt { rule: Rule, checks: List<Size> }

spec fn is_noted_and_undecided(book: Rulebook, answers: Answers, rule: Rule) -> Bool {
  (any fact in book.facts { fact.rules.has(rule) })
    and rule.note is not none
    and is_undecided_rule(book, answers, book.facts.size, rule)
}

// Of the first `count` checks, the doubt has just the can't tells that it hangs on, in order.
spec fn has_unknowns_below(book: Rulebook, answers: Answers, doubt: Doubt, count: Int) -> Bool {
  (every check: Size {
    doubt.checks.has(check)
      == (check < count and is_unknown_behind(book, answers, book.facts.size, doubt.rule, check))
  }) and every at in 1..doubt.checks.size { doubt.checks[at - 1] < doubt.checks[at] }
}

pub fn not_ruled_out(findings: Findings) -> List<Doubt> {
  spec book = findings.book
  spec answers = findings.answers
  proved require findings.is_complete()

  // Just the undecided rules that have a note and hang on a can't tell, in the order of the file.
  claim every doubt in result {
    is_noted_and_undecided(book, answers, doubt.rule) and not doubt.checks.is_empty()
  }

  claim every rule: Rule, check: Size {
    if is_noted_and_undecided(book, answers, rule)
        and is_unknown_behind(book, answers, book.facts.size, rule, check) {
      any doubt in result { doubt.rule == rule }
    }
  }

  claim every at in 1..result.size { result[at - 1].rule.line <= result[at].rule.line }

  // Each has all of its can't tells, in the rulebook's order, which is quickest first.
  claim every doubt in result { has_unknowns_below(book, answers, doubt, book.checks.size) }

  // No note is left out if making the checks that the volunteer couldn't would settle its rule.
  claim every rule: Rule, other: Answers {
    if is_noted_and_undecided(book, answers, rule)
        and meaning.revises_unknowns(answers, other)
        and not is_undecided_rule(book, other, book.facts.size, rule) {
      any doubt in result { doubt.rule == rule }
    }
  } by {
    meaning.settled_rule_hangs(book, answers, other, book.facts.size, rule, true)
    meaning.settled_rule_hangs(book, answers, other, book.facts.size, rule, false)
  }

  var doubts = noted_and_undecided(findings).map(rule => Doubt { rule, checks: [] })
  if doubts.is_empty() { return doubts }
  spec rules = doubts.map(doubt => doubt.rule)

  // Taking one check at a time saves keeping a set of them for every fact.
  for check in 0..findings.book.checks.size {
    invariant doubts.size == rules.size
    invariant every at, doubt in doubts {
      doubt.rule == rules[at] and has_unknowns_below(book, answers, doubt, check)
    }

    if findings.answers.get(check) != :cant_tell { continue }
    hanging = facts_hanging_on(check, findings)
    for done, edit doubt in doubts {
      invariant doubts.size == rules.size
      invariant every at, each in doubts {
        each.rule == rules[at]
          and has_unknowns_below(book, answers, each, if at < done { check + 1 } else { check })
      }

      if hangs_on(doubt.rule, check, hanging) { doubt.checks.push(check) }
    }
  }

  doubts.retain(doubt => not doubt.checks.is_empty())
  doubts.sort_by(doubt => doubt.rule.line)
  doubts
}

fn noted_and_undecided(findings: Findings) -> List<Rule> {
  proved require findings.is_complete()
  claim every rule: Rule {
    result.has(rule) == is_noted_and_undecided(findings.book, findings.answers, rule)
  }

  findings.book.facts.flat_map(
    fact => fact.rules.filter(rule => rule.note is not none and is_undecided(rule, findings))
  )
}

fn is_undecided(rule: Rule, findings: Findings) -> Bool {
  claim result == is_undecided_rule(findings.book, findings.answers, findings.facts.size, rule)

  findings.rule_way(rule, true) != :reached and findings.rule_way(rule, false) != :reached
}

// Returns for each fact whether it's undecided, and has an undecided rule that hangs on the check.
fn facts_hanging_on(check: Size, findings: Findings) -> List<Bool> {
  proved require findings.is_complete()
  claim result.size == findings.book.facts.size
  claim every at, hangs in result {
    hangs == fact_hangs_on(findings.book, findings.answers, at, check)
  }

  var hanging = List<Bool>()
  for at, fact in findings.book.facts {
    invariant hanging.size == at

    proof meaning.later_facts_are_unused(findings.book, findings.answers, at)
    hangs = findings.status(at) == :undecided
      and fact.rules.any(rule => hangs_on(rule, check, hanging) and is_undecided(rule, findings))
    hanging.push(hangs)
  }

  hanging
}

// `hanging` says which facts hang on the check.
fn hangs_on(rule: Rule, check: Size, hanging: [Bool]) -> Bool {
  rule.conditions.any(condition => match condition.subject {
    :check(named, _) => named == check
    :fact(fact) => hanging[fact]
  })
}
