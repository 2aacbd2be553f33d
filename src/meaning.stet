// What a rulebook means, for the claims of other modules. None of this is built into the program.
//
// `user` is the position of the fact whose rule this is. A rulebook's rules only use earlier facts,
// and repeating that here shows that the recursion ends.
import ./reasoning { Answers, Status }
import ./rulebook { Condition, Rule, Rulebook }

part proofs/meaning

// --- What's true of a laptop

// A laptop is the real reading of every check, whether or not anyone has made it.
pub spec fn could_be(laptop: [Int], answers: Answers) -> Bool {
  every check, answer in answers {
    if answer is :reading(reading) { check < laptop.size and laptop[check] == reading }
  }
}

spec fn is_met(book: Rulebook, laptop: [Int], user: Int, condition: Condition) -> Bool {
  decreases (max(user, 0), 0)

  condition.expected == match condition.subject {
    :check(check, test) => check < laptop.size and test.passes(laptop[check])
    :fact(fact) => fact < user and is_true(book, laptop, fact)
  }
}

spec fn is_true(book: Rulebook, laptop: [Int], fact: Int) -> Bool {
  decreases (max(fact, 0), 1)

  0 <= fact < book.facts.size and any rule in book.facts[fact].rules {
    every condition in rule.conditions { is_met(book, laptop, fact, condition) }
  }
}

// The outcome is the first whose rules are true of the laptop.
pub spec fn is_right_for(book: Rulebook, laptop: [Int], outcome: Int) -> Bool {
  0 <= outcome < book.outcomes.size
    and is_true(book, laptop, book.outcomes[outcome].fact)
    and every above in 0..outcome { not is_true(book, laptop, book.outcomes[above].fact) }
}

// --- What some answers show

// `already` is by the answers alone, and `at_best` is if each unanswered check goes as needed.
pub type When = already | at_best

pub spec fn shows_condition(
  book: Rulebook,
  answers: Answers,
  when: When,
  user: Int,
  condition: Condition,
  holds: Bool,
) -> Bool {
  decreases (max(user, 0), 0)

  wanted = holds == condition.expected
  match condition.subject {
    :fact(fact) => fact < user and shows_fact(book, answers, when, fact, wanted)
    :check(check, test) => match answers.get(check) {
      some(:reading(reading)) => test.passes(reading) == wanted
      some(:cant_tell) => false
      none => when == :at_best
    }
  }
}

pub spec fn shows_rule(
  book: Rulebook,
  answers: Answers,
  when: When,
  user: Int,
  rule: Rule,
  holds: Bool,
) -> Bool {
  decreases (max(user, 0), 1)

  if holds {
    every each in rule.conditions { shows_condition(book, answers, when, user, each, true) }
  } else {
    any each in rule.conditions { shows_condition(book, answers, when, user, each, false) }
  }
}

pub spec fn shows_fact(
  book: Rulebook,
  answers: Answers,
  when: When,
  fact: Int,
  holds: Bool,
) -> Bool {
  decreases (max(fact, 0), 2)

  if not 0 <= fact < book.facts.size { return false }
  if holds {
    any rule in book.facts[fact].rules { shows_rule(book, answers, when, fact, rule, true) }
  } else {
    every rule in book.facts[fact].rules { shows_rule(book, answers, when, fact, rule, false) }
  }
}

pub spec fn has_status(book: Rulebook, answers: Answers, fact: Int, status: Status) -> Bool {
  (status == :holding) == shows_fact(book, answers, :already, fact, true)
    and (status == :failed) == shows_fact(book, answers, :already, fact, false)
}

pub spec fn shows_verdict(book: Rulebook, answers: Answers, when: When, outcome: Int) -> Bool {
  0 <= outcome < book.outcomes.size
    and shows_fact(book, answers, when, book.outcomes[outcome].fact, true)
    and every above in 0..outcome {
      shows_fact(book, answers, when, book.outcomes[above].fact, false)
    }
}

// The outcome isn't ruled out, and none above it holds.
pub spec fn is_left_open(book: Rulebook, answers: Answers, outcome: Int) -> Bool {
  0 <= outcome < book.outcomes.size
    and not shows_fact(book, answers, :already, book.outcomes[outcome].fact, false)
    and every above in 0..outcome {
      not shows_fact(book, answers, :already, book.outcomes[above].fact, true)
    }
}

// --- Which checks still matter

// The answers don't show the goal or its opposite, and the unanswered checks could show the goal.
pub spec fn is_open_rule(
  book: Rulebook,
  answers: Answers,
  user: Int,
  rule: Rule,
  holds: Bool,
) -> Bool {
  not shows_rule(book, answers, :already, user, rule, true)
    and not shows_rule(book, answers, :already, user, rule, false)
    and shows_rule(book, answers, :at_best, user, rule, holds)
}

pub spec fn is_open_fact(book: Rulebook, answers: Answers, fact: Int, holds: Bool) -> Bool {
  not shows_fact(book, answers, :already, fact, true)
    and not shows_fact(book, answers, :already, fact, false)
    and shows_fact(book, answers, :at_best, fact, holds)
}

pub spec fn condition_needs(
  book: Rulebook,
  answers: Answers,
  user: Int,
  condition: Condition,
  holds: Bool,
  check: Size,
) -> Bool {
  decreases (max(user, 0), 0)

  match condition.subject {
    :fact(fact) =>
      fact < user and fact_needs(book, answers, fact, holds == condition.expected, check)
    :check(tested, _) => tested == check and not answers.has(check)
  }
}

pub spec fn rule_needs(
  book: Rulebook,
  answers: Answers,
  user: Int,
  rule: Rule,
  holds: Bool,
  check: Size,
) -> Bool {
  decreases (max(user, 0), 1)

  is_open_rule(book, answers, user, rule, holds)
    and any each in rule.conditions { condition_needs(book, answers, user, each, holds, check) }
}

pub spec fn fact_needs(
  book: Rulebook,
  answers: Answers,
  fact: Int,
  holds: Bool,
  check: Size,
) -> Bool {
  decreases (max(fact, 0), 2)

  0 <= fact < book.facts.size
    and is_open_fact(book, answers, fact, holds)
    and any rule in book.facts[fact].rules { rule_needs(book, answers, fact, rule, holds, check) }
}

pub spec fn verdict_needs(book: Rulebook, answers: Answers, outcome: Int, check: Size) -> Bool {
  0 <= outcome < book.outcomes.size
    and shows_verdict(book, answers, :at_best, outcome)
    and (fact_needs(book, answers, book.outcomes[outcome].fact, true, check)
      or any above in 0..outcome {
        fact_needs(book, answers, book.outcomes[above].fact, false, check)
      })
}

// A chain of undecided rules leads to the check from a verdict that can still be reached.
pub spec fn matters(book: Rulebook, answers: Answers, check: Size) -> Bool {
  any outcome in 0..book.outcomes.size { verdict_needs(book, answers, outcome, check) }
}

// --- Which checks an undecided rule hangs on

pub spec fn is_undecided_rule(book: Rulebook, answers: Answers, user: Int, rule: Rule) -> Bool {
  not shows_rule(book, answers, :already, user, rule, true)
    and not shows_rule(book, answers, :already, user, rule, false)
}

pub spec fn rule_hangs_on(
  book: Rulebook,
  answers: Answers,
  user: Int,
  rule: Rule,
  check: Size,
) -> Bool {
  decreases (max(user, 0), 0)

  any condition in rule.conditions {
    match condition.subject {
      :check(named, _) => named == check
      :fact(fact) => fact < user and fact_hangs_on(book, answers, fact, check)
    }
  }
}

pub spec fn fact_hangs_on(book: Rulebook, answers: Answers, fact: Int, check: Size) -> Bool {
  decreases (max(fact, 0), 1)

  0 <= fact < book.facts.size
    and has_status(book, answers, fact, :undecided)
    and any rule in book.facts[fact].rules {
      is_undecided_rule(book, answers, fact, rule)
        and rule_hangs_on(book, answers, fact, rule, check)
    }
}

// `other` is these answers, but that any of the can't tells may have been changed.
pub spec fn revises_unknowns(answers: Answers, other: Answers) -> Bool {
  every check: Size {
    answers.get(check) == :cant_tell or other.get(check) == answers.get(check)
  }
}

pub spec fn is_unknown_behind(
  book: Rulebook,
  answers: Answers,
  user: Int,
  rule: Rule,
  check: Size,
) -> Bool {
  check < book.checks.size
    and answers.get(check) == :cant_tell
    and rule_hangs_on(book, answers, user, rule, check)
}
