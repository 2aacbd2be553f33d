part of meaning

proof fn shown_condition_is_true(
  book: Rulebook,
  answers: Answers,
  laptop: [Int],
  user: Int,
  condition: Condition,
  holds: Bool,
) {
  require could_be(laptop, answers),
    shows_condition(book, answers, :already, user, condition, holds)
  claim is_met(book, laptop, user, condition) == holds
  decreases (max(user, 0), 0)

  if condition.subject is :fact(fact) {
    shown_fact_is_true(book, answers, laptop, fact, holds == condition.expected)
  }
}

proof fn shown_rule_is_true(
  book: Rulebook,
  answers: Answers,
  laptop: [Int],
  user: Int,
  rule: Rule,
  holds: Bool,
) {
  require could_be(laptop, answers), shows_rule(book, answers, :already, user, rule, holds)
  claim holds == every each in rule.conditions { is_met(book, laptop, user, each) }
  decreases (max(user, 0), 1)

  prove every each in rule.conditions {
    if shows_condition(book, answers, :already, user, each, holds) {
      is_met(book, laptop, user, each) == holds
    }
  } by {
    shown_condition_is_true(book, answers, laptop, user, each, holds)
  }
}

proof fn shown_fact_is_true(
  book: Rulebook,
  answers: Answers,
  laptop: [Int],
  fact: Int,
  holds: Bool,
) {
  require could_be(laptop, answers), shows_fact(book, answers, :already, fact, holds)
  claim is_true(book, laptop, fact) == holds
  decreases (max(fact, 0), 2)

  prove every rule in book.facts[fact].rules {
    if shows_rule(book, answers, :already, fact, rule, holds) {
      holds == every each in rule.conditions { is_met(book, laptop, fact, each) }
    }
  } by {
    shown_rule_is_true(book, answers, laptop, fact, rule, holds)
  }
}

pub proof fn shown_verdict_is_right(book: Rulebook, answers: Answers, laptop: [Int], outcome: Int) {
  require could_be(laptop, answers), shows_verdict(book, answers, :already, outcome)
  claim is_right_for(book, laptop, outcome)

  shown_fact_is_true(book, answers, laptop, book.outcomes[outcome].fact, true)
}

pub proof fn right_outcome_is_left_open(book: Rulebook, answers: Answers, laptop: [Int]) {
  claim every at in 0..book.outcomes.size {
    if could_be(laptop, answers) and is_right_for(book, laptop, at) {
      is_left_open(book, answers, at)
    }
  }

  prove every outcome in book.outcomes {
    every holds: Bool {
      if could_be(laptop, answers) and shows_fact(book, answers, :already, outcome.fact, holds) {
        is_true(book, laptop, outcome.fact) == holds
      }
    }
  } by {
    shown_fact_is_true(book, answers, laptop, outcome.fact, holds)
  }
}

// --- A goal is out of reach once its opposite has been shown.

proof fn condition_is_settled(
  book: Rulebook,
  answers: Answers,
  user: Int,
  condition: Condition,
  holds: Bool,
) {
  claim if shows_condition(book, answers, :already, user, condition, not holds) {
    not shows_condition(book, answers, :at_best, user, condition, holds)
  }

  decreases (max(user, 0), 0)

  if condition.subject is :fact(fact) and fact < user {
    fact_is_settled(book, answers, fact, holds == condition.expected)
  }
}

pub proof fn rule_is_settled(book: Rulebook, answers: Answers, user: Int, rule: Rule, holds: Bool) {
  claim if shows_rule(book, answers, :already, user, rule, not holds) {
    not shows_rule(book, answers, :at_best, user, rule, holds)
  }

  decreases (max(user, 0), 1)

  prove every each in rule.conditions {
    if shows_condition(book, answers, :already, user, each, not holds) {
      not shows_condition(book, answers, :at_best, user, each, holds)
    }
  } by {
    condition_is_settled(book, answers, user, each, holds)
  }
}

pub proof fn fact_is_settled(book: Rulebook, answers: Answers, fact: Int, holds: Bool) {
  claim if shows_fact(book, answers, :already, fact, not holds) {
    not shows_fact(book, answers, :at_best, fact, holds)
  }

  decreases (max(fact, 0), 2)

  if 0 <= fact < book.facts.size {
    prove every rule in book.facts[fact].rules {
      if shows_rule(book, answers, :already, fact, rule, not holds) {
        not shows_rule(book, answers, :at_best, fact, rule, holds)
      }
    } by {
      rule_is_settled(book, answers, fact, rule, holds)
    }
  }
}

// --- A rule only uses the facts before its own, so the later ones make no difference to it.

pub proof fn later_facts_are_unused(book: Rulebook, answers: Answers, fact: Int) {
  require 0 <= fact < book.facts.size
  claim every rule in book.facts[fact].rules {
    every each in rule.conditions {
      every holds: Bool {
        shows_condition(book, answers, :already, fact, each, holds)
          == shows_condition(book, answers, :already, book.facts.size, each, holds)
      }
    }
  }

  claim every rule in book.facts[fact].rules {
    every holds: Bool {
      shows_rule(book, answers, :already, fact, rule, holds)
        == shows_rule(book, answers, :already, book.facts.size, rule, holds)
    }
  }
}

pub proof fn later_facts_are_not_needed(book: Rulebook, answers: Answers, fact: Int, check: Size) {
  require 0 <= fact < book.facts.size
  claim every rule in book.facts[fact].rules {
    every holds: Bool {
      rule_needs(book, answers, fact, rule, holds, check)
        == rule_needs(book, answers, book.facts.size, rule, holds, check)
    }
  }
}

// --- What's already shown is within reach, so a goal and its opposite are never both shown.

proof fn shown_condition_is_in_reach(
  book: Rulebook,
  answers: Answers,
  user: Int,
  condition: Condition,
  holds: Bool,
) {
  claim if shows_condition(book, answers, :already, user, condition, holds) {
    shows_condition(book, answers, :at_best, user, condition, holds)
  }

  decreases (max(user, 0), 0)

  if condition.subject is :fact(fact) and fact < user {
    shown_fact_is_in_reach(book, answers, fact, holds == condition.expected)
  }
}

proof fn shown_fact_is_in_reach(book: Rulebook, answers: Answers, fact: Int, holds: Bool) {
  claim if shows_fact(book, answers, :already, fact, holds) {
    shows_fact(book, answers, :at_best, fact, holds)
  }

  decreases (max(fact, 0), 1)

  if 0 <= fact < book.facts.size {
    prove every rule in book.facts[fact].rules {
      if shows_rule(book, answers, :already, fact, rule, holds) {
        shows_rule(book, answers, :at_best, fact, rule, holds)
      }
    } by {
      prove every each in rule.conditions {
        if shows_condition(book, answers, :already, fact, each, holds) {
          shows_condition(book, answers, :at_best, fact, each, holds)
        }
      } by {
        shown_condition_is_in_reach(book, answers, fact, each, holds)
      }
    }
  }
}

pub proof fn condition_is_one_way(
  book: Rulebook,
  answers: Answers,
  user: Int,
  condition: Condition,
) {
  claim not (shows_condition(book, answers, :already, user, condition, true)
    and shows_condition(book, answers, :already, user, condition, false))

  shown_condition_is_in_reach(book, answers, user, condition, true)
  condition_is_settled(book, answers, user, condition, true)
}

pub proof fn verdict_is_unique(book: Rulebook, answers: Answers) {
  claim every a in 0..book.outcomes.size {
    every b in 0..a {
      not (shows_verdict(book, answers, :already, a) and shows_verdict(book, answers, :already, b))
    }
  }

  prove every outcome in book.outcomes {
    not (shows_fact(book, answers, :already, outcome.fact, true)
      and shows_fact(book, answers, :already, outcome.fact, false))
  } by {
    shown_fact_is_in_reach(book, answers, outcome.fact, true)
    fact_is_settled(book, answers, outcome.fact, true)
  }
}

// --- An undecided rule that changing the can't tells would settle hangs on one of them.

spec fn is_among_checks(book: Rulebook, rule: Rule) -> Bool {
  every each in rule.conditions {
    if each.subject is :check(check, _) { check < book.checks.size }
  }
}

proof fn shown_fact_stays(
  book: Rulebook,
  answers: Answers,
  other: Answers,
  fact: Int,
  holds: Bool,
) {
  require revises_unknowns(answers, other)
  claim if shows_fact(book, answers, :already, fact, holds) {
    shows_fact(book, other, :already, fact, holds)
  }

  decreases (max(fact, 0), 1)

  if 0 <= fact < book.facts.size {
    prove every rule in book.facts[fact].rules {
      if shows_rule(book, answers, :already, fact, rule, holds) {
        shows_rule(book, other, :already, fact, rule, holds)
      }
    } by {
      shown_rule_stays(book, answers, other, fact, rule, holds)
    }
  }
}

proof fn shown_rule_stays(
  book: Rulebook,
  answers: Answers,
  other: Answers,
  user: Int,
  rule: Rule,
  holds: Bool,
) {
  require revises_unknowns(answers, other)
  claim if shows_rule(book, answers, :already, user, rule, holds) {
    shows_rule(book, other, :already, user, rule, holds)
  }

  decreases (max(user, 0), 0)

  prove every each in rule.conditions {
    if shows_condition(book, answers, :already, user, each, holds) {
      shows_condition(book, other, :already, user, each, holds)
    }
  } by {
    if each.subject is :fact(fact) and fact < user {
      shown_fact_stays(book, answers, other, fact, holds == each.expected)
    }
  }
}

proof fn fact_is_one_way(book: Rulebook, answers: Answers, fact: Int) {
  claim not (shows_fact(book, answers, :already, fact, true)
    and shows_fact(book, answers, :already, fact, false))

  shown_fact_is_in_reach(book, answers, fact, true)
  fact_is_settled(book, answers, fact, true)
}

pub proof fn settled_rule_hangs(
  book: Rulebook,
  answers: Answers,
  other: Answers,
  user: Int,
  rule: Rule,
  holds: Bool,
) {
  require revises_unknowns(answers, other), is_among_checks(book, rule)
  claim if shows_rule(book, other, :already, user, rule, holds)
      and not shows_rule(book, answers, :already, user, rule, holds) {
    is_undecided_rule(book, answers, user, rule)
      and any check: Size { is_unknown_behind(book, answers, user, rule, check) }
  }

  decreases (max(user, 0), 1)

  prove every each in rule.conditions {
    not (shows_condition(book, other, :already, user, each, true)
      and shows_condition(book, other, :already, user, each, false))
  } by {
    condition_is_one_way(book, other, user, each)
  }

  prove every each in rule.conditions {
    if shows_condition(book, other, :already, user, each, holds)
        and not shows_condition(book, answers, :already, user, each, holds) {
      any check: Size { is_unknown_behind(book, answers, user, rule, check) }
    }
  } by {
    settled_condition_hangs(book, answers, other, user, rule, each, holds)
  }
}

proof fn settled_condition_hangs(
  book: Rulebook,
  answers: Answers,
  other: Answers,
  user: Int,
  rule: Rule,
  condition: Condition,
  holds: Bool,
) {
  require revises_unknowns(answers, other),
    is_among_checks(book, rule),
    rule.conditions.has(condition)
  require shows_condition(book, other, :already, user, condition, holds),
    not shows_condition(book, answers, :already, user, condition, holds)
  claim any check: Size { is_unknown_behind(book, answers, user, rule, check) }
  decreases (max(user, 0), 0)

  if condition.subject is :fact(fact) {
    settled_fact_hangs(book, answers, other, fact, holds == condition.expected)
  }
}

proof fn settled_fact_hangs(
  book: Rulebook,
  answers: Answers,
  other: Answers,
  fact: Int,
  holds: Bool,
) {
  require revises_unknowns(answers, other)
  require shows_fact(book, other, :already, fact, holds),
    not shows_fact(book, answers, :already, fact, holds)
  claim any check: Size {
    check < book.checks.size
      and answers.get(check) == :cant_tell
      and fact_hangs_on(book, answers, fact, check)
  }

  decreases (max(fact, 0), 2)

  shown_fact_stays(book, answers, other, fact, not holds)
  fact_is_one_way(book, other, fact)
  if book.facts[fact].rules.first_where(
    each => shows_rule(book, other, :already, fact, each, holds)
      and not shows_rule(book, answers, :already, fact, each, holds)
  ) is some(rule) {
    settled_rule_hangs(book, answers, other, fact, rule, holds)
  }
}
