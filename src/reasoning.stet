// Works out what follows from the volunteer's answers, and which check to ask for next.
//
// A verdict needs its outcome to hold and those above it to fail. Each of those goals needs the
// same of rules, a rule of its conditions, and so on back to the checks. Goals share facts, so each
// fact's two goals are worked out once, into a table.
import ./meaning {
  condition_needs, fact_needs, matters, rule_needs, shows_condition, shows_fact, shows_rule,
  shows_verdict, verdict_needs,
}
import ./rulebook { Condition, Fact, Rule, Rulebook }

pub type Answer = reading(Int) | cant_tell

// The answers by check, from the oldest to the latest.
pub type Answers = Map<Size, Answer>

// Where a goal stands. `ask` has the quickest check that it needs, and `blocked` means that no
// further check can reach it. A goal and its opposite can both be blocked, by a "can't tell".
pub type Way = reached | ask(Size) | blocked

// The way to a goal that needs both of two others. A rulebook's earlier checks are its quicker
// ones.
table both(a: Way, b: Way) -> Way {
  :blocked | _        => :blocked
  _        | :blocked => :blocked
  :reached | _        => b
  _        | :reached => a
  :ask(x)  | :ask(y)  => :ask(min(x, y))
}

// The way to a goal that needs just one of two others.
table either(a: Way, b: Way) -> Way {
  :reached | _        => :reached
  _        | :reached => :reached
  :blocked | _        => b
  _        | :blocked => a
  :ask(x)  | :ask(y)  => :ask(min(x, y))
}

fn all_of(ways: [Way]) -> Way {
  claim (result == :reached) == every way in ways { way == :reached }
  claim (result == :blocked) == any way in ways { way == :blocked }
  claim if result is :ask(check) {
    ways.has(result) and every way in ways {
      if way is :ask(other) { check <= other }
    }
  }

  var whole = Way.reached
  for way in ways { whole = both(whole, way) }
  whole
}

fn any_of(ways: [Way]) -> Way {
  claim (result == :reached) == any way in ways { way == :reached }
  claim (result == :blocked) == every way in ways { way == :blocked }
  claim if result is :ask(check) {
    ways.has(result) and every way in ways {
      if way is :ask(other) { check <= other }
    }
  }

  var whole = Way.blocked
  for way in ways { whole = either(whole, way) }
  whole
}

// The ways to show that one fact holds, and that it fails.
pub data Ways { to_hold: Way, to_fail: Way }

pub fn Ways.to(self, holds: Bool) -> Way {
  if holds { @to_hold } else { @to_fail }
}

pub table Status | phrase: Str {
  holding        | "holds"
  failed         | "is ruled out"
  undecided      | "is undecided"
}

// What follows from some answers. Findings borrow the answers, and so can't outlast a change.
pub type Findings {
  pub readonly book: read Rulebook,
  pub readonly answers: read Answers,
  pub readonly facts: List<Ways>,
}
  claim every at in 0..@facts.size {
    is_fact_way(@book, @answers, at, true, @facts[at].to_hold)
      and is_fact_way(@book, @answers, at, false, @facts[at].to_fail)
  }

spec fn is_fact_way(book: Rulebook, answers: Answers, fact: Int, holds: Bool, way: Way) -> Bool {
  (way == :reached) == shows_fact(book, answers, :already, fact, holds)
    and (way != :blocked) == shows_fact(book, answers, :at_best, fact, holds)
    and (if way is :ask(check) {
      fact_needs(book, answers, fact, holds, check) and not answers.has(check)
    })
    and (every other: Size {
      if fact_needs(book, answers, fact, holds, other) { way is :ask(check) and check <= other }
    })
}

pub spec fn Findings.is_complete(self) -> Bool { @facts.size == @book.facts.size }

pub fn work_out(book: Rulebook, answers: Answers) -> Findings {
  claim identical(result.book, book) and identical(result.answers, answers)
  claim result.is_complete()

  var findings = Findings { book, answers, facts: [] }
  for fact in book.facts {
    ways = Ways { to_hold: findings.fact_way(fact, true), to_fail: findings.fact_way(fact, false) }
    findings.facts.push(ways)
  }

  findings
}

pub fn Findings.status(self, fact: Size) -> Status {
  claim meaning.has_status(@book, @answers, fact, result)

  proof meaning.fact_is_settled(@book, @answers, fact, true)
  ways = @facts[fact]
  if ways.to_hold == :reached {
    :holding
  } else if ways.to_fail == :reached {
    :failed
  } else {
    :undecided
  }
}

// The way to show that a condition is met, or if `holds` is false, that it isn't.
pub fn Findings.condition_way(self, condition: Condition, holds: Bool) -> Way {
  claim (result == :reached)
    == shows_condition(@book, @answers, :already, @facts.size, condition, holds)
  claim (result != :blocked)
    == shows_condition(@book, @answers, :at_best, @facts.size, condition, holds)
  claim if result is :ask(check) {
    condition_needs(@book, @answers, @facts.size, condition, holds, check)
      and not @answers.has(check)
  }

  claim every other: Size {
    if condition_needs(@book, @answers, @facts.size, condition, holds, other) {
      result is :ask(check) and check <= other
    }
  }

  wanted = holds == condition.expected
  match condition.subject {
    :fact(fact) => @facts[fact].to(wanted)
    :check(check, test) => match @answers.get(check) {
      none => :ask(check)
      some(:cant_tell) => :blocked
      some(:reading(reading)) => if test.passes(reading) == wanted { :reached } else { :blocked }
    }
  }
}

pub fn Findings.rule_way(self, rule: Rule, holds: Bool) -> Way {
  claim (result == :reached) == shows_rule(@book, @answers, :already, @facts.size, rule, holds)
  claim (result != :blocked) == shows_rule(@book, @answers, :at_best, @facts.size, rule, holds)
  claim if result is :ask(check) {
    rule_needs(@book, @answers, @facts.size, rule, holds, check) and not @answers.has(check)
  }

  claim every other: Size {
    if rule_needs(@book, @answers, @facts.size, rule, holds, other) {
      result is :ask(check) and check <= other
    }
  }

  proof meaning.rule_is_settled(@book, @answers, @facts.size, rule, holds)
  ways = rule.conditions.map(condition => @condition_way(condition, holds))
  if holds { all_of(ways) } else { any_of(ways) }
}

fn Findings.fact_way(self, fact: Fact, holds: Bool) -> Way {
  proved require @facts.size < @book.facts.size and identical(fact, @book.facts[@facts.size])
  claim is_fact_way(@book, @answers, @facts.size, holds, result)

  proof meaning.fact_is_settled(@book, @answers, @facts.size, holds)
  ways = fact.rules.map(rule => @rule_way(rule, holds))
  if holds { any_of(ways) } else { all_of(ways) }
}

spec fn is_verdict_way(book: Rulebook, answers: Answers, outcome: Int, way: Way) -> Bool {
  (way == :reached) == shows_verdict(book, answers, :already, outcome)
    and (way != :blocked) == shows_verdict(book, answers, :at_best, outcome)
    and (if way is :ask(check) {
      verdict_needs(book, answers, outcome, check) and not answers.has(check)
    })
    and (every other: Size {
      if verdict_needs(book, answers, outcome, other) { way is :ask(check) and check <= other }
    })
}

// Returns the way to make each outcome the verdict.
pub fn Findings.verdict_ways(self) -> List<Way> {
  claim result.size == @book.outcomes.size
  claim every at in 0..result.size { is_verdict_way(@book, @answers, at, result[at]) }

  var ways = List<Way>(), to_rule_out_above = Way.reached
  for at, outcome in @book.outcomes {
    invariant (to_rule_out_above == :reached) == every i in 0..at {
      shows_fact(@book, @answers, :already, @book.outcomes[i].fact, false)
    }

    invariant (to_rule_out_above != :blocked) == every i in 0..at {
      shows_fact(@book, @answers, :at_best, @book.outcomes[i].fact, false)
    }

    invariant if to_rule_out_above is :ask(check) {
      (any i in 0..at {
        fact_needs(@book, @answers, @book.outcomes[i].fact, false, check)
      }) and not @answers.has(check)
    }

    invariant every other: Size {
      if to_rule_out_above != :blocked
          and (any i in 0..at {
            fact_needs(@book, @answers, @book.outcomes[i].fact, false, other)
          }) {
        to_rule_out_above is :ask(check) and check <= other
      }
    }

    ways.push(both(to_rule_out_above, @facts[outcome.fact].to_hold))
    to_rule_out_above = both(to_rule_out_above, @facts[outcome.fact].to_fail)
  }

  ways
}

pub type Step = ask(check: Size) | verdict(outcome: Size) | no_verdict

pub fn next_step(book: Rulebook, answers: Answers) -> Step {
  // There's a verdict as soon as the answers show one, and no verdict only when they never could.
  claim if result is :verdict(outcome) { shows_verdict(book, answers, :already, outcome) }
  claim (result is :verdict(_))
    == any outcome in 0..book.outcomes.size { shows_verdict(book, answers, :already, outcome) }
  claim (result is :no_verdict) == every outcome in 0..book.outcomes.size {
    not shows_verdict(book, answers, :at_best, outcome)
  }

  // A check is asked for only if it has no answer and still matters, and is the quickest that does.
  claim if result is :ask(check) { not answers.has(check) and matters(book, answers, check) }
  claim if result is :ask(check) {
    every other in 0..book.checks.size {
      if matters(book, answers, other) { book.checks[check].cost <= book.checks[other].cost }
    }
  }

  // Of two that take as long, it's the earlier in the rulebook.
  claim if result is :ask(check) {
    every other: Size {
      if matters(book, answers, other) { check <= other }
    }
  }

  ways = work_out(book, answers).verdict_ways()
  if ways.find(:reached) is some(outcome) { return :verdict(outcome) }
  if any_of(ways) is :ask(check) { :ask(check) } else { :no_verdict }
}

// An unknown never counts as a no or a yes: a verdict is right for every laptop that could have
// given these answers.
pub proof fn verdict_is_no_guess(book: Rulebook, answers: Answers, laptop: [Int]) {
  require meaning.could_be(laptop, answers)

  claim if next_step(book, answers) is :verdict(outcome) {
    meaning.is_right_for(book, laptop, outcome)
  }

  if next_step(book, answers) is :verdict(outcome) {
    meaning.shown_verdict_is_right(book, answers, laptop, outcome)
  }
}
