import random
import ./samples { all_answers, check_count, random_book }

// This file has a model of its own, a plain recursive search backward from the outcomes. It reads a
// Rulebook, where the one in model.tests needs a file's names. So it can judge `next_step` alone,
// with no loader or conversation in between, on every way to answer a few yes-or-no checks. It
// knows nothing of choices, numbers or notes, so use model.tests for any other test.

type Truth = yes | no | unknown

fn truth_of(holds: Bool) -> Truth {
  if holds { :yes } else { :no }
}

fn condition_truth(book: Rulebook, answers: Answers, condition: Condition) -> Truth {
  subject: Truth = match condition.subject {
    :fact(fact) => fact_truth(book, answers, fact)
    :check(check, _) => if answers.get(check) is some(:reading(n)) {
      truth_of(n == 1)
    } else {
      :unknown
    }
  }

  if subject == :unknown { :unknown } else { truth_of((subject == :yes) == condition.expected) }
}

fn rule_truth(book: Rulebook, answers: Answers, rule: Rule) -> Truth {
  truths = rule.conditions.map(condition => condition_truth(book, answers, condition))
  if truths.has(:no) { :no } else if truths.has(:unknown) { :unknown } else { :yes }
}

fn fact_truth(book: Rulebook, answers: Answers, fact: Size) -> Truth {
  truths = book.facts[fact].rules.map(rule => rule_truth(book, answers, rule))
  if truths.has(:yes) { :yes } else if truths.has(:unknown) { :unknown } else { :no }
}

// Each of these returns the checks that a goal needs, or none if it's out of reach.

fn checks_for_condition(
  book: Rulebook,
  answers: Answers,
  condition: Condition,
  holds: Bool,
) -> List<Size>? {
  if condition_truth(book, answers, condition) == truth_of(holds) { return [] }
  match condition.subject {
    :fact(fact) => checks_for_fact(book, answers, fact, holds == condition.expected)
    :check(check, _) => if answers.has(check) { none } else { [check] }
  }
}

fn checks_for_rule(book: Rulebook, answers: Answers, rule: Rule, holds: Bool) -> List<Size>? {
  truth = rule_truth(book, answers, rule)
  if truth != :unknown {
    return if truth == truth_of(holds) { [] } else { none }
  }

  gather(rule.conditions.map(each => checks_for_condition(book, answers, each, holds)), holds)
}

fn checks_for_fact(book: Rulebook, answers: Answers, fact: Size, holds: Bool) -> List<Size>? {
  truth = fact_truth(book, answers, fact)
  if truth != :unknown {
    return if truth == truth_of(holds) { [] } else { none }
  }

  gather(book.facts[fact].rules.map(rule => checks_for_rule(book, answers, rule, holds)), not holds)
}

fn gather(parts: [List<Size>?], needs_all: Bool) -> List<Size>? {
  lost = parts.count(part => part is none)
  if (needs_all and lost > 0) or (not needs_all and lost == parts.size) { return none }
  var checks = List<Size>()
  for part in parts {
    if part is some(needed) { checks.extend(needed) }
  }

  checks
}

fn model_step(book: Rulebook, answers: Answers) -> Step {
  truths = book.outcomes.map(outcome => fact_truth(book, answers, outcome.fact))
  if truths.find_where(truth => truth != :no) is some(first) and truths[first] == :yes {
    return :verdict(first)
  }

  var needed = List<Size>()
  for i, outcome in book.outcomes {
    var parts = book.outcomes[..i].map(above => checks_for_fact(book, answers, above.fact, false))
    parts.push(checks_for_fact(book, answers, outcome.fact, true))
    if gather(parts, true) is some(checks) { needed.extend(checks) }
  }

  :ask(needed.min_by(check => (book.checks[check].cost, check)) else return :no_verdict)
}

test "the next step is the model's, whatever has been answered" (seed: u32) {
  var rng = random.new(seed)
  book = random_book(edit rng)
  for answers in all_answers() { expect next_step(book, answers) == model_step(book, answers) }
}

// Whether `fuller` has every yes and no that `answers` has.
fn agrees(fuller: Answers, answers: Answers) -> Bool {
  answers.all((check, answer) => answer == :cant_tell or fuller.get(check) == answer)
}

test "a verdict stands whatever the unknown checks would have shown" (seed: u32) {
  var rng = random.new(seed)
  book = random_book(edit rng)
  sheets = all_answers()
  laptops = sheets.filter(sheet => sheet.count((_, answer) => answer != :cant_tell) == check_count)
  for answers in sheets {
    :verdict(verdict) = next_step(book, answers) else continue
    for laptop in laptops {
      if not agrees(laptop, answers) { continue }
      first = book.outcomes.find_where(outcome => fact_truth(book, laptop, outcome.fact) == :yes)
      expect first == verdict
    }
  }
}

test "it gives up only when no further answer could bring a verdict" (seed: u32) {
  var rng = random.new(seed)
  book = random_book(edit rng)
  for answers in all_answers() {
    if next_step(book, answers) != :no_verdict { continue }
    for check in 0..check_count {
      if answers.has(check) { continue }
      for reading in 0..=1 {
        var more = copy answers
        more[check] = :reading(reading)
        expect next_step(book, more) == :no_verdict
      }
    }
  }
}
