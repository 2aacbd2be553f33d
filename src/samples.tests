// The example rules, and small generated rulebooks and answers, for the tests of several modules.
import random
import ./reasoning { Answer, Answers }
import ./rulebook { Check, Condition, Fact, Outcome, Rule, Rulebook, Test }

pub const example: [u8] = embed "../examples/laptops.rules"

pub const check_count = 5

// Returns a rulebook of yes-or-no checks, whose last few facts are its outcomes.
pub fn random_book(edit rng: random.Rng) -> Rulebook {
  var checks = List<Check>(), facts = List<Fact>(), line = 0
  for i in 0..check_count {
    cost = Duration.from_seconds(1 + rng.below(4))
    checks.push(Check { name: "check{i}", cost, question: "Check {i}?", scale: :yes_no })
  }

  checks.sort_by(check => check.cost)
  outcome_count = 1 + rng.below(3)
  inner_count = rng.below(4)
  for i in 0..inner_count + outcome_count {
    var rules = List<Rule>()
    for _ in 0..1 + rng.below(2) {
      var conditions = List<Condition>()
      for _ in 0..1 + rng.below(3) {
        conditions.push(random_condition(edit rng, checks, facts[..min(i, inner_count)]))
      }

      line += 1
      rules.push(Rule { line, conditions })
    }

    facts.push(Fact { name: "fact{i}", rules })
  }

  // Some rulebooks end with an `otherwise`.
  if rng.below(3) == 0 {
    facts[facts.size - 1].rules = [Rule { line, conditions: [] }]
  }

  outcomes =
    List.filled_by(outcome_count, i => Outcome { fact: inner_count + i, advice: "Do {i}." })
  Rulebook(checks, facts, outcomes)
}

fn random_condition(edit rng: random.Rng, checks: [Check], facts: [Fact]) -> Condition {
  expected = rng.below(3) > 0
  prefix = if expected { "" } else { "not " }
  at = rng.below(checks.size + facts.size)
  if at < facts.size {
    return Condition { subject: :fact(at), expected, text: "{prefix}{facts[at].name}" }
  }

  check = at - facts.size
  Condition {
    subject: :check(check, Test { comparison: :equal, value: 1 }),
    expected,
    text: "{prefix}{checks[check].name}",
  }
}

// Returns every way to answer the checks with yes, no, can't tell or not at all.
pub fn all_answers() -> List<Answers> {
  var sheets: List<Answers> = [Map()]
  for check in 0..check_count {
    for sheet in copy sheets {
      for answer in [Answer.reading(0), Answer.reading(1), Answer.cant_tell] {
        var longer = copy sheet
        longer[check] = answer
        sheets.push(longer)
      }
    }
  }

  sheets
}
