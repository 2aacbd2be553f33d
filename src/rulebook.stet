// The repairers' rules, with every name resolved to a position in a list.

// What a check can find. Every finding is kept as a number, called a reading: 0 for no and 1 for
// yes, a choice's position, or the number itself.
pub type Scale = yes_no | choices(List<Text>) | numbers(low: Int, high: Int)

pub data Check { name: Text, cost: Duration, question: Text, scale: Scale }

pub type Comparison = equal | below | at_most | above | at_least
pub data Test { comparison: Comparison, value: Int }

pub fn Test.passes(self, reading: Int) -> Bool {
  // The other claims share this function with the code, so only this one can catch a slip in it.
  claim if reading < @value { result == (@comparison is :below | :at_most) }
  claim if reading == @value { result == (@comparison is :at_most | :equal | :at_least) }
  claim if reading > @value { result == (@comparison is :at_least | :above) }

  match @comparison {
    :equal => reading == @value
    :below => reading < @value
    :at_most => reading <= @value
    :above => reading > @value
    :at_least => reading >= @value
  }
}

pub type Subject = check(Size, Test) | fact(Size)

// A condition is met when its subject's truth equals `expected`, which a `not` makes false.
pub data Condition { subject: Subject, expected: Bool, text: Text }

// A rule holds when all of its conditions are met.
pub data Rule { line: Int, conditions: List<Condition>, note: Text? = none }

// An `otherwise` is kept as a rule with no conditions, so it holds whatever the answers are.
pub fn Rule.is_otherwise(self) -> Bool { @conditions.is_empty() }

// A fact holds when any of its rules does.
pub data Fact { name: Text, rules: List<Rule> }

// The loader allows such a fact no other rule.
pub fn Fact.has_otherwise(self) -> Bool { @rules.any(rule => rule.is_otherwise()) }

pub data Outcome { fact: Size, advice: Text }

// The checks go from quickest to slowest, a fact comes after the facts that its rules use, and the
// outcomes are in order of precedence.
pub type Rulebook {
  pub readonly checks: List<Check>,
  pub readonly facts: List<Fact>,
  pub readonly outcomes: List<Outcome>,
  check_positions: Map<Text, Size>,
}
  where is_quickest_first(checks)
    and is_well_founded(facts, checks.size)
    and outcomes.all(outcome => outcome.fact < facts.size)
  claim every name, at in @check_positions { at < @checks.size and @checks[at].name == name }
  claim if has_distinct_names(@checks) {
    every at, check in @checks { @check_positions.get(check.name) == at }
  }

pub fn Rulebook.new(
  take checks: List<Check>,
  take facts: List<Fact>,
  take outcomes: List<Outcome>,
) -> Rulebook {
  claim identical(result.checks, checks) and identical(result.facts, facts)

  var check_positions = Map<Text, Size>()
  for at, check in checks { check_positions[check.name] = at }

  Rulebook { checks, facts, outcomes, check_positions }
}

// The loader refuses a file that declares a name twice.
pub spec fn has_distinct_names(checks: [Check]) -> Bool {
  every a in 0..checks.size {
    every b in 0..checks.size { a == b or checks[a].name != checks[b].name }
  }
}

// Each statement of a file begins on a line of its own.
pub spec fn has_distinct_lines(facts: [Fact]) -> Bool {
  every a in facts {
    every b in facts {
      every x in a.rules {
        every y in b.rules { x.line != y.line or x == y }
      }
    }
  }
}

pub fn Rulebook.outcome_name(self, outcome: Size) -> Str { @facts[@outcomes[outcome].fact].name }

// Returns the position of the check that has this name.
pub fn Rulebook.find_check(self, name: Str) -> Size? {
  claim if result is some(at) { at < @checks.size and @checks[at].name == name }
  claim if has_distinct_names(@checks) {
    every at, check in @checks { check.name != name or result == at }
  }

  @check_positions.get(name)
}

fn is_quickest_first(checks: [Check]) -> Bool {
  every i in 1..checks.size { checks[i - 1].cost <= checks[i].cost }
}

fn is_well_founded(facts: [Fact], check_count: Size) -> Bool {
  every i in 0..facts.size {
    facts[i].rules.all(rule => rule.conditions.all(condition => match condition.subject {
      :check(check, _) => check < check_count
      :fact(fact) => fact < i
    }))
  }
}
