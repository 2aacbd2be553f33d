// Turns a rules file into a Rulebook, and refuses one that can't mean what its writer intended.
import graph
import scan
import ./conflicts
import ./rulebook { Check, Comparison, Condition, Fact, Outcome, Rule, Rulebook, Scale, Test }
import ./syntax { Phrase, Statement, Word }

// A mistake in the file, at a byte offset.
data Mistake { at: Size, message: Text }

fn mistake(word: Word, message: Str) -> Mistake { Mistake { at: word.at, message } }

// A rule as it's written. An `otherwise` is a rule with no phrases.
data Draft { name: Word, phrases: List<Phrase>, note: Text? }

// A file's statements, grouped by the names that they define.
type Definitions {
  checks: Map<Text, Check> = Map(),
  outcomes: Map<Text, (Word, Text)> = Map(),
  rules: Map<Text, List<Draft>> = Map(),
}

pub fn load(file: Str) -> Rulebook {
  text = file.trim_prefix("\u{feff}")  // Some editors start a file with a byte-order mark.
  statements = syntax.parse(text)
  build(statements, scan.LineIndex.new(text)) catch found {
    fail scan.new(text).error_at(found.at, found.message)
  }
}

fn build(statements: [Statement], lines: scan.LineIndex) -> Rulebook {
  // No check is lost, and of two that take as long, the one that's written first stays first.
  claim if succeeds {
    keeps_ties(result.checks, collect(statements).checks.values(), (a, b) => a.cost < b.cost)
  }

  claim if succeeds { can_all_hold(result.facts, result.checks) }

  defined = collect(statements)
  defined.check_uses()
  defined.check_outcomes()

  checks = defined.checks.values().sorted_by(check => check.cost)
  order = defined.fact_order()
  var positions = Map<Text, Size>()
  for at, check in checks { positions[check.name] = at }
  for at, name in order { positions[name] = at }

  facts = order.map(name => Fact {
    name,
    rules: defined.rules[name].map(draft => Rule {
      line: lines.line_at(draft.name.at),
      conditions: draft.phrases.map(phrase => defined.resolve(phrase, positions[phrase.name.text])),
      note: draft.note,
    }),
  })

  defined.check_conflicts(facts, checks)

  outcomes =
    defined.outcomes.map((name, entry) => Outcome { fact: positions[name], advice: entry.1 })
  Rulebook(checks, facts, outcomes)
}

fn collect(statements: [Statement]) -> Definitions {
  var defined = Definitions {}
  for statement in statements {
    match statement {
      :check(name, check) => {
        defined.refuse_repeat(name)
        defined.checks[name.text] = check
      }
      :outcome(name, advice) => {
        defined.refuse_repeat(name)
        defined.outcomes[name.text] = (name, advice)
      }
      :rule(name, phrases, note) => defined.add_rule(Draft { name, phrases, note })
      :otherwise(name, note) => defined.add_rule(Draft { name, phrases: [], note })
    }
  }

  defined
}

fn Definitions.refuse_repeat(self, name: Word) {
  if @checks.has(name.text) or @outcomes.has(name.text) {
    fail mistake(name, "{name.text} is declared twice")
  }
}

fn Definitions.add_rule(edit self, draft: Draft) {
  @rules.get_or_insert(draft.name.text, []).push(draft)
}

// A misspelled name would otherwise define a new fact, and its rule would silently never apply.
fn Definitions.check_uses(self) {
  var used = Set<Text>()
  for draft in @rules.values().flat_map(drafts => copy drafts) {
    for phrase in draft.phrases {
      name = phrase.name
      if @outcomes.has(name.text) {
        fail mistake(name, "{name.text} is an outcome, so a rule can't depend on it")
      }

      if not @checks.has(name.text) and not @rules.has(name.text) {
        fail mistake(name, "{name.text} isn't a check, and no rule concludes it")
      }

      used.add(name.text)
    }
  }

  for name, drafts in @rules {
    if @checks.has(name) {
      fail mistake(drafts[0].name, "{name} is a check, so a rule can't conclude it")
    }

    if not @outcomes.has(name) and not used.has(name) {
      fail mistake(drafts[0].name, "{name} isn't an outcome, and no rule uses it")
    }
  }
}

fn Definitions.check_outcomes(self) {
  last = @outcomes.keys().last() else fail Mistake { at: 0, message: "there's no `outcome` line" }
  for name, entry in @outcomes {
    if not @rules.has(name) { fail mistake(entry.0, "no rule concludes {name}") }
  }

  for name, drafts in @rules {
    fallback = drafts.first_where(draft => draft.phrases.is_empty()) else continue
    if name != last {
      fail mistake(fallback.name, "`otherwise` can only name the last outcome, which is {last}")
    }

    if drafts.size > 1 {
      fail mistake(
        fallback.name,
        "with this `otherwise`, other rules for {name} would never matter",
      )
    }
  }
}

spec fn can_all_hold(facts: [Fact], checks: [Check]) -> Bool {
  every fact in facts {
    every rule in fact.rules {
      conflicts.can_be_met(rule.conditions, rule.conditions.size, checks)
    }
  }
}

// A rule that can never hold most often has an `and` where its writer meant "or".
fn Definitions.check_conflicts(self, facts: [Fact], checks: [Check]) {
  claim succeeds == can_all_hold(facts, checks)

  var found = List<Mistake>()
  for done, fact in facts {
    for position, rule in fact.rules {
      invariant found.is_empty()
        == (can_all_hold(facts[..done], checks) and every each in fact.rules[..position] {
          conflicts.can_be_met(each.conditions, each.conditions.size, checks)
        })

      conflict = conflicts.first_conflict(rule.conditions, checks) else continue
      phrase = @rules[fact.name][position].phrases[conflict]
      message = "`{phrase.text}` can't be met along with the conditions before it: "
        + "\"or\" takes a second rule for {fact.name}"
      found.push(Mistake { at: phrase.at, message })
    }
  }

  if found.min_by(each => each.at) is some(first) { fail first }
}

// Returns the names of the facts, each after those that its rules use.
fn Definitions.fact_order(self) -> List<Text> {
  var edges = List<(Text, Text)>()
  for name, drafts in @rules {
    for draft in drafts {
      for phrase in draft.phrases {
        if @rules.has(phrase.name.text) { edges.push((name, phrase.name.text)) }
      }
    }
  }

  match graph.dependency_order(@rules.keys(), edges) {
    :sorted(names) => names
    :cycle(names) => fail mistake(
      @rules[names[0]][0].name,
      "these rules go in a circle: {names.join(" needs ")} needs {names[0]}",
    )
  }
}

// `position` is that of the check or the fact that the phrase names.
fn Definitions.resolve(self, phrase: Phrase, position: Size) -> Condition {
  expected = not phrase.is_negated
  if @checks.get(phrase.name.text) is some(check) {
    test = resolve_test(phrase, check.scale)
    return Condition { subject: :check(position, test), expected, text: phrase.text }
  }

  name = phrase.name
  if phrase.compared is not none {
    fail mistake(name, "{name.text} isn't a check: write `{name.text}` or `not {name.text}`")
  }

  Condition { subject: :fact(position), expected, text: phrase.text }
}

fn resolve_test(phrase: Phrase, scale: Scale) -> Test {
  name = phrase.name.text
  match scale {
    :yes_no => {
      if phrase.compared is none { return Test { comparison: :equal, value: 1 } }
      fail mistake(phrase.name, "{name} is yes or no: write `{name}` or `not {name}`")
    }
    :choices(choices) => {
      some((:equal, choice)) = phrase.compared
        else fail mistake(phrase.name, "{name} has choices: write `{name} is {choices[0]}`")
      value = choices.find(choice.text)
        else fail mistake(choice, "{name} is one of {choices.join(", ")}, and never {choice.text}")
      Test { comparison: :equal, value }
    }
    :numbers(low, high) => {
      (comparison, number) = phrase.compared
        else fail mistake(phrase.name, "{name} is a number: compare it, as in `{name} > {low}`")
      value = number.text.to_int() else fail mistake(number, "expected a whole number")
      test = Test { comparison, value }
      if not can_go_either_way(test, low, high) {
        fail mistake(number, "{name} is from {low} to {high}, so no answer could change this")
      }

      test
    }
  }
}

fn can_go_either_way(test: Test, low: Int, high: Int) -> Bool {
  if test.comparison == :equal { return low <= test.value <= high }
  test.passes(low) != test.passes(high)
}
