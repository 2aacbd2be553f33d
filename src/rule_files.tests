// Generates the text of a rules file, together with what it means to the model.
import random
import ./model { Check, Condition, Rule, Rules }

pub data RulesFile { text: Text, meaning: Rules }

// The names are shuffled, so neither their lengths nor their spellings follow the file's order.
const outcome_names: List<Text> = ["strip", "repair", "reuse", "sell"]
const fact_names: List<Text> = ["dead", "notable", "costly_fault", "is_old"]
const check_names: List<Text> = ["wet", "boots", "checked", "usb3", "memory_gb", "x"]
const choice_names: List<Text> = ["good", "cracked", "no", "1", "wi-fi"]

// The seconds, as they're written, and as they're told. There are few, so that checks often tie.
const times: List<(Int, Text, Text)> = [
  (9, "9s", "9s"),
  (60, "1m", "1m"),
  (60, "60s", "1m"),
  (90, "1m30s", "1m30s"),
  (3600, "1h", "1h"),
]

type Scale = yes_no | choices | numbers

pub fn pick<T: Copy>(edit rng: random.Rng, items: [T]) -> T { copy items[rng.below(items.size)] }

pub fn random_file(edit rng: random.Rng) -> RulesFile {
  outcomes = some_of(edit rng, outcome_names, 1)
  var checks = List<Check>(), check_lines = List<Text>(), conditions = List<List<Condition>>()
  for name in some_of(edit rng, check_names, 3) {
    (check, line, its_conditions) = random_check(edit rng, name)
    checks.push(check)
    check_lines.push(line)
    conditions.push(its_conditions)
  }

  var rules = random_rules(edit rng, outcomes, conditions)
  outcome_lines = outcomes.map(name => "outcome {name} \"Now {name} it.\"")
  statements = [outcome_lines, check_lines, rules.map(rule => rule_text(edit rng, rule))]

  // The three kinds of statement are mixed, and each kind keeps its order.
  var kinds = List<Size>(), written = [0; 3], text = ""
  for kind, texts in statements { kinds.grow_by(texts.size, kind) }
  rng.shuffle(edit kinds)
  for kind in kinds {
    if kind == 2 { rules[written[kind]].line = text.count("\n") + 1 }
    text.add(statements[kind][written[kind]])
    text.add(pick<Str>(edit rng, ["\n", "\r\n", "\n\n", "  # and not x\n"]))
    written[kind] += 1
  }

  RulesFile { text, meaning: Rules { outcomes, checks, rules } }
}

fn some_of(edit rng: random.Rng, names: [Text], at_least: Size) -> List<Text> {
  var chosen = copy names
  rng.shuffle(edit chosen)
  chosen.truncate(rng.between(at_least, names.size))
  chosen
}

// Returns a check, its text in the file, and each condition that a rule could put on it.
pub fn random_check(edit rng: random.Rng, name: Str) -> (Check, Text, List<Condition>) {
  (seconds, written, time) = pick(edit rng, times)
  question = "What about {name}?"
  var line = "check {name} {written} \"{question}\"", readings = List<Text>(), hint = ""
  var tests = List<(Text, List<Text>)>()  // What follows the name, and the answers that pass.
  match pick(edit rng, Scale.all) {
    :yes_no => {
      readings = ["yes", "no"]
      hint = "yes/no/?"
      tests.push(("", ["yes"]))
    }
    :choices => {
      readings = some_of(edit rng, choice_names, 2)
      hint = "{readings.join("/")}/?"
      line.add(" one of {readings[0]}")
      for choice in readings[1..] {
        line.add(pick<Str>(edit rng, [", ", ",\n  ", "\n  , "]) + choice)
      }

      for choice in readings {
        tests.push((" is {choice}", [choice]))
        tests.push((" is not {choice}", readings.filter(other => other != choice)))
      }
    }
    :numbers => {
      low = pick(edit rng, [-2, 0, 8])
      numbers = List.filled_by(4, i => low + i)
      readings = numbers.map(n => "{n}")
      hint = "{low} to {low + 3}, or ?"
      line.add(" from {low} to {low + 3}")
      for at, n in numbers {
        tests.push((" = {n}", [readings[at]]))
        tests.push((" is not {n}", readings.filter(other => other != readings[at])))
        tests.push((" < {n}", copy readings[..at]))
        tests.push((" <= {n}", copy readings[..at + 1]))
        tests.push((" > {n}", copy readings[at + 1..]))
        tests.push((" >= {n}", copy readings[at..]))
      }
    }
  }

  var conditions = List<Condition>()
  for (words, passing) in tests {
    failing = readings.filter(reading => not passing.has(reading))
    if passing.is_empty() or failing.is_empty() { continue }  // The loader refuses these.
    conditions.push(Condition { name, need: :answer(passing), text: "{name}{words}" })
    conditions.push(Condition { name, need: :answer(failing), text: "not {name}{words}" })
  }

  (Check { name, seconds, time, question, readings, hint }, line, conditions)
}

// A fact only gets rules if another uses it, and they only use the facts after it.
fn random_rules(
  edit rng: random.Rng,
  outcomes: [Text],
  on_checks: [List<Condition>],
) -> List<Rule> {
  var rules = List<Rule>(), used = Set.of(outcomes)
  inner = some_of(edit rng, fact_names, 0)
  for at, fact in outcomes + inner {
    if not used.has(fact) { continue }
    if at == outcomes.size - 1 and rng.chance(0.5) {
      rules.push(Rule { fact, conditions: [], note: random_note(edit rng, rules.size) })
      continue
    }

    usable = inner[max(at - outcomes.size + 1, 0)..]
    for _ in 0..rng.between(1, 3) {
      var conditions = List<Condition>()
      for _ in 0..rng.between(1, 3) {
        longer = conditions + [random_condition(edit rng, on_checks, usable)]
        if model.first_conflict(longer) is none { conditions = longer }  // Or it would be refused.
      }

      used.extend(conditions.map(condition => copy condition.name))
      rules.push(Rule { fact, conditions, note: random_note(edit rng, rules.size) })
    }
  }

  rng.shuffle(edit rules)
  rules
}

pub fn random_condition(
  edit rng: random.Rng,
  on_checks: [List<Condition>],
  facts: [Text],
) -> Condition {
  if facts.is_empty() or rng.chance(0.7) {
    on_check = pick(edit rng, on_checks)
    return pick(edit rng, on_check)
  }

  name = pick(edit rng, facts)
  holds = rng.chance(0.5)
  Condition { name, need: :fact(holds), text: if holds { name } else { "not {name}" } }
}

fn random_note(edit rng: random.Rng, number: Int) -> Text? {
  if rng.chance(0.6) { "See note {number}." } else { none }
}

fn rule_text(edit rng: random.Rng, rule: Rule) -> Text {
  gap = pick<Str>(edit rng, [" ", " ", "\n  "])
  because = if rule.note is some(note) { "{gap}because \"{note}\"" } else { "" }
  if rule.conditions.is_empty() { return "otherwise {rule.fact}{because}" }
  "{rule.fact} if {rule.conditions.map(each => copy each.text).join("{gap}and ")}{because}"
}
