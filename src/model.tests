// A slow, plain model of what a rules file means. It knows things by their names, and imports
// nothing from the program, so that one slip can't change both.
//
// Use this model for any test that starts from a file's text, which rule_files.tests generates
// along with its meaning. The one in reasoning.tests serves only that file.

pub data Check {
  name: Text,
  seconds: Int,
  time: Text,  // The same time, as the volunteer is told it.
  question: Text,
  readings: List<Text>,  // Every answer but can't tell.
  hint: Text,
}

pub type Need = answer(among: List<Text>) | fact(holds: Bool)
pub data Condition { name: Text, need: Need, text: Text }
pub data Rule { fact: Text, conditions: List<Condition>, note: Text?, line: Int = 0 }

// Each list is in the order of the file.
pub data Rules { outcomes: List<Text>, checks: List<Check>, rules: List<Rule> }

// The answers by their checks' names, from the oldest to the latest.
pub type Sheet = Map<Text, Text>

pub const cant_tell: Str = "can't tell"

pub type Truth = yes | no | unknown

fn truth_of(holds: Bool) -> Truth {
  if holds { :yes } else { :no }
}

pub fn Rules.check_named(self, name: Str) -> Check {
  @checks.first_where(check => check.name == name) else panic("no check is called {name}")
}

pub fn Rules.rules_for(self, fact: Str) -> List<Rule> { @rules.filter(rule => rule.fact == fact) }

// Returns the position of the first condition that can't be met along with those before it.
pub fn first_conflict(conditions: [Condition]) -> Int? {
  for at, condition in conditions {
    needs = conditions[..at].filter(each => each.name == condition.name).map(each => copy each.need)
    is_possible = match condition.need {
      :answer(among) =>
        among.any(answer => needs.all(need => need is :answer(others) and others.has(answer)))
      :fact(holds) => not needs.has(:fact(not holds))
    }

    if not is_possible { return at }
  }

  none
}

pub fn Rules.condition_truth(self, sheet: Sheet, condition: Condition) -> Truth {
  match condition.need {
    :answer(among) => {
      answer = sheet.get(condition.name) else return :unknown
      if answer == cant_tell { :unknown } else { truth_of(among.has(answer)) }
    }
    :fact(holds) => {
      truth = @fact_truth(sheet, condition.name)
      if truth == :unknown { :unknown } else { truth_of(truth == truth_of(holds)) }
    }
  }
}

pub fn Rules.rule_truth(self, sheet: Sheet, rule: Rule) -> Truth {
  truths = rule.conditions.map(condition => @condition_truth(sheet, condition))
  if truths.has(:no) { :no } else if truths.has(:unknown) { :unknown } else { :yes }
}

pub fn Rules.fact_truth(self, sheet: Sheet, fact: Str) -> Truth {
  truths = @rules_for(fact).map(rule => @rule_truth(sheet, rule))
  if truths.has(:yes) { :yes } else if truths.has(:unknown) { :unknown } else { :no }
}

pub fn Rules.verdict(self, sheet: Sheet) -> Text? {
  first = try @outcomes.first_where(outcome => @fact_truth(sheet, outcome) != :no)
  if @fact_truth(sheet, first) == :yes { copy first } else { none }
}

pub fn Rules.hangs_on(self, sheet: Sheet, rule: Rule, check: Str) -> Bool {
  rule.conditions.any(condition => match condition.need {
    :answer(_) => condition.name == check
    :fact(_) => @fact_truth(sheet, condition.name) == :unknown
      and @rules_for(condition.name)
        .any(inner => @rule_truth(sheet, inner) == :unknown and @hangs_on(sheet, inner, check))
  })
}

// The unanswered checks that a goal needs, or none if it's out of reach.
pub type Needed = List<Text>?

fn Rules.needed_by_condition(self, sheet: Sheet, condition: Condition, holds: Bool) -> Needed {
  if @condition_truth(sheet, condition) == truth_of(holds) { return [] }
  match condition.need {
    :answer(_) => if sheet.has(condition.name) { none } else { [condition.name] }
    :fact(wanted) => @needed_by_fact(sheet, condition.name, wanted == holds)
  }
}

pub fn Rules.needed_by_rule(self, sheet: Sheet, rule: Rule, holds: Bool) -> Needed {
  parts = rule.conditions.map(condition => @needed_by_condition(sheet, condition, holds))
  if holds { needed_by_all(parts) } else { needed_by_any(parts) }
}

pub fn Rules.needed_by_fact(self, sheet: Sheet, fact: Str, holds: Bool) -> Needed {
  parts = @rules_for(fact).map(rule => @needed_by_rule(sheet, rule, holds))
  if holds { needed_by_any(parts) } else { needed_by_all(parts) }
}

pub fn Rules.needed_by_verdict(self, sheet: Sheet, outcome: Str) -> Needed {
  at = try @outcomes.find(outcome)
  needed_by_all(@outcomes[..at + 1].map(each => @needed_by_fact(sheet, each, each == outcome)))
}

fn needed_by_all(parts: [Needed]) -> Needed {
  var checks = List<Text>()
  for part in parts { checks.extend(try part) }
  checks
}

fn needed_by_any(parts: [Needed]) -> Needed {
  if parts.any(part => part is some([])) { return [] }
  in_reach = parts.filter(part => part is not none)
  if in_reach.is_empty() { none } else { needed_by_all(in_reach) }
}

// Returns the quickest check that's needed, and of two that take as long, the one written first.
pub fn Rules.next_check(self, sheet: Sheet) -> Check? {
  needed = try needed_by_any(@outcomes.map(outcome => @needed_by_verdict(sheet, outcome)))
  var best: Check? = none
  for check in @checks {
    if not needed.has(check.name) { continue }
    if best is some(quickest) and quickest.seconds <= check.seconds { continue }
    best = check
  }

  best
}

// --- A laptop's record, which is a sheet that may have been filled in under other rules

// Returns the answers that aren't set aside.
pub fn Rules.counted(self, record: Sheet) -> Sheet {
  var sheet = copy record
  sheet.retain((name, answer) => @checks.any(check => {
    check.name == name and (answer == cant_tell or check.readings.has(answer))
  }))

  sheet
}

pub fn record_lines(record: Sheet) -> List<Text> {
  record.map((name, answer) => "{name} {if answer == cant_tell { "?" } else { answer[..] }}\n")
}
