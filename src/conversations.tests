// Holds generated conversations about generated rules files, and compares what the volunteer reads
// with the model. The program gets only the file's text, the given answers and the typed lines.
import random
import ./given
import ./interview { Interview }
import ./loader
import ./model { Check, Condition, Needed, Rule, Rules, Sheet, Truth, cant_tell }
import ./rule_files { RulesFile, pick, random_file }

pub type Move = answer | change(name: Text) | undo(name: Text) | why | answers | refused

// A typed line, the model's answers on either side of it, and what the program printed.
pub data Turn {
  line: Text,
  move: Move,
  before: Sheet,
  after: Sheet,
  reply: Text,
  prompt: Text,
  listing: Text,  // What `answers` would print next.
  opening: Text,  // How an interview with these answers would begin.
}

// What a piped run prints of the typed line. A control character isn't echoed.
pub fn Turn.echo(self) -> Text { "{@line.replace("\t", "\u{fffd}")}\n" }

// The input that takes these turns.
pub fn typed(turns: [Turn]) -> Text { turns.map(turn => "{turn.line}\n").join("") }

// What a piped run prints during these turns.
pub fn printed(turns: [Turn]) -> Text {
  turns.map(turn => "{turn.echo()}{turn.reply}{turn.prompt}").join("")
}

pub data Conversation {
  file: RulesFile,
  options: Text,  // The command line's --given options, each after a space.
  given: Sheet,
  first_listing: Text,
  opening: Text,
  first_prompt: Text,
  turns: List<Turn>,
}

// A test that calls this runs twice for each seed: without given answers, and with them.
pub fn converse(seed: u32) -> Conversation {
  has_given = each(false, true)
  var rng = random.new(seed), sheet = Sheet(), turns = List<Turn>()
  file = random_file(edit rng)
  pairs = if has_given { random_given(edit rng, file.meaning, edit sheet) } else { [] }
  book = loader.load(file.text)
  var interview = Interview(book, given.parse(pairs, book))
  first_sheet = copy sheet
  first_listing = listing_of(interview)
  opening = interview.opening()
  first_prompt = interview.prompt()
  for _ in 0..40 {
    before = copy sheet
    (move, words) = random_move(edit rng, file.meaning, edit sheet)
    line = if rng.chance(0.2) { " {words.upper_ascii().replace(" ", "  ")}\t" } else { words }
    reply = interview.reply(line) else panic("`{line}` ended the conversation")
    prompt = interview.prompt()
    listing = listing_of(interview)
    turns.push(Turn {
      line,
      move,
      before,
      after: sheet,
      reply,
      prompt,
      listing,
      opening: interview.opening(),
    })
  }

  options = pairs.map(pair => " --given {pair}").join("")
  Conversation { file, options, given: first_sheet, first_listing, opening, first_prompt, turns }
}

fn listing_of(take interview: Interview) -> Text { interview.reply("answers") else "" }

// Chooses answers to some checks, needed or not, and puts them on the sheet as if they were typed.
fn random_given(edit rng: random.Rng, rules: Rules, edit sheet: Sheet) -> List<Text> {
  var checks = copy rules.checks, pairs = List<Text>()
  rng.shuffle(edit checks)
  for check in checks.first_items(rng.between(1, checks.size)) {
    sheet[check.name] = pick(edit rng, check.readings)
    pair = "{check.name}={sheet[check.name]}"
    pairs.push(if rng.chance(0.3) { pair.upper_ascii() } else { pair })
  }

  pairs
}

// Chooses a line, and does to the sheet what that line should.
pub fn random_move(edit rng: random.Rng, rules: Rules, edit sheet: Sheet) -> (Move, Text) {
  asked = rules.next_check(sheet)
  if asked is some(check) and rng.chance(0.6) {
    (answer, words) = random_answer(edit rng, check)
    sheet[check.name] = answer
    return (:answer, words)
  }

  check = pick(edit rng, rules.checks)
  match rng.below(10) {
    0..=3 => {
      (answer, words) = random_answer(edit rng, check)
      line = "change {check.name} {words}"
      if not sheet.has(check.name) or sheet[check.name] == answer { return (:refused, line) }
      sheet.retain((name, _) => name != check.name)
      sheet[check.name] = answer
      (:change(check.name), line)
    }
    4 => {
      if not sheet.has(check.name) { return (:refused, "undo {check.name}") }
      sheet.retain((name, _) => name != check.name)
      (:undo(check.name), "undo {check.name}")
    }
    5 => {
      latest = sheet.keys().last() else return (:refused, "undo")
      sheet.retain((name, _) => name != latest)
      (:undo(latest), "undo")
    }
    6 | 7 => (if asked is none { :refused } else { :why }, "why")
    8 => (:answers, "answers")
    else => {
      lines: List<Text> = ["", "no idea", "12", "change {check.name} 12", "undo {check.name} now"]
      (:refused, if asked is none { pick(edit rng, check.readings) } else { pick(edit rng, lines) })
    }
  }
}

// Returns an answer, and a way to type it.
fn random_answer(edit rng: random.Rng, check: Check) -> (Text, Text) {
  if rng.chance(0.25) {
    return (cant_tell, pick<Text>(edit rng, ["?", "can't tell", "don’t know", "not sure"]))
  }

  reading = pick(edit rng, check.readings)
  (reading, reading)
}

pub fn expected_prompt(rules: Rules, sheet: Sheet) -> Text {
  check = rules.next_check(sheet) else return "[done]> "
  "{check.name} [{check.hint}]> "
}

// Returns the question, or the first lines of the ending.
fn expected_step(rules: Rules, sheet: Sheet) -> Text {
  if rules.next_check(sheet) is some(check) { return "{check.question} (about {check.time})\n" }
  outcome = rules.verdict(sheet) else return "No verdict: ask a repairer.\n"
  "Verdict: {outcome}\nNow {outcome} it.\n"
}

// Returns the question or the ending that a reply closes with, if it has one.
fn Turn.step(self) -> Str? {
  if @move == :answer { @reply.strip_prefix("\n") } else { @reply.cut_text("\n\n").1 }
}

test "the questions and the verdict are the ones that the file's text calls for" (seed: u32) {
  talk = converse(seed)
  rules = talk.file.meaning
  expect talk.opening.contains("\n\n{expected_step(rules, talk.given)}")
  expect talk.first_prompt == expected_prompt(rules, talk.given)
  for turn in talk.turns {
    expect turn.prompt == expected_prompt(rules, turn.after)

    // An answer leads to the next step, and so does a revision, unless the same question waits.
    asked = rules.next_check(turn.before)
    is_waiting = asked is not none and asked == rules.next_check(turn.after)
    if turn.move is :answer | :change(_) | :undo(_) and not is_waiting {
      expect turn.step() is some(step) and step.starts_with(expected_step(rules, turn.after))
    } else {
      expect turn.step() is none
    }
  }
}

// --- The reasons

table status(truth: Truth) -> Str {
  :yes     => "holds"
  :no      => "is ruled out"
  :unknown => "is undecided"
}

// Returns the true line about one of a rule's conditions.
fn ground_line(rules: Rules, sheet: Sheet, rule: Rule, condition: Condition) -> Text {
  link = if rules.condition_truth(sheet, condition) == :yes { "and" } else { "but" }
  found = if condition.need is :fact(_) {
    "{condition.name} {status(rules.fact_truth(sheet, condition.name))}"
  } else if sheet.get(condition.name) is some(answer) {
    if answer == cant_tell { "you couldn't tell" } else { "you answered {answer}" }
  } else {
    "it wasn't checked"
  }

  "    Line {rule.line} needs {condition.text}, {link} {found}."
}

// Checks one fact's heading and the lines under it, and returns the conditions that they cite.
fn check_reason(rules: Rules, sheet: Sheet, fact: Str, lines: [Str]) -> List<Condition> {
  truth = rules.fact_truth(sheet, fact)
  var cited = List<Condition>(), expected: List<Text> = ["  {fact} {status(truth)}."]
  if truth == :yes {
    // Any rule that holds will do, with its own note and all of its conditions.
    holding = rules.rules_for(fact).filter(rule => rules.rule_truth(sheet, rule) == :yes)
    rule = holding.first_where(each => lines.any(line => line.contains("Line {each.line} ")))
      else holding[0]
    if rule.conditions.is_empty() { expected[0] = "  {fact} holds, as no other outcome does." }
    if rule.note is some(note) { expected[0].add(" {note}") }
    expected.extend(rule.conditions.map(each => ground_line(rules, sheet, rule, each)))
    cited.extend(rule.conditions)
  } else {
    // A rule that failed needs any one condition that did. An undecided one needs all that are.
    for rule in rules.rules_for(fact) {
      rule_truth = rules.rule_truth(sheet, rule)
      var causes = rule.conditions.filter(each => rules.condition_truth(sheet, each) == rule_truth)
      if rule_truth == :no {
        at = causes.find_where(each => lines.has(ground_line(rules, sheet, rule, each))) else 0
        causes = [copy causes[at]]
      }

      expected.extend(causes.map(each => ground_line(rules, sheet, rule, each)))
      cited.extend(causes)
    }
  }

  expect lines.join("\n") == expected.join("\n")
  cited
}

// Checks that an ending's reasons are true, and explain just these outcomes and the facts that they
// cite, once each. Returns the answers that they cite.
fn check_reasons(rules: Rules, sheet: Sheet, ending: Str, outcomes: [Text]) -> Sheet {
  reasons = ending.cut_text("\n\nReasons:\n").1 else panic("there are no reasons in {ending}")
  var blocks = List<List<Str>>()
  for line in reasons.trim_end().lines() {
    if not line.starts_with("    ") { blocks.push([]) }
    blocks[blocks.size - 1].push(line)
  }

  var explained = List<Text>(), mentioned = Set.of(outcomes), cited = Sheet()
  for block in blocks {
    fact = block[0].trim().cut(' ').0
    explained.push(fact)
    for condition in check_reason(rules, sheet, fact, block) {
      if condition.need is :fact(_) { mentioned.add(condition.name) }
      if sheet.get(condition.name) is some(answer) { cited[condition.name] = answer }
    }
  }

  expect explained.sorted() == mentioned.keys().sorted()
  cited
}

// Returns what comes first of the notes before an ending's reasons.
fn also_found(rules: Rules, sheet: Sheet, ending: Str) -> Text {
  reasons = ending.cut_text("\n\nReasons:\n").1 else panic("there are no reasons in {ending}")
  var lines = ""
  for rule in rules.rules {
    note = rule.note else continue
    if rule.conditions.is_empty() or rules.rule_truth(sheet, rule) != :yes { continue }
    if reasons.contains("    Line {rule.line} needs ") { continue }
    lines.add("  Line {rule.line} holds. {note}\n")
  }

  if lines.is_empty() { "" } else { "Also found:\n{lines}\n" }
}

// Returns what an ending has just before its reasons.
fn not_ruled_out(rules: Rules, sheet: Sheet) -> Text {
  unknown = rules.checks
    .filter(check => sheet.get(check.name) == cant_tell)
    .sorted_by(check => check.seconds)
    .map(check => copy check.name)
  var lines = ""
  for rule in rules.rules {
    note = rule.note else continue
    names = unknown.filter(name => rules.hangs_on(sheet, rule, name))
    if rules.rule_truth(sheet, rule) == :unknown and not names.is_empty() {
      lines.add("  Line {rule.line}, since you couldn't tell {names.join(", ")}. {note}\n")
    }
  }

  if lines.is_empty() { "" } else { "Not ruled out:\n{lines}\n" }
}

test "the reasons that are printed are true, and are enough for the verdict" (seed: u32) {
  talk = converse(seed)
  rules = talk.file.meaning
  for turn in talk.turns {
    ending = turn.step() else continue
    verdict = rules.verdict(turn.after) else continue
    at = rules.outcomes.find(verdict) else panic("a verdict is an outcome")
    cited = check_reasons(rules, turn.after, ending, rules.outcomes[..at + 1])
    expect rules.verdict(cited) == verdict
    notes = also_found(rules, turn.after, ending) + not_ruled_out(rules, turn.after)
    expect ending.contains(" it.\n\n{notes}Reasons:\n  {verdict} holds")
  }
}

// Returns the names after "You couldn't tell".
pub fn listed_unknowns(ending: Str) -> List<Text> {
  rest = ending.cut_text("\nYou couldn't tell: ").1 else return []
  rest.cut('\n').0.split(',').map(name => "{name.trim()}")
}

// Returns each can't tell that a chain of undecided rules leads to from this fact.
fn unknowns_behind(rules: Rules, sheet: Sheet, fact: Str) -> List<Text> {
  var found = List<Text>()
  if rules.fact_truth(sheet, fact) != :unknown { return found }
  for rule in rules.rules_for(fact) {
    if rules.rule_truth(sheet, rule) != :unknown { continue }
    for condition in rule.conditions {
      if condition.need is :fact(_) { found.extend(unknowns_behind(rules, sheet, condition.name)) }
      if sheet.get(condition.name) == cant_tell { found.push(condition.name) }
    }
  }

  found
}

test "with no verdict, it truly says what's still possible and what's in the way" (seed: u32) {
  talk = converse(seed)
  rules = talk.file.meaning
  for turn in talk.turns {
    sheet = turn.after
    ending = turn.step() else continue
    if rules.next_check(sheet) is not none or rules.verdict(sheet) is not none { continue }

    var possible = List<Text>(), explained = List<Text>()
    for at, outcome in rules.outcomes {
      above = rules.outcomes[..at]
      if above.all(each => rules.needed_by_fact(sheet, each, false) is not none) {
        explained.push(outcome)
      }

      is_beaten = above.any(each => rules.fact_truth(sheet, each) == :yes)
      if not is_beaten and rules.fact_truth(sheet, outcome) != :no { possible.push(outcome) }
    }

    cited = check_reasons(rules, sheet, ending, explained)
    first = cited.keys().filter(name => cited[name] == cant_tell)
    expect first.is_empty() == possible.is_empty()

    // The unknown checks that the reasons cite come first, and then those of the lower outcomes.
    unknown = listed_unknowns(ending)
    in_the_way = Set.of(possible.flat_map(outcome => unknowns_behind(rules, sheet, outcome)))
    expect unknown.first_items(first.size) == first
    expect unknown.sorted() == in_the_way.keys().sorted()
    summary = if possible.is_empty() {
      "Every outcome is ruled out."
    } else {
      "Still possible: {possible.join(", ")}\nYou couldn't tell: {unknown.join(", ")}"
    }

    notes = also_found(rules, sheet, ending) + not_ruled_out(rules, sheet)
    expect ending.cut_text("Reasons:\n").0 == "No verdict: ask a repairer.\n{summary}\n\n{notes}"
  }
}

test "a repairer who makes the listed and unasked checks can finish the job" (seed: u32) {
  talk = converse(seed)
  rules = talk.file.meaning
  var rng = random.new(seed)
  for turn in talk.turns {
    ending = turn.step() else continue
    if not ending.starts_with("No verdict") { continue }

    listed = listed_unknowns(ending)
    for _ in 0..8 {
      var sheet = copy turn.after
      for check in rules.checks {
        if listed.has(check.name) or not sheet.has(check.name) {
          sheet[check.name] = pick(edit rng, check.readings)
        }
      }

      expect rules.verdict(sheet) is not none
        or rules.outcomes.all(outcome => rules.fact_truth(sheet, outcome) == :no)
    }
  }
}

test "an ending shows each note that making the unknown checks could settle, and none that has failed" (
  seed: u32,
) {
  talk = converse(seed)
  rules = talk.file.meaning
  var rng = random.new(seed)
  for turn in talk.turns {
    ending = turn.step() else continue
    warnings = ending.cut_text("Reasons:\n").0
    if rules.next_check(turn.after) is not none { continue }

    for _ in 0..8 {
      var sheet = copy turn.after
      for name, answer in turn.after {
        if answer == cant_tell {
          sheet[name] = pick(edit rng, rules.check_named(name).readings)
        }
      }

      for rule in rules.rules {
        note = rule.note else continue
        truth = rules.rule_truth(turn.after, rule)
        if truth != rules.rule_truth(sheet, rule) { expect warnings.contains(note) }
        if truth == :no { expect not warnings.contains(note) }
      }
    }
  }
}

test "an ending shows the note of each rule whose conditions the answers meet, once" (seed: u32) {
  talk = converse(seed)
  rules = talk.file.meaning
  for turn in talk.turns {
    if rules.next_check(turn.after) is not none { continue }
    for rule in rules.rules {
      note = rule.note else continue
      if rule.conditions.is_empty() or rules.rule_truth(turn.after, rule) != :yes { continue }
      expect turn.opening.count(note) == 1
      if turn.step() is some(ending) { expect ending.count(note) == 1 }
    }
  }
}

// --- Reviewing and revising answers

// An `otherwise` is left out, since it holds whatever the answers are.
fn conclusions(rules: Rules, sheet: Sheet) -> List<Text> {
  var found = Set<Text>()
  for rule in rules.rules {
    truth = rules.fact_truth(sheet, rule.fact)
    if truth == :unknown or rule.conditions.is_empty() { continue }
    found.add("{rule.fact} {status(truth)}")
  }

  if rules.verdict(sheet) is some(verdict) { found.add("the verdict is {verdict}") }
  found.keys()
}

// Checks that these lines are the title and then the items in any order, or nothing if there's
// none.
fn check_section(lines: [Str], title: Str, items: [Text]) {
  expect lines.first() == if items.is_empty() { none } else { title }
  listed = lines.last_items(max(lines.size - 1, 0)).map(line => "{line}")
  expect listed.sorted() == items.map(item => "  {item}").sorted()
}

test "a change or an undo lists just the conclusions that no longer follow" (seed: u32) {
  talk = converse(seed)
  rules = talk.file.meaning
  for turn in talk.turns {
    done = match turn.move {
      :change(name) => "Changed {name} from {turn.before[name]} to {turn.after[name]}."
      :undo(name) => "Took back {name}, which was {turn.before[name]}."
      else => continue
    }

    kept = match turn.before.size {
      1 => ""
      2 => " Kept your 1 other answer."
      else => " Kept your {turn.before.size - 1} other answers."
    }

    lines = turn.reply.cut_text("\n\n").0.lines()
    expect lines[0] == done + kept

    standing = conclusions(rules, turn.after)
    withdrawn = conclusions(rules, turn.before).filter(each => not standing.has(each))
    check_section(lines[1..], "Withdrawn:", withdrawn)
  }
}

test "after every line, answers lists the model's answers and what follows" (seed: u32) {
  talk = converse(seed)
  rules = talk.file.meaning
  listings = talk.turns.map(turn => (copy turn.after, copy turn.listing))
  for (sheet, listing) in [(copy talk.given, copy talk.first_listing)] + listings {
    if sheet.is_empty() {
      expect listing == "You haven't answered anything yet.\n"
      continue
    }

    lines = listing.lines()
    expect lines[0] == "Your answers:"
    expect lines[1..sheet.size + 1].map(line => line.words().list().join(" "))
      == sheet.map((name, answer) => "{name} {answer} {rules.check_named(name).question}")
    check_section(lines[sheet.size + 1..], "What follows:", conclusions(rules, sheet))
  }
}

// --- Why

fn includes(needed: Needed, check: Check) -> Bool {
  needed is some(names) and names.has(check.name)
}

// Returns the text of each chain of undecided rules that leads from a goal to the check.
fn chains(rules: Rules, sheet: Sheet, fact: Str, holds: Bool, check: Check) -> List<Text> {
  var found = List<Text>()
  if not includes(rules.needed_by_fact(sheet, fact, holds), check) { return found }
  for rule in rules.rules_for(fact) {
    if not includes(rules.needed_by_rule(sheet, rule, holds), check) { continue }
    aim = if holds { "could show" } else { "has to fail to rule out" }
    conditions = rule.conditions.map(each => copy each.text).join(" and ")
    var link = "  Line {rule.line} {aim} {fact}: {fact} if {conditions}\n"
    if rule.note is some(note) { link.add("    {note}\n") }
    for condition in rule.conditions {
      if condition.name == check.name { found.push(link) }
      :fact(wanted) = condition.need else continue
      for rest in chains(rules, sheet, condition.name, wanted == holds, check) {
        found.push(link + rest)
      }
    }
  }

  found
}

// Returns each true answer to why the check is being asked for.
fn explanations(rules: Rules, sheet: Sheet, check: Check) -> List<Text> {
  var found = List<Text>()
  last = "That needs {check.name}, and no check that still matters is quicker.\n"
  for at, aim in rules.outcomes {
    if rules.needed_by_verdict(sheet, aim) is none { continue }
    for fact in rules.outcomes[..at + 1] {
      proviso = if fact == aim { "" } else { ", but only if {fact} is ruled out" }
      for chain in chains(rules, sheet, fact, fact == aim, check) {
        found.push("The verdict could still be {aim}{proviso}.\n{chain}{last}")
      }
    }
  }

  found
}

test "why prints a chain of undecided rules from a verdict that's within reach" (seed: u32) {
  talk = converse(seed)
  rules = talk.file.meaning
  for turn in talk.turns {
    if turn.move != :why { continue }
    check = rules.next_check(turn.before) else panic("why is only typed at a question")
    expect explanations(rules, turn.before, check).has(turn.reply)
  }
}
