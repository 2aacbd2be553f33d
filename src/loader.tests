import random
import ./model
import ./rule_files { pick, random_check, random_condition, random_file }
import ./samples { example }

const declarations: Str = """
  outcome strip "Strip it."
  outcome reuse "Reuse it."
  check memory 1m "How much memory?" from 1 to 64
  check screen 10s "How's the screen?" one of good, cracked
  check boots 10s "Does it boot?"

  """

// The rules begin on line 6.
fn mistake_in(rules: Str) -> Text {
  _ = load("{declarations}{rules}") catch e { return "{e.line}:{e.column} {e.message}" }
  "none"
}

fn mistake_in_condition(condition: Str) -> Text {
  mistake_in("strip if {condition}\notherwise reuse")
}

test "checks go quickest first, and facts after those that they use" {
  book = load("\u{feff}{declarations}reuse if not weak\nstrip if weak\nweak if memory < 4")
  expect book.checks.map(check => check.name) == ["screen", "boots", "memory"]
  expect book.outcomes.map(outcome => book.facts[outcome.fact].name) == ["strip", "reuse"]

  condition = Condition {
    subject: :check(2, Test { comparison: :below, value: 4 }),
    expected: true,
    text: "memory < 4",
  }

  expect book.facts[0] == Fact { name: "weak", rules: [Rule { line: 8, conditions: [condition] }] }
}

test "a misspelled name is refused on either side of a rule" {
  expect mistake_in_condition("boot") == "6:10 boot isn't a check, and no rule concludes it"
  expect mistake_in("strip if boots\nstirp if not boots\notherwise reuse")
    == "7:1 stirp isn't an outcome, and no rule uses it"
}

test "a name has one meaning" {
  expect mistake_in(`check strip 1s "Q"`) == "6:7 strip is declared twice"
  expect mistake_in(`outcome boots "A"`) == "6:9 boots is declared twice"
  expect mistake_in("boots if memory > 1") == "6:1 boots is a check, so a rule can't conclude it"
  expect mistake_in("reuse if not strip")
    == "6:14 strip is an outcome, so a rule can't depend on it"
}

test "each outcome has to be concluded, and only the last by otherwise" {
  expect load("") fails scan.ParseError { message: "there's no `outcome` line", .. }
  expect mistake_in("strip if boots") == "2:9 no rule concludes reuse"
  expect mistake_in("reuse if boots\notherwise strip")
    == "7:11 `otherwise` can only name the last outcome, which is reuse"
  expect mistake_in("strip if boots\nreuse if boots\notherwise reuse")
    == "8:11 with this `otherwise`, other rules for reuse would never matter"
}

test "rules can't go in a circle" {
  expect mistake_in_condition("a\na if a") == "7:1 these rules go in a circle: a needs a"
  expect mistake_in_condition("a\na if b\nb if not c\nc if a")
    == "7:1 these rules go in a circle: a needs b needs c needs a"
}

test "a condition has to fit its check" {
  expect mistake_in_condition("boots is yes")
    == "6:10 boots is yes or no: write `boots` or `not boots`"
  expect mistake_in_condition(each("screen", "screen > good"))
    == "6:10 screen has choices: write `screen is good`"
  expect mistake_in_condition("screen is dim")
    == "6:20 screen is one of good, cracked, and never dim"
  expect mistake_in_condition("memory") == "6:10 memory is a number: compare it, as in `memory > 1`"
  expect mistake_in_condition("memory < 1.5") == "6:19 expected a whole number"
  expect mistake_in_condition("a is good\na if boots")
    == "6:10 a isn't a check: write `a` or `not a`"
}

test "a comparison that no answer could change is refused" {
  expect mistake_in_condition("memory {each("< 1", "<= 64", "> 64", ">= 1", "is 0", "= 65")}")
    .ends_with("memory is from 1 to 64, so no answer could change this")
  expect mistake_in_condition("memory {each("<= 1", "< 64", ">= 64", "> 1", "is 1", "= 64")}")
    == "none"
}

fn conflict(condition: Str, fact: Str = "strip") -> Text {
  "`{condition}` can't be met along with the conditions before it: \"or\" takes a second rule for {fact}"
}

test "a rule that can never hold is refused at the first condition that leaves no answer" {
  expect mistake_in_condition("boots and not boots and not boots") == "6:20 {conflict("not boots")}"
  expect mistake_in_condition("screen is not good and screen is not cracked")
    == "6:33 {conflict("screen is not cracked")}"
  expect mistake_in_condition("memory is not 64 and memory is not 63\n  and memory > 62")
    == "7:7 {conflict("memory > 62")}"
  expect mistake_in_condition("a\na if not b and b\nb if boots") == "7:16 {conflict("b", "a")}"
}

test "of several rules that can never hold, the first in the file is reported" {
  expect mistake_in_condition("a and not a\na if boots and not boots").starts_with("6:16 ")
}

test "a conflict that runs through another rule isn't looked for" {
  expect mistake_in_condition("a and not boots\na if boots") == "none"
}

test "a conflict is found at the ends of the widest range" {
  (low, high) = (Int.min_value(), Int.max_value())
  rest = "\ncheck n 1s \"Q\" from {low} to {high}"
  (beyond, end) = each(("<= {low}", low), (">= {high}", high))
  expect mistake_in_condition("n {beyond} and n is not 0{rest}") == "none"
  expect mistake_in_condition("n {beyond} and n is not {end}{rest}")
    .ends_with(conflict("n is not {end}"))
}

test "a rule is refused just when its conditions can't all be met" (seed: u32) {
  var rng = random.new(seed)
  (_, a_line, on_a) = random_check(edit rng, "a")
  (_, b_line, on_b) = random_check(edit rng, "b")
  for _ in 0..40 {
    conditions =
      List.filled_by(rng.between(1, 6), _ => random_condition(edit rng, [on_a, on_b], ["f", "g"]))
    text = conditions.map(each => copy each.text).join("\nand ")
    found =
      mistake_in_condition("{text}\n{a_line}\n{b_line}\nstrip if f and g\nf if boots\ng if boots")
    if model.first_conflict(conditions) is some(at) {
      expect found == "{6 + at}:5 {conflict(conditions[at].text)}"
    } else {
      expect found == "none"
    }
  }
}

test "a damaged file is loaded, or refused with a place in it" (position: u16, new_byte: u8?) {
  var bytes = copy example
  at = Int(position) % bytes.size
  if new_byte is some(byte) { bytes[at] = byte } else { bytes.truncate(at) }
  text = bytes.utf8_lossy()
  _ = load(text) catch e { expect e.offset <= text.size }
}

test "a condition keeps its check, its choice and its not" {
  book = load(
    "{declarations}strip if screen is not cracked and boots and not memory = 8\notherwise reuse"
  )
  conditions = book.facts[book.outcomes[0].fact].rules[0].conditions
  expect conditions.map(condition => (copy condition.subject, condition.expected)) == [
    (:check(0, Test { comparison: :equal, value: 1 }), false),
    (:check(1, Test { comparison: :equal, value: 1 }), true),
    (:check(2, Test { comparison: :equal, value: 8 }), false),
  ]
}

test "a rule after a comment and a lone carriage return isn't lost in the comment" {
  expect mistake_in("strip if not boots\n# Too small.\rstrip if memory < 4\notherwise reuse")
    == "7:13 there's an unusual line break here: delete it, and press Enter"
}

// Unicode says that each of these ends a line, so an editor may show it as one that does.
const other_line_ends: List<Text> = ["\r", "\u{b}", "\u{c}", "\u{85}", "\u{2028}", "\u{2029}"]

// Returns all that the rules say, apart from which lines they're on.
fn without_line_numbers(take book: Rulebook) -> Rulebook {
  var facts = copy book.facts
  for edit fact in facts {
    for edit rule in fact.rules { rule.line = 0 }
  }

  Rulebook(book.checks, facts, book.outcomes)
}

test "however a line ends, the file means the same or is refused at that line" (seed: u32) {
  var rng = random.new(seed)
  text = random_file(edit rng).text
  meant = without_line_numbers(load(text))
  lines = text.lines()
  for at in 1..lines.size {
    for ending in other_line_ends {
      changed = lines[..at].join("\n") + ending + lines[at..].join("\n")
      book = load(changed) catch e {
        expect e.line == at
        continue
      }

      expect without_line_numbers(book) == meant
    }
  }
}

test "commenting out a rule's first line doesn't join the rest to the rule above" {
  expect mistake_in("strip if boots\n# strip if not boots\n  and memory < 4\notherwise reuse")
    == "8:3 a blank line or a comment cuts this `and` off from its rule: "
      + "join it to the rule, or put # before it too"
}

// Returns what each rule says, by the line that it starts on.
fn rules_by_line(book: Rulebook) -> Map<Int, (Text, List<Text>, Text?)> {
  var rules = Map<Int, (Text, List<Text>, Text?)>()
  for fact in book.facts {
    for rule in fact.rules {
      rules[rule.line] = (fact.name, rule.conditions.map(each => copy each.text), rule.note)
    }
  }

  rules
}

test "blanking or commenting out lines changes no other rule, or is refused" (seed: u32) {
  var rng = random.new(seed)
  text = random_file(edit rng).text
  meant = rules_by_line(load(text))
  lines = text.lines().map(line => "{line}")
  for first in 0..lines.size {
    for last in first..min(first + 3, lines.size) {
      var changed = copy lines
      for edit line in changed[first..last + 1] {
        line = pick<Text>(edit rng, ["#{line}", " \t# {line}", "", " \t"])
      }

      book = load(changed.join(pick<Str>(edit rng, ["\n", "\r\n"]))) catch _ { continue }
      for line, rule in rules_by_line(book) {
        // The generator indents just the lines that continue a statement.
        var end = line
        while end < lines.size and lines[end].starts_with(" ") { end += 1 }
        is_untouched = last < line - 1 or first >= end
        if is_untouched { expect rule == meant[line] }
      }
    }
  }
}

// A whole generated file seldom has two lists of choices in a row, so this has only checks.
test "blanking or commenting out a check's lines changes no other check, or is refused" (
  seed: u32,
) {
  var rng = random.new(seed)
  rules = "strip if boots\notherwise reuse\n"
  for _ in 0..40 {
    above = random_check(edit rng, "a").1
    lines = random_check(edit rng, "b").1.lines().map(line => "{line}")
    below = random_check(edit rng, "c").1
    meant = load("{declarations}{rules}{above}\n{below}").checks
    for hidden in 1..1 << lines.size {
      var changed = copy lines
      for at, edit line in changed {
        if ((hidden >> at) & 1) == 1 {
          line = pick<Text>(edit rng, ["#{line}", " \t# {line}", "", " \t"])
        }
      }

      text = ([above] + changed + [below]).join(pick<Str>(edit rng, ["\n", "\r\n"]))
      book = load("{declarations}{rules}{text}") catch _ {
        expect hidden < (1 << lines.size) - 1  // A check that's wholly commented out is no mistake.
        continue
      }

      expect book.checks.filter(check => check.name != "b") == meant
    }
  }
}
