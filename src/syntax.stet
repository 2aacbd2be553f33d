// Reads the statements of a rules file. What their names refer to is left to the loader.
import scan { Scanner }
import time
import unicode
import ./rulebook { Check, Comparison, Scale }

// A word of the file, and its byte offset, for a message about it.
pub data Word { text: Text, at: Size }

// `screen`, `screen is cracked` or `memory >= 8`, any of which may be negated. `at` is where it
// starts, which is before its name if it has a `not`.
pub data Phrase {
  name: Word,
  compared: (Comparison, Word)?,
  is_negated: Bool,
  text: Text,
  at: Size,
}

pub type Statement =
  | outcome(name: Word, advice: Text)
  | check(name: Word, Check)
  | rule(name: Word, phrases: List<Phrase>, note: Text?)
  | otherwise(name: Word, note: Text?)

// This is wider than a name, so that a message can show all of a word such as `Wi-Fi` or `1.5`.
const word_bytes = ascii_set_where(c => c is 'a'..='z' | 'A'..='Z' | '0'..='9' | '_' | '-' | '.')

const indent_bytes = ascii_set(" \t")

const keywords: List<Text> = [
  "outcome", "check", "otherwise", "if", "and", "or", "not", "is", "because", "one", "from",
]

// The volunteer's commands and words for "can't tell", which a choice mustn't be mistaken for.
const volunteer_words: List<Text> = [
  "why", "answers", "change", "undo", "help", "quit", "done", "unknown", "unsure",
]

// A symbol comes before any that it starts with.
const symbols: List<(Text, Comparison)> = [
  ("<=", :at_most),
  (">=", :at_least),
  ("<", :below),
  (">", :above),
  ("=", :equal),
]

pub fn parse(text: Str) -> List<Statement> {
  var input = scan.new(text, scan.Comments { line: "#" }), statements = List<Statement>()
  refuse_unusual_line_breaks(input)
  while input.skip_to_token() is not none {
    if not is_at_line_start(input) { fail input.error("expected the line to end here") }
    statements.push(parse_statement(edit input))
  }

  statements
}

// Only an LF ends a line, but an editor may also show one of these as a new line. A comment would
// then run on through what looks like the next rule.
fn refuse_unusual_line_breaks(input: Scanner) {
  var start = 0
  for line in input.text.split('\n') {
    for (at, c) in unicode.char_indices(line.trim_end()) {
      if c is '\r' | '\u{b}' | '\u{c}' | '\u{85}' | '\u{2028}' | '\u{2029}' {
        fail input.error_at(
          start + at,
          "there's an unusual line break here: delete it, and press Enter",
        )
      }
    }

    start += line.size + 1
  }
}

fn last_line(text: Str) -> Str {
  (before, line) = text.cut_last('\n')
  line else before
}

fn is_at_line_start(input: Scanner) -> Bool { last_line(input.text_since(0)).is_blank() }

fn parse_statement(edit input: Scanner) -> Statement {
  if input.eat_keyword("outcome", word_bytes) {
    name = parse_name(edit input)
    return :outcome(name, parse_quoted(edit input, "what to do with the laptop"))
  }

  if input.eat_keyword("check", word_bytes) {
    name = parse_name(edit input)
    cost = parse_cost(edit input)
    question = parse_quoted(edit input, "the question")
    return :check(name, Check { name: name.text, cost, question, scale: parse_scale(edit input) })
  }

  if input.eat_keyword("otherwise", word_bytes) {
    name = parse_name(edit input)
    return :otherwise(name, parse_note(edit input))
  }

  name = parse_name(edit input)
  if not input.eat_keyword("if", word_bytes) {
    fail input.error_at(name.at, "expected `outcome`, `check`, `otherwise` or `{name.text} if`")
  }

  var phrases: List<Phrase> = [parse_phrase(edit input)]
  while eat_continuation(edit input, :condition) { phrases.push(parse_phrase(edit input)) }

  at = input.offset()
  if input.eat_keyword("or", word_bytes) {
    fail input.error_at(at, "there's no `or`: write a second rule for {name.text}")
  }

  :rule(name, phrases, parse_note(edit input))
}

fn parse_phrase(edit input: Scanner) -> Phrase {
  _ = input.skip_to_token()
  at = input.offset()
  var is_negated = input.eat_keyword("not", word_bytes)
  name = parse_name(edit input)
  var text = if is_negated { "not {name.text}" } else { copy name.text }
  var comparison: Comparison? = none
  if input.eat_keyword("is", word_bytes) {
    comparison = :equal
    text.add(" is")
    if input.eat_keyword("not", word_bytes) {
      is_negated = not is_negated
      text.add(" not")
    }
  } else if symbols.first_where(symbol => input.rest.starts_with(symbol.0)) is some(symbol) {
    input.expect_token(symbol.0)
    comparison = symbol.1
    text.add(" {symbol.0}")
  }

  found = comparison else return Phrase { name, compared: none, is_negated, text, at }
  value = parse_word(edit input, "a choice or a number")
  Phrase { name, compared: (found, value), is_negated, text: "{text} {value.text}", at }
}

fn parse_cost(edit input: Scanner) -> Duration {
  wanted = "how long the check takes, such as 30s, 5m or 1m30s"
  word = parse_word(edit input, wanted)
  if time.parse_duration(word.text) is some(cost) and cost >= 0s { return cost }
  fail input.error_at(word.at, "expected {wanted}")
}

fn parse_scale(edit input: Scanner) -> Scale {
  if input.eat_keyword("one", word_bytes) {
    expect_keyword(edit input, "of")
    return :choices(parse_choices(edit input))
  }

  if not input.eat_keyword("from", word_bytes) { return :yes_no }
  at = input.offset()
  low = parse_number(edit input)
  expect_keyword(edit input, "to")
  high = parse_number(edit input)
  if low >= high {
    fail input.error_at(at, "the first number has to be below the second")
  }

  :numbers(low, high)
}

fn parse_choices(edit input: Scanner) -> List<Text> {
  var choices = Set<Text>()
  loop {
    word = parse_word(edit input, "a choice")
    if word.text != word.text.lower_ascii() {
      fail input.error_at(word.at, "write `{word.text}` in lower case")
    }

    if keywords.has(word.text) or volunteer_words.has(word.text) {
      fail input.error_at(word.at, "`{word.text}` has another meaning, so it can't be a choice")
    }

    if choices.has(word.text) {
      fail input.error_at(word.at, "`{word.text}` is listed twice")
    }

    choices.add(word.text)
    if eat_continuation(edit input, :choice) { continue }
    if choices.size < 2 {
      fail input.error_at(word.at, "list two choices or more, with commas")
    }

    return choices.keys()
  }
}

fn parse_note(edit input: Scanner) -> Text? {
  if eat_continuation(edit input, :note) { parse_quoted(edit input, "the reason") } else { none }
}

pub fn is_spelled_as_name(word: Str) -> Bool {
  word.bytes.all(c => c is 'a'..='z' | '0'..='9' | '_')
}

fn parse_name(edit input: Scanner) -> Word {
  word = parse_word(edit input, "a name")
  if keywords.has(word.text) {
    fail input.error_at(word.at, "expected a name, not `{word.text}`")
  }

  if not is_spelled_as_name(word.text) {
    fail input.error_at(word.at, "`{word.text}` isn't a name: use lower-case letters, digits and _")
  }

  word
}

fn parse_number(edit input: Scanner) -> Int {
  word = parse_word(edit input, "a whole number")
  word.text.to_int() else fail input.error_at(word.at, "expected a whole number")
}

fn parse_word(edit input: Scanner, wanted: Str) -> Word {
  _ = input.skip_to_token()

  // A cut-off line gets here if the statement above has no use for it, or is unfinished. Its first
  // token would then be mistaken for a bad name or value.
  refuse_cut_off_line(input)

  at = input.offset()
  text = input.eat_word(word_bytes)
  if text.is_empty() { fail input.error("expected {wanted}") }
  Word { text, at }
}

fn expect_keyword(edit input: Scanner, keyword: Str) {
  if not input.eat_keyword(keyword, word_bytes) { fail input.error("expected `{keyword}`") }
}

// Reads text in double quotes, where \" stands for a quote.
fn parse_quoted(edit input: Scanner, wanted: Str) -> Text {
  _ = input.skip_to_token()
  at = input.offset()
  if not input.eat("\"") {
    fail input.error("expected {wanted}, in straight double quotes")
  }

  var text = ""
  while not input.eat("\"") {
    if input.eat("\\\"") {
      text.push('"')
      continue
    }

    next = input.next() else fail input.error_at(at, "this quote isn't closed on its line")
    if next is '\n' | '\r' {
      fail input.error_at(at, "this quote isn't closed on its line")
    }

    if next.is_unsafe_to_print() { fail input.error_at(at, "this text has a control character") }
    text.push_char(next)
  }

  if text.is_blank() {
    fail input.error_at(at, "expected {wanted} between the quotes")
  }

  text
}

// --- Lines that continue a statement

// What can be added to a statement that's already whole, and the token that it begins with.
table Continuation | token: Str | statement: Str {
  condition        | "and"      | "rule"
  note             | "because"  | "rule"
  choice           | ","        | "check"
}

// Whether the scanner is at its token. A keyword has to be a whole word, so `android` isn't one.
fn Continuation.is_next(self, input: Scanner) -> Bool {
  after = input.rest.strip_prefix(@token) else return false
  self == :choice or after.bytes.first() is not some(byte) or not word_bytes.has(byte)
}

// This refuses only the continuation that's wanted. Any other ends the statement, which may have an
// earlier mistake to report, such as having just one choice.
fn eat_continuation(edit input: Scanner, wanted: Continuation) -> Bool {
  _ = input.skip_to_token()
  if not wanted.is_next(input) { return false }
  refuse_cut_off_line(input)
  input.eat(wanted.token)
}

// A continuation is cut off if there's a gap just above it. Were that allowed, commenting out a
// statement's first line would join the rest to the one above. The scanner has to be at a token.
fn refuse_cut_off_line(input: Scanner) {
  next = Continuation.all.first_where(each => each.is_next(input)) else return
  if not is_below_gap(input) { return }
  fail input.error(
    "a blank line or a comment cuts this `{next.token}` off from its {next.statement}: "
      + "join it to the {next.statement}, or put # before it too"
  )
}

// Whether the scanner is at the start of a line, and the one above is blank or only a comment.
fn is_below_gap(input: Scanner) -> Bool {
  above = input.text_since(0).trim_end_chars(indent_bytes).strip_suffix("\n") else return false
  line = last_line(above).trim()
  line.is_empty() or line.starts_with("#")
}
