// One laptop's answers as they're saved, and what they count for under today's rules.
import ./readings
import ./reasoning { Answer, Answers }
import ./rulebook { Check, Rulebook }
import ./syntax

// Each line's word by its check's name, from the oldest to the latest. A record outlives the rules
// that it was made under, so it keeps the words, and not what today's rules make of them.
pub data Record { words: Map<Text, Text> = Map() }

// Why a record is refused.
pub data BadLine { number: Int, message: Text }

pub fn parse(file: [u8]) -> Record {
  var record = Record {}
  for at, line in (file.strip_prefix("\u{feff}") else file).lines() {
    (name, word) = parse_line(line)
      else fail BadLine { number: at + 1, message: "expected a check's name and one word" }
    if record.words.has(name) {
      fail BadLine { number: at + 1, message: "{name} is answered twice" }
    }

    record.words[name] = word
  }

  record
}

fn parse_line(line: [u8]) -> (Text, Text)? {
  [name, word] = (try line.utf8()).words().list() else return none
  if not syntax.is_spelled_as_name(name) { return none }
  if word.char_list().any(c => c.is_unsafe_to_print()) { return none }
  (name, word)
}

pub fn Record.text(self) -> Text { @words.map((name, word) => "{name} {word}\n").join("") }

// Returns none if the check has no line, or doesn't allow the line's word.
fn Record.answer_to(self, check: Check) -> Answer? {
  readings.parse(check.scale, (try @words.get(check.name)).lower_ascii())
}

// Returns the answers that count under these rules.
pub fn Record.answers(self, book: Rulebook) -> Answers {
  var positions = Map<Text, Size>(), answers = Answers()
  for at, check in book.checks { positions[check.name] = at }
  for name, _ in @words {
    at = positions.get(name) else continue
    answers[at] = @answer_to(book.checks[at]) else continue
  }

  answers
}

// Returns the lines that don't count under these rules, with a heading, or nothing if all do.
pub fn Record.set_aside(self, book: Rulebook) -> Text {
  counted = Set.of(@answers(book).map((at, _) => copy book.checks[at].name))
  lines =
    @words.filter_map((name, word) => if counted.has(name) { none } else { "  {name} {word}\n" })
  if lines.is_empty() { "" } else { "Set aside:\n{lines.join("")}" }
}

// Brings the record up to date with an interview's answers, and returns whether that changed it.
// Call it after each line that's typed, so that a new answer is the only one that goes last.
pub fn Record.catch_up(edit self, book: Rulebook, answers: Answers) -> Bool {
  var is_changed = false
  for at, check in book.checks {
    if @answer_to(check) == answers.get(at) { continue }
    @words.retain((name, _) => name != check.name)
    if answers.get(at) is some(answer) { @words[check.name] = readings.word(check.scale, answer) }
    is_changed = true
  }

  is_changed
}
