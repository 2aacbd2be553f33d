// One laptop's answers as they're saved, and what they count for under today's rules.
import ./readings
import ./reasoning { Answer, Answers }
import ./rulebook { Check, Rulebook, has_distinct_names }
import ./sections { section }
import ./syntax

// Each line's word by its check's name, from the oldest to the latest. A record outlives the rules
// that it was made under, so it keeps the words, and not what today's rules make of them.
pub data Record { words: Map<Text, Text> = Map() }

// Why a record is refused.
pub data BadLine { number: Int, message: Text }

pub fn parse(file: [u8]) -> Record {
  var record = Record {}
  for at, line in (file.strip_prefix("\u{feff}") else file).lines() {
    (name, word) = parse_line(line)
      else fail BadLine { number: at + 1, message: "expected a check's name and one word" }
    if record.words.has(name) {
      fail BadLine { number: at + 1, message: "{name} is answered twice" }
    }

    record.words[name] = word
  }

  record
}

fn parse_line(line: [u8]) -> (Text, Text)? {
  [name, word] = (try line.utf8()).words().list() else return none
  if not syntax.is_spelled_as_name(name) { return none }
  if word.char_list().any(c => c.is_unsafe_to_print()) { return none }
  (name, word)
}

// Returns a record of just these answers, in their order.
pub fn of(book: Rulebook, answers: Answers) -> Record {
  // Each check has the line that typing its answer would have saved, or no line.
  claim if has_distinct_names(book.checks) {
    every at, check in book.checks { has_line(result, check, answers.get(at)) }
  }

  var record = Record {}
  for at, answer in answers {
    invariant if has_distinct_names(book.checks) {
      every other, each in book.checks {
        has_line(record, each, if _rest.has(other) { none } else { answers.get(other) })
      }
    }

    check = book.checks[at]
    record.words[check.name] = readings.word(check.scale, answer)
  }

  record
}

pub fn Record.text(self) -> Text { @words.map((name, word) => "{name} {word}\n").join("") }

// Returns none if the check has no line, or doesn't allow the line's word.
fn Record.answer_to(self, check: Check) -> Answer? {
  readings.parse(check.scale, (try @words.get(check.name)).lower_ascii())
}

// Returns the answers that count under these rules.
pub fn Record.answers(self, book: Rulebook) -> Answers {
  // Nothing counts but a check's own line, and then only if the check allows it.
  claim every at, answer in result {
    at < book.checks.size and @answer_to(book.checks[at]) == answer
  }

  // No line that a check allows is left out.
  claim if has_distinct_names(book.checks) {
    every at, check in book.checks { result.has(at) or @answer_to(check) is none }
  }

  var answers = Answers()
  for name, _ in @words {
    invariant if has_distinct_names(book.checks) {
      every at, check in book.checks {
        _rest.has(check.name) or answers.has(at) or @answer_to(check) is none
      }
    }

    at = book.find_check(name) else continue
    answers[at] = @answer_to(book.checks[at]) else continue
  }

  answers
}

// Returns the lines that don't count under these rules, with a heading, or nothing if all do.
pub fn Record.set_aside(self, book: Rulebook) -> Text {
  counted = Set.of(@answers(book).map((at, _) => copy book.checks[at].name))
  lines = @words.filter_map((name, word) => if counted.has(name) { none } else { "{name} {word}" })
  section("Set aside", lines)
}

spec fn has_line(record: Record, check: Check, answer: Answer?) -> Bool {
  if answer is some(answered) {
    record.words.get(check.name) == readings.word(check.scale, answered)
  } else {
    not record.words.has(check.name)
  }
}

// Brings the record up to date with an interview's answers, and returns whether that changed it.
// Call it after each line that's typed, so that a new answer is the only one that goes last.
pub fn Record.catch_up(edit self, book: Rulebook, answers: Answers) -> Bool {
  spec was = old self
  claim result == any at, check in book.checks { was.answer_to(check) != answers.get(at) }
  claim result or identical(self, was)

  // A line stays word for word unless its check's answer is now another one. So a line that's set
  // aside, by whatever rules, goes only for a new answer to a check of its name.
  claim every name: Text {
    @words.get(name) == was.words.get(name) or any at, check in book.checks {
      check.name == name and was.answer_to(check) != answers.get(at)
    }
  }

  // Each check whose answer differed now has just that answer's word, or no line.
  claim if has_distinct_names(book.checks) {
    every at, check in book.checks {
      was.answer_to(check) == answers.get(at) or has_line(self, check, answers.get(at))
    }
  }

  var is_changed = false
  for at, check in book.checks {
    invariant is_changed or identical(self, was)
    invariant is_changed
      == any done in 0..at { was.answer_to(book.checks[done]) != answers.get(done) }
    invariant if has_distinct_names(book.checks) {
      every other, each in book.checks {
        if other < at and was.answer_to(each) != answers.get(other) {
          has_line(self, each, answers.get(other))
        } else {
          @words.get(each.name) == was.words.get(each.name)
        }
      }
    }

    if @answer_to(check) == answers.get(at) { continue }
    @words.retain((name, _) => name != check.name)
    if answers.get(at) is some(answer) { @words[check.name] = readings.word(check.scale, answer) }
    is_changed = true
  }

  is_changed
}
