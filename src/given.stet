// Reads the answers that the command line gives, each as CHECK=ANSWER.
import ./commands
import ./readings
import ./reasoning { Answer, Answers }
import ./rulebook { Rulebook, has_distinct_names }

// Why a given answer is refused.
pub data Mistake { message: Text }

pub Mistake is Shown {
  fn text(self) -> Text { @message }
}

// The pair names this check, and typing its second part would give this answer.
spec fn says(pair: Str, book: Rulebook, at: Size, answer: Answer) -> Bool {
  at < book.checks.size
    and split(pair) is some((name, typed))
    and name == book.checks[at].name
    and readings.parse(book.checks[at].scale, typed) == answer
}

// The pair names a check that no earlier one does, and an answer to it other than "can't tell".
spec fn can_be_given(pairs: [Text], book: Rulebook, i: Size) -> Bool {
  i < pairs.size
    and split(pairs[i]) is some((name, typed))
    and book.checks.any(
      check => check.name == name and readings.parse(check.scale, typed) is some(:reading(_))
    )
    and every earlier in 0..i { split(pairs[earlier]) is some((other, _)) and other != name }
}

// Returns the answers in the order that they're written.
pub fn parse(pairs: [Text], book: Rulebook) -> Answers {
  // Each pair gives one answer, in its place, so none is dropped or overwrites another.
  claim if succeeds {
    result.size == pairs.size
      and every i, entry in result.entry_list() { says(pairs[i], book, entry.key, entry.value) }
  }

  claim if succeeds {
    every _, answer in result { answer != :cant_tell }
  }

  // Nothing is refused without cause.
  claim if has_distinct_names(book.checks)
      and every i in 0..pairs.size { can_be_given(pairs, book, i) } {
    succeeds
  }

  var answers = Answers()
  for done, pair in pairs {
    invariant answers.size == done
      and every i, entry in answers.entry_list() { says(pairs[i], book, entry.key, entry.value) }

    (name, typed) = split(pair) else fail mistake(pair, "expected CHECK=ANSWER")
    at = book.find_check(name) else fail mistake(pair, "no check is called {name}")
    if answers.has(at) { fail mistake(pair, "{name} is given twice") }

    scale = book.checks[at].scale
    some(:reading(reading)) = readings.parse(scale, typed)
      else fail mistake(pair, "{name} has to be {readings.describe_known(scale)}")
    answers[at] = :reading(reading)
  }

  answers
}

// Returns the check's name and its answer, tidied as a typed line is.
fn split(pair: Str) -> (Text, Text)? {
  (name, some(typed)) = pair.cut('=') else return none
  if name.is_blank() { return none }
  (commands.tidy(name), commands.tidy(typed))
}

fn mistake(pair: Str, problem: Str) -> Mistake { Mistake { message: "--given {pair}: {problem}" } }

// Returns each given answer that isn't among a laptop's answers, as CHECK=ANSWER.
pub fn missing_from(answers: Answers, given: Answers, book: Rulebook) -> List<Text> {
  given.filter_map((at, answer) => {
    if answers.get(at) == answer { return none }
    check = book.checks[at]
    "{check.name}={readings.word(check.scale, answer)}"
  })
}
