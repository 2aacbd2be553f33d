// Reads the answers that the command line gives, each as CHECK=ANSWER.
import ./commands
import ./readings
import ./reasoning { Answers }
import ./rulebook { Rulebook }

// Why a given answer is refused.
pub data Mistake { message: Text }

// Returns the answers in the order that they're written.
pub fn parse(pairs: [Text], book: Rulebook) -> Answers {
  positions = book.check_positions()
  var answers = Answers()
  for pair in pairs {
    (name, typed) = split(pair) else fail mistake(pair, "expected CHECK=ANSWER")
    at = positions.get(name) else fail mistake(pair, "no check is called {name}")
    if answers.has(at) { fail mistake(pair, "{name} is given twice") }

    scale = book.checks[at].scale
    some(:reading(reading)) = readings.parse(scale, typed)
      else fail mistake(pair, "{name} has to be {readings.describe_known(scale)}")
    answers[at] = :reading(reading)
  }

  answers
}

// Returns the check's name and its answer, tidied as a typed line is.
fn split(pair: Str) -> (Text, Text)? {
  (name, some(typed)) = pair.cut('=') else return none
  if name.is_blank() { return none }
  (commands.tidy(name), commands.tidy(typed))
}

fn mistake(pair: Str, problem: Str) -> Mistake { Mistake { message: "--given {pair}: {problem}" } }

// Returns each given answer that isn't among a laptop's answers, as CHECK=ANSWER.
pub fn missing_from(answers: Answers, given: Answers, book: Rulebook) -> List<Text> {
  given.filter_map((at, answer) => {
    if answers.get(at) == answer { return none }
    check = book.checks[at]
    "{check.name}={readings.word(check.scale, answer)}"
  })
}
