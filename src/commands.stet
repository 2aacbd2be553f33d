// Reads what the volunteer types at a prompt.
import unicode
import ./readings
import ./reasoning { Answer, Answers, Step }
import ./rulebook { Rulebook }

pub type Command =
  | answer(check: Size, Answer)
  | change(check: Size, Answer)
  | undo(check: Size)
  | why(check: Size)
  | answers
  | help
  | quit

// A line that wasn't understood, and what to type in its place.
pub data Refusal { advice: Text }

pub const help: Str = """
  ?                    say that you can't tell, which never counts as a no
  why                  see why this check is being asked for
  answers              list your answers, and what follows from them
  change CHECK ANSWER  give a different answer to a check
  undo CHECK           take back your answer to a check
  undo                 take back your latest answer
  done                 leave

  """

pub fn tidy(line: Str) -> Text { unicode.trim(line).lower_ascii().replace("’", "'") }

pub fn parse(line: Str, book: Rulebook, answers: Answers, step: Step) -> Command {
  parse_words(tidy(line).words().list(), book, answers, step)
}

fn parse_words(words: [Str], book: Rulebook, answers: Answers, step: Step) -> Command {
  // An answer goes to the check that's being asked for, and is the one that the words say.
  claim if succeeds and result is :answer(check, answer) {
    step == :ask(check) and parse_answer(words, book, check) == answer
  }

  // Only `change` and `undo` reach an answer on record, and only the one that they name.
  claim if succeeds and result is :change(check, answer) {
    words is ["change", name, ..]
      and is_answered_as(name, check, book, answers)
      and parse_answer(words[2..], book, check) == answer
  }

  claim if succeeds and result is :undo(check) {
    (words is ["undo"] and answers.keys().last() == check)
      or (words is ["undo", name] and is_answered_as(name, check, book, answers))
  }

  claim if succeeds and result is :why(check) { step == :ask(check) }

  match words {
    ["why"] | ["why?"] => {
      :ask(check) = step
        else fail Refusal { advice: "Nothing is being asked. The reasons are above." }
      :why(check)
    }
    ["answers"] => :answers
    ["change", name, _, ..] => {
      check = answered_check(name, book, answers)
      answer = parse_answer(words[2..], book, check)
      if answers.get(check) == answer { fail Refusal { advice: "That's already your answer." } }
      :change(check, answer)
    }
    ["change", ..] => fail Refusal { advice: "Type change, the check's name and your new answer." }
    ["undo"] =>
      :undo(answers.keys().last() else fail Refusal { advice: "There's no answer to take back." })
    ["undo", name] => :undo(answered_check(name, book, answers))
    ["undo", ..] => fail Refusal { advice: "Type undo by itself, or with one check's name." }
    ["help"] => :help
    ["done"] | ["quit"] => :quit
    else => {
      :ask(check) = step else fail Refusal {
        advice: "Type done to leave, or change or undo an answer. Type help to see how.",
      }

      :answer(check, parse_answer(words, book, check))
    }
  }
}

fn parse_answer(words: [Str], book: Rulebook, check: Size) -> Answer {
  require check < book.checks.size
  claim if readings.parse(book.checks[check].scale, words.join(" ")) is some(answer) {
    succeeds and result == answer
  } else {
    fails
  }

  scale = book.checks[check].scale
  readings.parse(scale, words.join(" "))
    else fail Refusal { advice: "The answer has to be {readings.describe(scale)}." }
}

spec fn is_answered_as(name: Str, check: Size, book: Rulebook, answers: Answers) -> Bool {
  check < book.checks.size and book.checks[check].name == name and answers.has(check)
}

fn answered_check(name: Str, book: Rulebook, answers: Answers) -> Size {
  if book.find_check(name) is some(check) and answers.has(check) { return check }
  fail Refusal { advice: "You haven't answered a check with that name. Type answers to list them." }
}
