// Reads what the volunteer types at a prompt.
import unicode
import ./readings
import ./reasoning { Answer, Answers, Step }
import ./rulebook { Rulebook }

pub type Command =
  | answer(check: Size, Answer)
  | change(check: Size, Answer)
  | undo(check: Size)
  | why(check: Size)
  | answers
  | help
  | quit

// A line that wasn't understood, and what to type in its place.
pub data Refusal { advice: Text }

pub const help: Str = """
  ?                    say that you can't tell, which never counts as a no
  why                  see why this check is being asked for
  answers              list your answers, and what follows from them
  change CHECK ANSWER  give a different answer to a check
  undo CHECK           take back your answer to a check
  undo                 take back your latest answer
  done                 leave

  """

pub fn parse(line: Str, book: Rulebook, answers: Answers, step: Step) -> Command {
  text = unicode.trim(line).lower_ascii().replace("’", "'")
  words = text.words().list()
  match words {
    ["why"] | ["why?"] => {
      :ask(check) = step
        else fail Refusal { advice: "Nothing is being asked. The reasons are above." }
      :why(check)
    }
    ["answers"] => :answers
    ["change", name, _, ..] => {
      check = answered_check(name, book, answers)
      answer = parse_answer(words[2..], book, check)
      if answers.get(check) == answer { fail Refusal { advice: "That's already your answer." } }
      :change(check, answer)
    }
    ["change", ..] => fail Refusal { advice: "Type change, the check's name and your new answer." }
    ["undo"] =>
      :undo(answers.keys().last() else fail Refusal { advice: "There's no answer to take back." })
    ["undo", name] => :undo(answered_check(name, book, answers))
    ["undo", ..] => fail Refusal { advice: "Type undo by itself, or with one check's name." }
    ["help"] => :help
    ["done"] | ["quit"] => :quit
    else => {
      :ask(check) = step else fail Refusal {
        advice: "Type done to leave, or change or undo an answer. Type help to see how.",
      }

      :answer(check, parse_answer(words, book, check))
    }
  }
}

fn parse_answer(words: [Str], book: Rulebook, check: Size) -> Answer {
  scale = book.checks[check].scale
  readings.parse(scale, words.join(" "))
    else fail Refusal { advice: "The answer has to be {readings.describe(scale)}." }
}

fn answered_check(name: Str, book: Rulebook, answers: Answers) -> Size {
  if book.checks.find_where(each => each.name == name) is some(check) and answers.has(check) {
    return check
  }

  fail Refusal { advice: "You haven't answered a check with that name. Type answers to list them." }
}
