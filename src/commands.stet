// Reads what the volunteer types at a prompt.
import unicode
import ./readings
import ./reasoning { Answer, Step }
import ./rulebook { Rulebook }

pub type Command = answer(check: Size, Answer) | why(check: Size) | help | quit

// A line that wasn't understood, and what to type in its place.
pub data Refusal { advice: Text }

pub const help: Str = """
  ?     say that you can't tell, which never counts as a no
  why   see why this check is being asked for
  done  leave

  """

pub fn parse(line: Str, book: Rulebook, step: Step) -> Command {
  text = unicode.trim(line).lower_ascii().replace("’", "'")
  words = text.words().list()
  match words {
    ["why"] | ["why?"] => {
      :ask(check) = step
        else fail Refusal { advice: "Nothing is being asked. The reasons are above." }
      :why(check)
    }
    ["help"] => :help
    ["done"] | ["quit"] => :quit
    else => {
      :ask(check) = step else fail Refusal { advice: "Type done to leave, or help for more." }
      :answer(check, parse_answer(words, book, check))
    }
  }
}

fn parse_answer(words: [Str], book: Rulebook, check: Size) -> Answer {
  scale = book.checks[check].scale
  readings.parse(scale, words.join(" "))
    else fail Refusal { advice: "The answer has to be {readings.describe(scale)}." }
}
