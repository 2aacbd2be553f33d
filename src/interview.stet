// The conversation about one laptop: it takes the volunteer's lines, and returns what to print.
import time
import ./commands { Command }
import ./endings
import ./readings
import ./reasoning { Answers, Step }
import ./review
import ./rulebook { Check, Rulebook }
import ./why

// The answers are all that's remembered. Everything else is worked out from them when it's needed.
pub type Interview { pub readonly book: Rulebook, pub readonly answers: Answers }

pub fn Interview.new(take book: Rulebook, take answers: Answers = Map()) -> Interview {
  Interview { book, answers }
}

pub fn Interview.step(self) -> Step { reasoning.next_step(@book, @answers) }

pub fn Interview.opening(self) -> Text {
  "Type ? if you can't tell, why to see why a check matters, or help for more.\n\n{@describe_step()}"
}

pub fn Interview.prompt(self) -> Text {
  :ask(at) = @step() else return "[done]> "
  check = @book.checks[at]
  "{check.name} [{readings.hint(check.scale)}]> "
}

// Returns none when the volunteer leaves.
pub fn Interview.reply(edit self, line: Str) -> Text? {
  // Whatever is typed, it touches one answer at most.
  claim every a: Size, b: Size {
    a == b or @answers.get(a) == (old @answers).get(a) or @answers.get(b) == (old @answers).get(b)
  }

  // A line does just what its command says, and one that's refused changes nothing.
  spec was = old self
  claim identical(@book, was.book)
  claim if commands.parse(line, was.book, was.answers, was.step()) returns command {
    is_applied(command, was.answers, @answers)
  } else {
    identical(@answers, was.answers)
  }

  // An answer on record is never lost or overwritten, unless the line says to change or undo one.
  claim every check, answer in was.answers {
    @answers.get(check) == answer or commands.tidy(line).word_list() is ["change" | "undo", ..]
  }

  // No answer appears but to the question that was waiting.
  claim every check, _ in @answers { was.answers.has(check) or was.step() == :ask(check) }

  step = @step()
  command = commands.parse(line, @book, @answers, step) catch refusal {
    return "{refusal.advice}\n"
  }

  before = @answers
  @apply(command)
  match command {
    :answer(_, _) => "\n{@describe_step()}"
    :change(check, _) | :undo(check) => {
      text = review.revision(check, @book, before, @answers)

      // A question that's still waiting isn't put again. An ending is, as its reasons may differ.
      if step is :ask(_) and step == @step() { text } else { "{text}\n{@describe_step()}" }
    }
    :why(check) => why.explain(check, @book, @answers)
    :answers => review.so_far(@book, @answers)
    :help => commands.help
    :quit => none
  }
}

// The check that the command names gets its new answer or loses its old one, and the rest stay.
spec fn is_applied(command: Command, before: Answers, after: Answers) -> Bool {
  (every check: Size {
    match command {
      :answer(named, answer) | :change(named, answer) if named == check =>
        after.get(check) == answer
      :undo(named) if named == check => not after.has(check)
      else => after.get(check) == before.get(check)
    }
  })
    and match command {
      // The order decides what a later `undo` takes back.
      :answer(named, _) | :change(named, _) =>
        after.keys() == before.keys().filter(check => check != named) + [named]
      :undo(named) => after.keys() == before.keys().filter(check => check != named)
      :why(_) | :answers | :help | :quit => identical(after, before)
    }
}

fn Interview.apply(edit self, command: Command) {
  claim is_applied(command, old @answers, @answers)

  match command {
    :answer(check, answer) | :change(check, answer) => {
      @take_back(check)  // A changed answer becomes the latest.
      @answers[check] = answer
    }
    :undo(check) => @take_back(check)
    :why(_) | :answers | :help | :quit => {}
  }
}

fn Interview.take_back(edit self, check: Size) {
  claim @answers.keys() == (old @answers).keys().filter(each => each != check)

  @answers.retain((each, _) => each != check)
}

fn Interview.describe_step(self) -> Text {
  match @step() {
    :ask(check) => question(@book.checks[check])
    :verdict(outcome) => "{endings.verdict(@book, @answers, outcome)}\n"
    :no_verdict => "{endings.no_verdict(@book, @answers)}\n"
  }
}

fn question(check: Check) -> Text {
  cost = time.format_duration(check.cost).replace("m0s", "m").replace("h0m", "h")
  "{check.question} (about {cost})\n"
}
