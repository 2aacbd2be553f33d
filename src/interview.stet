// The conversation about one laptop: it takes the volunteer's lines, and returns what to print.
import time
import ./commands { Command }
import ./readings
import ./reasoning { Answers, Step }
import ./reasons
import ./review
import ./rulebook { Check, Rulebook }
import ./why

// The answers are all that's remembered. Everything else is worked out from them when it's needed.
pub type Interview { pub readonly book: Rulebook, pub readonly answers: Answers = Map() }

pub fn Interview.new(take book: Rulebook) -> Interview { Interview { book } }

pub fn Interview.step(self) -> Step { reasoning.next_step(@book, @answers) }

pub fn Interview.opening(self) -> Text {
  "Type ? if you can't tell, why to see why a check matters, or help for more.\n\n{@describe_step()}"
}

pub fn Interview.prompt(self) -> Text {
  :ask(at) = @step() else return "[done]> "
  check = @book.checks[at]
  "{check.name} [{readings.hint(check.scale)}]> "
}

// Returns none when the volunteer leaves.
pub fn Interview.reply(edit self, line: Str) -> Text? {
  // Whatever is typed, it touches one answer at most.
  claim every a: Size, b: Size {
    a == b or @answers.get(a) == (old @answers).get(a) or @answers.get(b) == (old @answers).get(b)
  }

  step = @step()
  command = commands.parse(line, @book, @answers, step) catch refusal {
    return "{refusal.advice}\n"
  }

  before = @answers
  @apply(command)
  match command {
    :answer(_, _) => "\n{@describe_step()}"
    :change(check, _) | :undo(check) => {
      text = review.revision(check, @book, before, @answers)

      // A question that's still waiting isn't put again. An ending is, as its reasons may differ.
      if step is :ask(_) and step == @step() { text } else { "{text}\n{@describe_step()}" }
    }
    :why(check) => why.explain(check, @book, @answers)
    :answers => review.so_far(@book, @answers)
    :help => commands.help
    :quit => none
  }
}

fn Interview.apply(edit self, command: Command) {
  // The check that the command names gets its new answer or loses its old one, and the rest stay.
  claim every check: Size {
    match command {
      :answer(named, answer) | :change(named, answer) if named == check =>
        @answers.get(check) == answer
      :undo(named) if named == check => not @answers.has(check)
      else => @answers.get(check) == (old @answers).get(check)
    }
  }

  match command {
    :answer(check, answer) | :change(check, answer) => {
      @take_back(check)  // A changed answer becomes the latest.
      @answers[check] = answer
    }
    :undo(check) => @take_back(check)
    :why(_) | :answers | :help | :quit => {}
  }
}

fn Interview.take_back(edit self, check: Size) { @answers.retain((each, _) => each != check) }

fn Interview.describe_step(self) -> Text {
  match @step() {
    :ask(check) => question(@book.checks[check])
    :verdict(outcome) => "{reasons.verdict(@book, @answers, outcome)}\n"
    :no_verdict => "{reasons.no_verdict(@book, @answers)}\n"
  }
}

fn question(check: Check) -> Text {
  cost = time.format_duration(check.cost).replace("m0s", "m").replace("h0m", "h")
  "{check.question} (about {cost})\n"
}
