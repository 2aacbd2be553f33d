import cli
import io
import printf
import scan
import system
import ./interview { Interview }
import ./loader
import ./rulebook { Rulebook }

const exit_no_verdict: u8 = 1
const exit_error: u8 = 2
const exit_stopped: u8 = 3

// Decides what to do with a donated laptop, by asking only for the checks that matter.
data Options {
  rules: cli.File,  // the repairers' rules
  check: Bool,      // only look for mistakes in the rules
}

Options is cli.Cli { rules as "RULES" }

fn summary(book: Rulebook) -> Text {
  outcomes = book.outcomes.size.with_noun("outcome", "outcomes")
  rules = book.facts.sum(fact => fact.rules.size).with_noun("rule", "rules")
  "No mistakes found in {outcomes}, {rules} and {book.checks.size.with_noun("check", "checks")}."
}

// Returns none at the end of the input.
fn read_reply(edit input: io.Reader, prompt: Str) -> Text? {
  io.write_stdout(prompt)
  bytes = input.read_line() else {
    io.write_stdout("\n")
    return none
  }

  // A terminal shows what's typed. Piped answers are echoed, so that the output reads the same.
  line = bytes.utf8_lossy()
  if not Terminal.is_terminal(:input) or not Terminal.is_terminal(:output) {
    io.write_stdout("{printf.replace_control_chars(line)}\n")
  }

  line
}

fn triage(take book: Rulebook) -> u8 {
  var interview = Interview(book), input = io.stdin()
  io.write_stdout(interview.opening())
  while read_reply(edit input, interview.prompt()) is some(line) {
    io.write_stdout(interview.reply(line) else break)
  }

  match interview.step() {
    :verdict(_) => 0
    :no_verdict => exit_no_verdict
    :ask(_) => {
      io.write_stdout("Stopped before a verdict.\n")
      exit_stopped
    }
  }
}

fn run(options: Options) -> u8 {
  book = loader.load(io.read_text(options.rules.path()))
  if not options.check { return triage(book) }
  io.write_stdout("{summary(book)}\n")
  0
}

fn main() -> u8 {
  options = cli.read<Options>("triage") catch e { return cli.report(e) }
  run(options) catch failure {
    message = match failure {
      scan.ParseError(e) => "{options.rules.text()}:{e.line}:{e.column}: {e.message}"
      io.Error(e) => "{e}"
    }

    io.report(exit_error, "triage: {system.unquoted_line(message)}")
  }
}
