import cli
import io
import scan
import system
import ./loader
import ./rulebook { Rulebook }

const exit_error: u8 = 2

// Decides what to do with a donated laptop, by asking only for the checks that matter.
data Options {
  rules: cli.File,  // the repairers' rules
}

Options is cli.Cli { rules as "RULES" }

fn summary(book: Rulebook) -> Text {
  outcomes = book.outcomes.size.with_noun("outcome", "outcomes")
  rules = book.facts.sum(fact => fact.rules.size).with_noun("rule", "rules")
  "No mistakes found in {outcomes}, {rules} and {book.checks.size.with_noun("check", "checks")}."
}

fn run(options: Options) -> u8 {
  book = loader.load(io.read_text(options.rules.path()))
  io.write_stdout("{summary(book)}\n")
  0
}

fn main() -> u8 {
  options = cli.read<Options>("triage") catch e { return cli.report(e) }
  run(options) catch failure {
    message = match failure {
      scan.ParseError(e) => "{options.rules.text()}:{e.line}:{e.column}: {e.message}"
      io.Error(e) => "{e}"
    }

    io.report(exit_error, "triage: {system.unquoted_line(message)}")
  }
}
