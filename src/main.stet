// Reads the command line and the rules, and starts the job that's asked for.
import cli
import file_changes { Snapshot }
import io
import scan
import ./exit_codes
import ./given
import ./listing
import ./loader
import ./options { Options }
import ./rulebook { Rulebook }
import ./session
import ./shelf

// No file is replaced or removed but by a call that first compares it with what's expected there.
claim never uses files except [
  files.read,
  io.make_folders,
  io.open_to_write,
  io.File.lock,
  Snapshot.replace_if_unchanged,
  Snapshot.remove_if_unchanged,
]

fn summary(book: Rulebook) -> Text {
  outcomes = book.outcomes.size.with_noun("outcome", "outcomes")
  rules = book.facts.sum(fact => fact.rules.size).with_noun("rule", "rules")
  "No mistakes found in {outcomes}, {rules} and {book.checks.size.with_noun("check", "checks")}."
}

fn run(options: Options) -> u8 {
  // Until every given answer is accepted, nothing is made or saved.
  claim before session.on_record(_, _, _, _) { given.parse returned _ }
  claim never uses files except [files.read, session.on_record]

  book = loader.load(io.read_text(options.rules.path()))
  if options.check {
    io.write_stdout("{summary(book)}\n")
    return exit_codes.ok
  }

  given_answers = given.parse(options.given, book)
  folder = options.records?.path() else return session.off_record(book, given_answers)
  tag = options.laptop else return listing.print(book, folder)
  session.on_record(book, folder, tag.lower_ascii(), given_answers)
}

fn main() -> u8 {
  options = cli.read<Options>("triage") catch e { return cli.report(e) }
  run(options) catch failure {
    message = match failure {
      scan.ParseError(e) => "{options.rules.text()}:{e.line}:{e.column}: {e.message}"
      given.Mistake(_) | shelf.Problem(_) | io.Error(_) => "{failure}"
    }

    exit_codes.report(message)
  }
}
