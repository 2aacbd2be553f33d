import cli
import file_changes { Snapshot }
import io
import scan
import ./exit_codes
import ./given
import ./interview { Interview }
import ./listing
import ./loader
import ./options { Options }
import ./reasoning { Answers }
import ./records
import ./review
import ./rulebook { Rulebook }
import ./shelf
import ./terminal

// No file is replaced or removed but by a call that first compares it with what's expected there.
claim never uses files except [
  files.read,
  io.make_folders,
  io.open_to_write,
  io.File.lock,
  Snapshot.replace_if_unchanged,
  Snapshot.remove_if_unchanged,
]

fn summary(book: Rulebook) -> Text {
  outcomes = book.outcomes.size.with_noun("outcome", "outcomes")
  rules = book.facts.sum(fact => fact.rules.size).with_noun("rule", "rules")
  "No mistakes found in {outcomes}, {rules} and {book.checks.size.with_noun("check", "checks")}."
}

// `keep` is called after each line, and before the reply to it is printed.
fn triage(take interview: Interview, keep: fn(Interview) fails io.Error | shelf.Problem) -> u8 {
  var input = io.stdin()
  io.write_stdout(interview.opening())
  while terminal.ask(edit input, interview.prompt()) is some(line) {
    reply = interview.reply(line) else break
    keep(interview)
    io.write_stdout(reply)
  }

  match interview.step() {
    :verdict(_) => exit_codes.ok
    :no_verdict => exit_codes.no_verdict
    :ask(_) => {
      io.write_stdout("Stopped before a verdict.\n")
      exit_codes.stopped
    }
  }
}

fn triage_off_record(take book: Rulebook, take given_answers: Answers) -> u8 {
  if not given_answers.is_empty() { io.write_stdout("{review.so_far(book, given_answers)}\n") }
  triage(Interview(book, given_answers), _ => {})
}

fn triage_on_record(take book: Rulebook, folder: Path, tag: Str, given_answers: Answers) -> u8 {
  // Opening the laptop is what saves its given answers.
  claim before io.write_stdout(_) { shelf.open returned _ }

  var laptop = shelf.open(folder, tag, records.of(book, given_answers))
  answers = laptop.record.answers(book)
  unused = given.missing_from(answers, given_answers, book)
  if not unused.is_empty() {
    io.print_error(
      "triage: laptop {tag} already has a record, so it isn't given {unused.join(", ")}"
    )
  }

  io.write_stdout("Laptop {tag}\n{review.so_far(book, answers)}{laptop.record.set_aside(book)}\n")
  triage(Interview(book, answers), interview => laptop.keep(interview))
}

fn run(options: Options) -> u8 {
  // Until every given answer is accepted, nothing is made or saved.
  claim before triage_on_record(_, _, _, _) { given.parse returned _ }
  claim never uses files except [files.read, triage_on_record]

  book = loader.load(io.read_text(options.rules.path()))
  if options.check {
    io.write_stdout("{summary(book)}\n")
    return exit_codes.ok
  }

  given_answers = given.parse(options.given, book)
  folder = options.records?.path() else return triage_off_record(book, given_answers)
  tag = options.laptop else return listing.print(book, folder)
  triage_on_record(book, folder, tag.lower_ascii(), given_answers)
}

fn main() -> u8 {
  options = cli.read<Options>("triage") catch e { return cli.report(e) }
  run(options) catch failure {
    message = match failure {
      scan.ParseError(e) => "{options.rules.text()}:{e.line}:{e.column}: {e.message}"
      given.Mistake(_) | shelf.Problem(_) | io.Error(_) => "{failure}"
    }

    exit_codes.report(message)
  }
}
