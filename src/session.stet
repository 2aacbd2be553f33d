// Triages one laptop: puts each step of its interview to the volunteer, and keeps its record.
import io
import ./exit_codes
import ./given
import ./interview { Interview }
import ./reasoning { Answers }
import ./records
import ./review
import ./rulebook { Rulebook }
import ./shelf { Laptop }
import ./terminal

pub fn off_record(take book: Rulebook, take given_answers: Answers) -> u8 {
  interview = Interview(book, given_answers)
  io.write_stdout(opening(interview, none))
  converse(interview, keep_nothing)
}

// With no record, there's nowhere to keep an answer. The loop is handed this, and not an optional
// laptop, so that it has no way to save, and main can claim that such a run changes no file.
fn keep_nothing(_interview: Interview) {}

pub fn on_record(take book: Rulebook, folder: Path, tag: Str, given_answers: Answers) -> u8 {
  // Opening the laptop is what saves its given answers.
  claim before io.write_stdout(_) { shelf.open returned _ }

  var laptop = shelf.open(folder, tag, records.of(book, given_answers))
  answers = laptop.record.answers(book)
  unused = given.missing_from(answers, given_answers, book)
  if not unused.is_empty() {
    io.print_error(
      "triage: laptop {tag} already has a record, so it isn't given {unused.join(", ")}"
    )
  }

  interview = Interview(book, answers)
  io.write_stdout(opening(interview, laptop))
  converse(interview, latest => laptop.keep(latest))
}

// Returns what comes before the first prompt: what's known of the laptop, and the first step.
fn opening(interview: Interview, laptop: read Laptop?) -> Text {
  if laptop is none and interview.answers.is_empty() { return interview.opening() }

  var known = review.so_far(interview.book, interview.answers)
  if laptop is some(open) {
    known = "Laptop {open.tag}\n{known}{open.record.set_aside(interview.book)}"
  }

  "{known}\n{interview.opening()}"
}

// Replies to each line until the volunteer leaves, and returns the exit code. `keep` is called
// after each line, and before the reply to it is printed.
fn converse(take interview: Interview, keep: fn(Interview) fails io.Error | shelf.Problem) -> u8 {
  var input = io.stdin()
  while terminal.ask(edit input, interview.prompt()) is some(line) {
    reply = interview.reply(line) else break
    keep(interview)
    io.write_stdout(reply)
  }

  match interview.step() {
    :verdict(_) => exit_codes.ok
    :no_verdict => exit_codes.no_verdict
    :ask(_) => {
      io.write_stdout("Stopped before a verdict.\n")
      exit_codes.stopped
    }
  }
}
