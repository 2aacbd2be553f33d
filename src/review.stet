// Tells the volunteer what their answers have shown, and what a change of answer withdraws.
import unicode
import ./meaning { shows_fact, shows_verdict }
import ./readings
import ./reasoning { Answers, Status }
import ./rulebook { Rulebook }
import ./sections { section }

type Conclusion = fact(Size, Status) | verdict(outcome: Size)

spec fn follows(book: Rulebook, answers: Answers, conclusion: Conclusion) -> Bool {
  match conclusion {
    :fact(fact, status) =>
      status != :undecided and shows_fact(book, answers, :already, fact, status == :holding)
    :verdict(outcome) => shows_verdict(book, answers, :already, outcome)
  }
}

// An `otherwise` holds whatever the answers are, so it isn't worth listing.
spec fn is_by_otherwise(book: Rulebook, conclusion: Conclusion) -> Bool {
  conclusion is :fact(fact, _)
    and fact < book.facts.size
    and any rule in book.facts[fact].rules { rule.conditions.is_empty() }
}

// Returns each fact that the answers decide, and the verdict.
fn conclusions(book: Rulebook, answers: Answers) -> List<Conclusion> {
  claim every each: Conclusion {
    result.has(each) == (follows(book, answers, each) and not is_by_otherwise(book, each))
  }

  var found = List<Conclusion>()
  findings = reasoning.work_out(book, answers)
  for at, fact in book.facts {
    invariant every each: Conclusion {
      found.has(each)
        == (each is :fact(done, _)
          and done < at
          and follows(book, answers, each)
          and not is_by_otherwise(book, each))
    }

    status = findings.status(at)
    if status != :undecided and not fact.has_otherwise() { found.push(:fact(at, status)) }
  }

  proof meaning.verdict_is_unique(book, answers)
  if reasoning.next_step(book, answers) is :verdict(winner) { found.push(:verdict(winner)) }
  found
}

fn withdrawn(book: Rulebook, before: Answers, after: Answers) -> List<Conclusion> {
  claim every each: Conclusion {
    result.has(each) == (follows(book, before, each) and not follows(book, after, each))
  }

  standing = Set.of(conclusions(book, after))
  conclusions(book, before).filter(conclusion => not standing.has(conclusion))
}

pub fn so_far(book: Rulebook, answers: Answers) -> Text {
  if answers.is_empty() { return "You haven't answered anything yet.\n" }
  rows: List<List<Text>> = answers.map((at, answer) => {
    check = book.checks[at]
    ["  {check.name}", readings.show(check.scale, answer), copy check.question]
  })

  found = section("What follows", describe(conclusions(book, answers), book))
  "Your answers:\n{unicode.format_table(rows, [])}{found}"
}

// Describes how the answer to one check was changed or taken back.
pub fn revision(at: Size, book: Rulebook, before: Answers, after: Answers) -> Text {
  check = book.checks[at]
  was = readings.show(check.scale, before[at])
  var text = if after.get(at) is some(answer) {
    "Changed {check.name} from {was} to {readings.show(check.scale, answer)}."
  } else {
    "Took back {check.name}, which was {was}."
  }

  if before.size > 1 {
    text.add(" Kept your {(before.size - 1).with_noun("other answer", "other answers")}.")
  }

  "{text}\n{section("Withdrawn", describe(withdrawn(book, before, after), book))}"
}

fn describe(found: [Conclusion], book: Rulebook) -> List<Text> {
  found.map(conclusion => match conclusion {
    :fact(fact, status) => "{book.facts[fact].name} {status.phrase}"
    :verdict(outcome) => "the verdict is {book.outcome_name(outcome)}"
  })
}
