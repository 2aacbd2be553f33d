// Works out what stands in the way of a verdict, for an ending and for the list.
import ./meaning
import ./reasoning { Findings }
import ./reasons { up_to }

// The names of the outcomes that are still possible, and of the can't tells that they hang on.
pub data Impasse { possible: List<Text>, unknowns: List<Text> }

// Returns none if every outcome is ruled out.
pub fn find(findings: Findings) -> Impasse? {
  proved require findings.is_complete()

  possible = still_possible(findings)
  if possible.is_empty() { return none }

  // A repairer may get further than an ending's reasons do, so this covers every open outcome.
  unknowns = reasons.cited_checks(reasons.gather(possible, findings))
    .filter(check => findings.answers.get(check) == :cant_tell)

  Impasse {
    possible: possible.map(fact => copy findings.book.facts[fact].name),
    unknowns: unknowns.map(check => copy findings.book.checks[check].name),
  }
}

// Returns the facts of the outcomes that the answers leave open.
fn still_possible(findings: Findings) -> List<Size> {
  spec book = findings.book
  spec answers = findings.answers
  proved require findings.is_complete()
  claim every fact: Size {
    result.has(fact) == any at, outcome in book.outcomes {
      outcome.fact == fact and meaning.is_left_open(book, answers, at)
    }
  }

  // Whatever the unknown checks would show, the laptop's right outcome is never left out.
  claim every laptop: List<Int> {
    every at, outcome in book.outcomes {
      if meaning.could_be(laptop, answers) and meaning.is_right_for(book, laptop, at) {
        result.has(outcome.fact)
      }
    }
  } by {
    meaning.right_outcome_is_left_open(book, answers, laptop)
  }

  outcomes = findings.book.outcomes.map(outcome => outcome.fact)
  up_to(outcomes, fact => findings.status(fact) == :holding)
    .filter(fact => findings.status(fact) != :failed)
}
