// Explains a question by the chain of undecided rules that leads from an outcome back to it.
import ./meaning { fact_needs, rule_needs, shows_verdict }
import ./reasoning { Answers, Way }
import ./rulebook { Rule, Rulebook }

data Goal { fact: Size, holds: Bool }

// A goal, and the rule through which it needs the next link's goal, or the check.
data Link { goal: Goal, rule: Rule }

// `aim` is the fact of the outcome that could become the verdict.
data Chain { aim: Size, links: List<Link> }

// The goal is undecided and within reach, and so is its rule, which needs the check.
spec fn is_true_link(book: Rulebook, answers: Answers, check: Size, link: Link) -> Bool {
  fact_needs(book, answers, link.goal.fact, link.goal.holds, check)
    and book.facts[link.goal.fact].rules.has(link.rule)
    and rule_needs(book, answers, link.goal.fact, link.rule, link.goal.holds, check)
}

// `check` has to be the one that's being asked. As it's the quickest that any verdict needs, it's
// also the quickest for each goal on the way to it, so the chain just follows the goals that name
// it.
fn chain_to(check: Size, book: Rulebook, answers: Answers) -> Chain {
  claim every link in result.links { is_true_link(book, answers, check, link) }
  claim any at, outcome in book.outcomes {
    outcome.fact == result.aim and shows_verdict(book, answers, :at_best, at)
  }

  findings = reasoning.work_out(book, answers)
  asked = Way.ask(check)
  aim = findings.verdict_ways().find(asked) else panic("a verdict needs the check")

  var goal = Goal { fact: book.outcomes[aim].fact, holds: true }, links = List<Link>()
  if findings.facts[goal.fact].to_hold != asked {
    rival = book.outcomes[..aim].first_where(above => findings.facts[above.fact].to_fail == asked)
      else panic("if the outcome doesn't need the check, one above it does")
    goal = Goal { fact: rival.fact, holds: false }
  }

  loop {
    invariant goal.fact < book.facts.size
    invariant findings.facts[goal.fact].to(goal.holds) == asked
    invariant every link in links { is_true_link(book, answers, check, link) }

    proof meaning.later_facts_are_not_needed(book, answers, goal.fact, check)
    rule = book.facts[goal.fact].rules.first_where(
      each => findings.rule_way(each, goal.holds) == asked
    ) else panic("a fact's way comes from one of its rules")
    condition = rule.conditions.first_where(
      each => findings.condition_way(each, goal.holds) == asked
    ) else panic("a rule's way comes from one of its conditions")

    links.push(Link { goal, rule })
    :fact(fact) = condition.subject else return Chain { aim: book.outcomes[aim].fact, links }
    goal = Goal { fact, holds: goal.holds == condition.expected }
  }
}

pub fn explain(check: Size, book: Rulebook, answers: Answers) -> Text {
  chain = chain_to(check, book, answers)
  first = chain.links[0].goal
  var text = "The verdict could still be {book.facts[chain.aim].name}"
  if not first.holds {
    text.add(", but only if {book.facts[first.fact].name} is ruled out")
  }

  text.add(".\n")

  for link in chain.links {
    name = book.facts[link.goal.fact].name
    text.add(
      if link.goal.holds {
        "  Line {link.rule.line} could show {name}: "
      } else {
        "  Line {link.rule.line} has to fail to rule out {name}: "
      }
    )

    text.add(
      "{name} if {link.rule.conditions.map(condition => copy condition.text).join(" and ")}\n"
    )
    if link.rule.note is some(note) { text.add("    {note}\n") }
  }

  "{text}That needs {book.checks[check].name}, and no check that still matters is quicker.\n"
}
