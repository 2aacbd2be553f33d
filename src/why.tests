import random
import ./samples { all_answers, random_book }

test "every question has a chain of undecided rules from an outcome to it" (seed: u32) {
  var rng = random.new(seed)
  book = random_book(edit rng)
  for answers in all_answers() {
    :ask(asked) = reasoning.next_step(book, answers) else continue
    findings = reasoning.work_out(book, answers)
    links = chain_to(asked, book, answers).links
    expect book.outcomes.any(outcome => outcome.fact == links[0].goal.fact)
    for at, link in links {
      expect book.facts[link.goal.fact].rules.has(link.rule)
      expect findings.status(link.goal.fact) == :undecided
      expect findings.rule_way(link.rule, false) != :reached
      expect link.rule.conditions.any(condition => match condition.subject {
        :fact(fact) => at + 1 < links.size and fact == links[at + 1].goal.fact
        :check(check, _) => at + 1 == links.size and check == asked
      })
    }
  }
}
