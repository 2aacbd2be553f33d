import random
import ./samples { all_answers, random_book }

test "the answers that the reasons cite are enough for the verdict" (seed: u32) {
  var rng = random.new(seed)
  book = random_book(edit rng)
  for answers in all_answers() {
    :verdict(winner) = reasoning.next_step(book, answers) else continue
    cited = cited_checks(for_verdict(winner, reasoning.work_out(book, answers)))
    expect cited.all(check => answers.get(check) is some(:reading(_)))

    var fewer = copy answers
    fewer.retain((check, _) => cited.has(check))
    expect reasoning.next_step(book, fewer) == :verdict(winner)
  }
}
