import random
import ./samples { all_answers, random_book }

test "with no verdict, every outcome is ruled out or an unknown check is named" (seed: u32) {
  var rng = random.new(seed)
  book = random_book(edit rng)
  for answers in all_answers() {
    if reasoning.next_step(book, answers) != :no_verdict { continue }
    text = no_verdict(book, answers)
    if text.contains("Every outcome is ruled out.") {
      expect not text.contains("undecided") and not text.contains("couldn't tell")
    } else {
      expect text.contains("You couldn't tell: check")
    }
  }
}
