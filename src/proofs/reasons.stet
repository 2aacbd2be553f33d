part of reasons

// --- What true reasons show of a fact, any answers that keep the cited ones show too.

spec fn is_full_account(book: Rulebook, answers: Answers, reasons: [Reason]) -> Bool {
  is_closed(reasons) and every reason in reasons { is_true_reason(book, answers, reason) }
}

proof fn ground_carries_over(
  book: Rulebook,
  answers: Answers,
  other: Answers,
  reasons: [Reason],
  reason: Reason,
  ground: Ground,
  holds: Bool,
) {
  require is_full_account(book, answers, reasons), keeps_cited(reasons, answers, other)
  require reasons.has(reason), reason.grounds.has(ground)
  require shows_condition(book, answers, :already, reason.fact, ground.condition, holds)
  claim shows_condition(book, other, :already, reason.fact, ground.condition, holds)
  decreases (reason.fact, 0)

  if ground.condition.subject is :fact(inner) {
    fact_carries_over(book, answers, other, reasons, inner, holds == ground.condition.expected)
  }
}

proof fn reason_carries_over(
  book: Rulebook,
  answers: Answers,
  other: Answers,
  reasons: [Reason],
  reason: Reason,
  holds: Bool,
) {
  require is_full_account(book, answers, reasons), keeps_cited(reasons, answers, other)
  require reasons.has(reason), shows_fact(book, answers, :already, reason.fact, holds)
  claim shows_fact(book, other, :already, reason.fact, holds)
  decreases (reason.fact, 1)

  prove every ground in reason.grounds {
    if shows_condition(book, answers, :already, reason.fact, ground.condition, holds) {
      shows_condition(book, other, :already, reason.fact, ground.condition, holds)
    }
  } by {
    ground_carries_over(book, answers, other, reasons, reason, ground, holds)
  }
}

proof fn fact_carries_over(
  book: Rulebook,
  answers: Answers,
  other: Answers,
  reasons: [Reason],
  fact: Size,
  holds: Bool,
) {
  require is_full_account(book, answers, reasons), keeps_cited(reasons, answers, other)
  require explains(reasons, fact), shows_fact(book, answers, :already, fact, holds)
  claim shows_fact(book, other, :already, fact, holds)
  decreases (fact, 2)

  if reasons.first_where(each => each.fact == fact) is some(reason) {
    reason_carries_over(book, answers, other, reasons, reason, holds)
  }
}

proof fn verdict_carries_over(
  book: Rulebook,
  answers: Answers,
  other: Answers,
  reasons: [Reason],
  winner: Size,
) {
  require is_full_account(book, answers, reasons), keeps_cited(reasons, answers, other)
  require shows_verdict(book, answers, :already, winner)
  require every at in 0..=winner { explains(reasons, book.outcomes[at].fact) }
  claim shows_verdict(book, other, :already, winner)

  fact_carries_over(book, answers, other, reasons, book.outcomes[winner].fact, true)
  prove every at in 0..winner {
    shows_fact(book, other, :already, book.outcomes[at].fact, false)
  } by {
    fact_carries_over(book, answers, other, reasons, book.outcomes[at].fact, false)
  }
}
