part of conflicts

proof fn one_more_condition(conditions: [Condition], at: Int, checks: [Check]) {
  require 0 <= at < conditions.size

  spec next = conditions[at]
  claim every check: Size, reading: Int {
    fits(conditions, at + 1, checks, check, reading)
      == (fits(conditions, at, checks, check, reading)
        and if next.subject is :check(named, test) and named == check {
          test.passes(reading) == next.expected
        } else {
          true
        })
  }

  claim if can_be_met(conditions, at, checks) {
    can_be_met(conditions, at + 1, checks) == match next.subject {
      :check(check, _) => any reading: Int { fits(conditions, at + 1, checks, check, reading) }
      :fact(_) => every other in conditions[..at] {
        if other.subject == next.subject { other.expected == next.expected }
      }
    }
  }
}
