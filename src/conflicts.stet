// Finds where a rule's own conditions can't all be met. It doesn't look into other rules.
import ./rulebook { Check, Condition, Scale, Test }

part proofs/conflicts

spec fn allows(scale: Scale, reading: Int) -> Bool {
  match scale {
    :yes_no => reading == 0 or reading == 1
    :choices(choices) => 0 <= reading < choices.size
    :numbers(low, high) => low <= reading <= high
  }
}

// The check allows this reading, which meets those of the first `count` conditions that are on it.
spec fn fits(
  conditions: [Condition],
  count: Int,
  checks: [Check],
  check: Size,
  reading: Int,
) -> Bool {
  check < checks.size
    and allows(checks[check].scale, reading)
    and every at, condition in conditions {
      if at < count and condition.subject is :check(named, test) and named == check {
        test.passes(reading) == condition.expected
      }
    }
}

// Each check in the first `count` conditions has an answer that fits, and no fact is needed both
// ways.
pub spec fn can_be_met(conditions: [Condition], count: Int, checks: [Check]) -> Bool {
  every at, condition in conditions {
    at >= count or match condition.subject {
      :check(check, _) => any reading: Int { fits(conditions, count, checks, check, reading) }
      :fact(_) => every other in conditions[..at] {
        if other.subject == condition.subject { other.expected == condition.expected }
      }
    }
  }
}

// The readings from `low` to `high` that aren't barred. The ends are wide, so that they can pass
// the ends of Int.
type Candidates { low: i128, high: i128, barred: Set<i128> = Set() }
  claim Int.min_value() <= @low and @high <= Int.max_value()
  claim @low > @high or not @barred.has(@low)

spec fn Candidates.has(self, reading: Int) -> Bool {
  @low <= reading <= @high and not @barred.has(reading)
}

fn Candidates.new(scale: Scale) -> Candidates {
  claim every reading: Int { result.has(reading) == allows(scale, reading) }

  match scale {
    :yes_no => Candidates { low: 0, high: 1 }
    :choices(choices) => Candidates { low: 0, high: choices.size - 1 }
    :numbers(low, high) => Candidates { low, high }
  }
}

fn Candidates.is_empty(self) -> Bool {
  claim result == every reading: Int { not @has(reading) }

  @low > @high
}

fn Candidates.narrow(edit self, test: Test, expected: Bool) {
  claim every reading: Int {
    @has(reading) == ((old self).has(reading) and test.passes(reading) == expected)
  }

  value: i128 = test.value
  match (test.comparison, expected) {
    (:equal, true) => {
      @low = max(@low, value)
      @high = min(@high, value)
    }
    (:equal, false) => @barred.add(value)
    (:below, true) | (:at_least, false) => @high = min(@high, value - 1)
    (:at_most, true) | (:above, false) => @high = min(@high, value)
    (:above, true) | (:at_most, false) => @low = max(@low, value + 1)
    (:at_least, true) | (:below, false) => @low = max(@low, value)
  }

  while @low <= @high and @barred.has(@low) { @low += 1 }
}

// Returns the position of the first condition that can't be met along with those before it.
pub fn first_conflict(conditions: [Condition], checks: [Check]) -> Size? {
  claim (result is none) == can_be_met(conditions, conditions.size, checks)
  claim if result is some(at) {
    at < conditions.size
      and can_be_met(conditions, at, checks)
      and not can_be_met(conditions, at + 1, checks)
  }

  var left = Map<Size, Candidates>(), needed = Map<Size, Bool>()
  for at, condition in conditions {
    invariant can_be_met(conditions, at, checks)
    invariant every check, candidates in left {
      every reading: Int {
        candidates.has(reading) == fits(conditions, at, checks, check, reading)
      }
    }

    invariant every done in conditions[..at] {
      match done.subject {
        :check(check, _) => left.has(check)
        :fact(fact) => needed.get(fact) == done.expected
      }
    }

    invariant every fact, expected in needed {
      any done in conditions[..at] { done.subject == :fact(fact) and done.expected == expected }
    }

    proof one_more_condition(conditions, at, checks)
    match condition.subject {
      :check(check, test) => {
        edit candidates = left.get_or_insert(check, Candidates(checks[check].scale))
        candidates.narrow(test, condition.expected)
        prove every reading: Int {
          candidates.has(reading) == fits(conditions, at + 1, checks, check, reading)
        }

        if candidates.is_empty() { return at }
      }
      :fact(fact) => {
        if needed.get_or_insert(fact, condition.expected) != condition.expected { return at }
      }
    }
  }

  none
}
