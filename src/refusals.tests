// These tests run the real main on rules files that it has to refuse, and on some that come close.
import server/scenarios { CommandResult, run_command, write_file }
import ./samples { example }
import ./scenes { check_interview, two_outcomes, with_rules }

test "rules that can't be read or have a mistake exit with 2" with scenarios {
  with_rules(example, () => {
    write_file("bad", "outcome strip \"Strip it.\"\nstrip if wet\n")
    expect run_command("bad") == CommandResult {
      exit_code: 2,
      stderr: "triage: bad:2:10: wet isn't a check, and no rule concludes it\n",
    }

    expect run_command("gone")
      == CommandResult { exit_code: 2, stderr: "triage: \"gone\": no such file or folder\n" }
    expect run_command("").exit_code == 2
  })
}

test "--check counts what's in a file that has no mistakes" with scenarios {
  rules = """
    outcome strip "Put it on the parts shelf."
    check wet 5s "Is it stained or corroded?"
    check powers_on 30s "Does it turn on?"
    strip if wet and not powers_on
    """
  with_rules(rules, () => {
    expect run_command("rules --check")
      == CommandResult { stdout: "No mistakes found in 1 outcome, 1 rule and 2 checks.\n" }
  })
}

// Checks that the rules are refused before anything is asked, with and without --check.
fn check_refused(rules: Str, message: Str) {
  with_rules(rules, () => {
    for command in ["rules", "rules --check"] {
      expect run_command(command)
        == CommandResult { exit_code: 2, stderr: "triage: rules:{message}\n" }
    }
  })
}

test "a line that's cut off from its rule is refused" with scenarios {
  advice = "off from its rule: join it to the rule, or put # before it too"
  commented = """
    check swollen 5s "Is the battery swollen?"
    check locked 1m "Is it locked?"
    strip if swollen
    # strip if not swollen
      and locked
    otherwise reuse
    """
  parted = """
    check swollen 5s "Is the battery swollen?"
    strip if swollen

      because "It's too old."
    otherwise reuse
    """
  (rules, message) = each(
    (commented, "7:3: a blank line or a comment cuts this `and` {advice}"),
    (parted, "6:3: a blank line or a comment cuts this `because` {advice}"),
  )
  check_refused(two_outcomes + rules, message)
}

test "a choice that's cut off from its check is refused" with scenarios {
  gap = each(`# check casing 10s "What state is the case in?" one of sound`, "")
  rules = """
    check screen 45s "How does the screen look?" one of good, cracked
    {gap}
      , broken
    strip if screen is cracked
    otherwise reuse
    """
  check_refused(
    two_outcomes + rules,
    "5:3: a blank line or a comment cuts this `,` off from its check: join it to the check, or put # before it too",
  )
}

test "a choice may be commented out below a comma" with scenarios {
  rules = """
    outcome strip "Strip it."
    outcome reuse "Reuse it."
    check screen 45s "How does the screen look?" one of good  # the usual
      , marked,
      # dim,
      cracked
    strip if screen is cracked
    otherwise reuse
    """
  output = """
    How does the screen look? (about 45s)
    screen [good/marked/cracked/?]> cracked

    Verdict: strip
    Strip it.

    Reasons:
      strip holds.
        Line 7 needs screen is cracked, and you answered cracked.
    """
  check_interview(rules, "cracked\n", 0, output)
}

test "a rule that can never hold is refused" with scenarios {
  either = """
    check screen 45s "How does the screen look?" one of good, marked, cracked, blank
    strip if screen is cracked and screen is blank
    """
  checks = """
    check swollen 5s "Is the battery swollen?"
    check year 20s "What year was it made?" from 1990 to 2100

    """
  (rules, place) = each(
    (copy either, "4:32: `screen is blank`"),
    (
      "{checks}strip if year > 2014\n  and year < 2016\n  and year is not 2015\n  and swollen",
      "7:7: `year is not 2015`",
    ),
    ("{checks}old if year < 2015\nstrip if old and swollen and not old", "6:30: `not old`"),
  )
  check_refused(
    "{two_outcomes}{rules}\notherwise reuse\n",
    "{place} can't be met along with the conditions before it: \"or\" takes a second rule for strip",
  )
}

test "a rule that just one answer meets is allowed" with scenarios {
  rules = """
    check year 20s "What year was it made?" from 1990 to 2100
    check screen 45s "How does the screen look?" one of good, marked, cracked, blank
    strip if year > 2014   # Exactly one year meets both.
      and year < 2016
      and screen is not good and screen is not marked   # So it's cracked or blank.
      because "That model has no spare screens."
    otherwise reuse
    """
  output = """
    What year was it made? (about 20s)
    year [1990 to 2100, or ?]> 2015

    How does the screen look? (about 45s)
    screen [good/marked/cracked/blank/?]> blank

    Verdict: strip
    Put it on the parts shelf.

    Reasons:
      strip holds. That model has no spare screens.
        Line 5 needs year > 2014, and you answered 2015.
        Line 5 needs year < 2016, and you answered 2015.
        Line 5 needs screen is not good, and you answered blank.
        Line 5 needs screen is not marked, and you answered blank.
    """
  check_interview(two_outcomes + rules, "2015\nblank\n", 0, output)
}
