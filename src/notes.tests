// These tests run the real main, and read the notes under "Also found" and "Not ruled out".
import server/scenarios { CommandResult, run_command, write_file }
import ./scenes { check_interview, two_outcomes, with_rules }

test "a verdict keeps a warning that hangs on a can't tell, until it's settled" with scenarios {
  rules = """
    check swollen 5s "Is the battery swollen?"
    check year 20s "What year was it made?" from 1990 to 2100
    check locked 1m "Is it locked?"
    strip if swollen because "It's a fire risk."
    strip if year < 2015 because "It's too old."
    strip if locked because "We can't lift a lock."
    otherwise reuse
    """
  output = """
    Is the battery swollen? (about 5s)
    swollen [yes/no/?]> ?

    What year was it made? (about 20s)
    year [1990 to 2100, or ?]> 2012

    Verdict: strip
    Put it on the parts shelf.

    Not ruled out:
      Line 6, since you couldn't tell swollen. It's a fire risk.

    Reasons:
      strip holds. It's too old.
        Line 7 needs year < 2015, and you answered 2012.

    [done]> change swollen no
    Changed swollen from can't tell to no. Kept your 1 other answer.

    Verdict: strip
    Put it on the parts shelf.

    Reasons:
      strip holds. It's too old.
        Line 7 needs year < 2015, and you answered 2012.
    """
  check_interview(two_outcomes + rules, "?\n2012\nchange swollen no\n", 0, output)
}

test "with no verdict, the notes that aren't ruled out are shown too" with scenarios {
  rules = """
    outcome strip "Put it on the parts shelf."
    outcome repair "Put it on the repair shelf."
    outcome reuse "Put it in the queue for wiping."
    check powers_on 30s "Does it turn on?"
    check wet 5s "Is it stained?"
    check year 20s "What year was it made?" from 1990 to 2100
    strip if dead_board because "A board costs too much."
    strip if wet and year < 2015 because "It's not worth drying."
    dead_board if wet and not powers_on
    repair if not powers_on
    repair if wet
      because "Dry it before it's charged."
    otherwise reuse
    """
  output = """
    Is it stained? (about 5s)
    wet [yes/no/?]> ?

    What year was it made? (about 20s)
    year [1990 to 2100, or ?]> 2020

    Does it turn on? (about 30s)
    powers_on [yes/no/?]> ?

    No verdict: ask a repairer.
    Still possible: strip, repair, reuse
    You couldn't tell: wet, powers_on

    Not ruled out:
      Line 7, since you couldn't tell wet, powers_on. A board costs too much.
      Line 11, since you couldn't tell wet. Dry it before it's charged.

    Reasons:
      strip is undecided.
        Line 7 needs dead_board, but dead_board is undecided.
        Line 8 needs year < 2015, but you answered 2020.
      dead_board is undecided.
        Line 9 needs wet, but you couldn't tell.
        Line 9 needs not powers_on, but you couldn't tell.
    """
  check_interview(rules, "?\n2020\n?\n", 1, output)
}

test "a rule that holds for a lower outcome shows its note, with or without a verdict"
    with scenarios {
  rules = """
    outcome strip "Strip it."
    outcome repair "Repair it."
    check swollen 5s "Is the battery swollen?"
    check old 20s "Is it from before 2015?"
    strip if old
    repair if swollen because "Fire risk."
    """
  output = """
    Is the battery swollen? (about 5s)
    swollen [yes/no/?]> yes

    Is it from before 2015? (about 20s)
    old [yes/no/?]> yes

    Verdict: strip
    Strip it.

    Also found:
      Line 6 holds. Fire risk.

    Reasons:
      strip holds.
        Line 5 needs old, and you answered yes.

    [done]> change old ?
    Changed old from yes to can't tell. Kept your 1 other answer.
    Withdrawn:
      strip holds
      the verdict is strip

    No verdict: ask a repairer.
    Still possible: strip, repair
    You couldn't tell: old

    Also found:
      Line 6 holds. Fire risk.

    Reasons:
      strip is undecided.
        Line 5 needs old, but you couldn't tell.
    """
  check_interview(rules, "yes\nyes\nchange old ?\n", 1, output)
}

test "a second rule that holds shows its note, unless the reasons give it" with scenarios {
  rules = """
    outcome strip "Strip it."
    outcome reuse "Reuse it."
    check swollen 5s "Is the battery swollen?"
    check old 20s "Is it from before 2015?"
    strip if old because "Too old."
    strip if swollen because "Fire risk."
    otherwise reuse because "Nothing is wrong."
    """
  output = """
    Is the battery swollen? (about 5s)
    swollen [yes/no/?]> ?

    Is it from before 2015? (about 20s)
    old [yes/no/?]> yes

    Verdict: strip
    Strip it.

    Not ruled out:
      Line 6, since you couldn't tell swollen. Fire risk.

    Reasons:
      strip holds. Too old.
        Line 5 needs old, and you answered yes.

    [done]> change swollen yes
    Changed swollen from can't tell to yes. Kept your 1 other answer.

    Verdict: strip
    Strip it.

    Also found:
      Line 6 holds. Fire risk.

    Reasons:
      strip holds. Too old.
        Line 5 needs old, and you answered yes.

    [done]> change old no
    Changed old from yes to no. Kept your 1 other answer.

    Verdict: strip
    Strip it.

    Reasons:
      strip holds. Fire risk.
        Line 6 needs swollen, and you answered yes.

    [done]> change swollen no
    Changed swollen from yes to no. Kept your 1 other answer.
    Withdrawn:
      strip holds
      the verdict is strip

    Verdict: reuse
    Reuse it.

    Reasons:
      reuse holds, as no other outcome does. Nothing is wrong.
      strip is ruled out.
        Line 5 needs old, but you answered no.
        Line 6 needs swollen, but you answered no.
    """
  check_interview(
    rules,
    "?\nyes\nchange swollen yes\nchange old no\nchange swollen no\n",
    0,
    output,
  )
}

const hazards: Str = """
  outcome strip "Strip it."
  outcome repair "Repair it."
  outcome reuse "Reuse it."
  check swollen 5s "Is the battery swollen?"
  check glass 10s "Is there broken glass?"
  check wet 15s "Is it wet?"
  check loose 15s "Is a hinge loose?"
  check year 20s "What year is on the label?" from 1990 to 2100
  repair if hazard because "A repairer has to make it safe."
  hazard if wet because "Don't plug it in."
  hazard if swollen because "Fire risk."
  hazard if glass because "Wear gloves."
  repair if loose
  strip if year < 2015 because "Too old."
  otherwise reuse because "Nothing is wrong."
  """

test "the notes of facts and outcomes that hold are listed in the order of the file"
    with scenarios {
  output = """
    Your answers:
      glass    yes   Is there broken glass?
      swollen  yes   Is the battery swollen?
      loose    yes   Is a hinge loose?
      year     2012  What year is on the label?
    What follows:
      hazard holds
      repair holds
      strip holds
      the verdict is strip

    Type ? if you can't tell, why to see why a check matters, or help for more.

    Verdict: strip
    Strip it.

    Also found:
      Line 9 holds. A repairer has to make it safe.
      Line 11 holds. Fire risk.
      Line 12 holds. Wear gloves.

    Reasons:
      strip holds. Too old.
        Line 14 needs year < 2015, and you answered 2012.

    [done]> done

    """
  with_rules(hazards, () => {
    expect run_command(
      "rules --given glass=yes --given swollen=yes --given loose=yes --given year=2012",
      input: "done\n",
    ) == CommandResult { exit_code: 0, stdout: output }
  })
}

test "what's also found comes before what's not ruled out, and follows a change" with scenarios {
  output = """
    Type ? if you can't tell, why to see why a check matters, or help for more.

    Is the battery swollen? (about 5s)
    swollen [yes/no/?]> ?

    Is there broken glass? (about 10s)
    glass [yes/no/?]> yes

    What year is on the label? (about 20s)
    year [1990 to 2100, or ?]> 2012

    Verdict: strip
    Strip it.

    Also found:
      Line 9 holds. A repairer has to make it safe.
      Line 12 holds. Wear gloves.

    Not ruled out:
      Line 11, since you couldn't tell swollen. Fire risk.

    Reasons:
      strip holds. Too old.
        Line 14 needs year < 2015, and you answered 2012.

    [done]> change year 2021
    Changed year from 2012 to 2021. Kept your 2 other answers.
    Withdrawn:
      strip holds
      the verdict is strip

    Verdict: repair
    Repair it.

    Not ruled out:
      Line 11, since you couldn't tell swollen. Fire risk.

    Reasons:
      repair holds. A repairer has to make it safe.
        Line 9 needs hazard, and hazard holds.
      hazard holds. Wear gloves.
        Line 12 needs glass, and you answered yes.
      strip is ruled out.
        Line 14 needs year < 2015, but you answered 2021.

    [done]> undo glass
    Took back glass, which was yes. Kept your 2 other answers.
    Withdrawn:
      hazard holds
      repair holds
      the verdict is repair

    Is there broken glass? (about 10s)
    glass [yes/no/?]> 
    Stopped before a verdict.

    """
  with_rules(hazards, () => {
    expect run_command("rules", input: "?\nyes\n2012\nchange year 2021\nundo glass\n")
      == CommandResult { exit_code: 3, stdout: output }
  })
}

test "a laptop that's opened at its ending shows what's also found" with scenarios {
  output = """
    Laptop d4
    Your answers:
      glass  yes   Is there broken glass?
      wet    yes   Is it wet?
      year   2012  What year is on the label?
    What follows:
      hazard holds
      repair holds
      strip holds
      the verdict is strip

    Type ? if you can't tell, why to see why a check matters, or help for more.

    Verdict: strip
    Strip it.

    Also found:
      Line 9 holds. A repairer has to make it safe.
      Line 10 holds. Don't plug it in.
      Line 12 holds. Wear gloves.

    Reasons:
      strip holds. Too old.
        Line 14 needs year < 2015, and you answered 2012.

    [done]> change wet no
    Changed wet from yes to no. Kept your 2 other answers.

    Verdict: strip
    Strip it.

    Also found:
      Line 9 holds. A repairer has to make it safe.
      Line 12 holds. Wear gloves.

    Reasons:
      strip holds. Too old.
        Line 14 needs year < 2015, and you answered 2012.

    [done]> done

    """
  with_rules(hazards, () => {
    write_file("bench/d4.answers", "glass yes\nwet yes\nyear 2012\n")
    expect run_command("rules --records bench --laptop d4", input: "change wet no\ndone\n")
      == CommandResult { exit_code: 0, stdout: output }
  })
}
