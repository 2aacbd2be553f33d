// These tests run the real main on a simulated machine.
import random
import server/scenarios { CommandResult, becomes_true, run_command, start_command, write_file }
import ./conversations { printed, typed }
import ./samples { example }
import ./scenes { check_interview, two_outcomes, with_rules }

test "the example rules have no mistakes" with scenarios {
  with_rules(example, () => {
    expect run_command("rules --check")
      == CommandResult { stdout: "No mistakes found in 4 outcomes, 21 rules and 12 checks.\n" }
  })
}

test "a verdict keeps a warning that hangs on a can't tell, until it's settled" with scenarios {
  rules = """
    check swollen 5s "Is the battery swollen?"
    check year 20s "What year was it made?" from 1990 to 2100
    check locked 1m "Is it locked?"
    strip if swollen because "It's a fire risk."
    strip if year < 2015 because "It's too old."
    strip if locked because "We can't lift a lock."
    otherwise reuse
    """
  output = """
    Is the battery swollen? (about 5s)
    swollen [yes/no/?]> ?

    What year was it made? (about 20s)
    year [1990 to 2100, or ?]> 2012

    Verdict: strip
    Put it on the parts shelf.

    Not ruled out:
      Line 6, since you couldn't tell swollen. It's a fire risk.

    Reasons:
      strip holds. It's too old.
        Line 7 needs year < 2015, and you answered 2012.

    [done]> change swollen no
    Changed swollen from can't tell to no. Kept your 1 other answer.

    Verdict: strip
    Put it on the parts shelf.

    Reasons:
      strip holds. It's too old.
        Line 7 needs year < 2015, and you answered 2012.
    """
  check_interview(two_outcomes + rules, "?\n2012\nchange swollen no\n", 0, output)
}

test "with no verdict, the notes that aren't ruled out are shown too" with scenarios {
  rules = """
    outcome strip "Put it on the parts shelf."
    outcome repair "Put it on the repair shelf."
    outcome reuse "Put it in the queue for wiping."
    check powers_on 30s "Does it turn on?"
    check wet 5s "Is it stained?"
    check year 20s "What year was it made?" from 1990 to 2100
    strip if dead_board because "A board costs too much."
    strip if wet and year < 2015 because "It's not worth drying."
    dead_board if wet and not powers_on
    repair if not powers_on
    repair if wet
      because "Dry it before it's charged."
    otherwise reuse
    """
  output = """
    Is it stained? (about 5s)
    wet [yes/no/?]> ?

    What year was it made? (about 20s)
    year [1990 to 2100, or ?]> 2020

    Does it turn on? (about 30s)
    powers_on [yes/no/?]> ?

    No verdict: ask a repairer.
    Still possible: strip, repair, reuse
    You couldn't tell: wet, powers_on

    Not ruled out:
      Line 7, since you couldn't tell wet, powers_on. A board costs too much.
      Line 11, since you couldn't tell wet. Dry it before it's charged.

    Reasons:
      strip is undecided.
        Line 7 needs dead_board, but dead_board is undecided.
        Line 8 needs year < 2015, but you answered 2020.
      dead_board is undecided.
        Line 9 needs wet, but you couldn't tell.
        Line 9 needs not powers_on, but you couldn't tell.
    """
  check_interview(rules, "?\n2020\n?\n", 1, output)
}

test "a rule that holds for a lower outcome shows its note, with or without a verdict"
    with scenarios {
  rules = """
    outcome strip "Strip it."
    outcome repair "Repair it."
    check swollen 5s "Is the battery swollen?"
    check old 20s "Is it from before 2015?"
    strip if old
    repair if swollen because "Fire risk."
    """
  output = """
    Is the battery swollen? (about 5s)
    swollen [yes/no/?]> yes

    Is it from before 2015? (about 20s)
    old [yes/no/?]> yes

    Verdict: strip
    Strip it.

    Also found:
      Line 6 holds. Fire risk.

    Reasons:
      strip holds.
        Line 5 needs old, and you answered yes.

    [done]> change old ?
    Changed old from yes to can't tell. Kept your 1 other answer.
    Withdrawn:
      strip holds
      the verdict is strip

    No verdict: ask a repairer.
    Still possible: strip, repair
    You couldn't tell: old

    Also found:
      Line 6 holds. Fire risk.

    Reasons:
      strip is undecided.
        Line 5 needs old, but you couldn't tell.
    """
  check_interview(rules, "yes\nyes\nchange old ?\n", 1, output)
}

test "a second rule that holds shows its note, unless the reasons give it" with scenarios {
  rules = """
    outcome strip "Strip it."
    outcome reuse "Reuse it."
    check swollen 5s "Is the battery swollen?"
    check old 20s "Is it from before 2015?"
    strip if old because "Too old."
    strip if swollen because "Fire risk."
    otherwise reuse because "Nothing is wrong."
    """
  output = """
    Is the battery swollen? (about 5s)
    swollen [yes/no/?]> ?

    Is it from before 2015? (about 20s)
    old [yes/no/?]> yes

    Verdict: strip
    Strip it.

    Not ruled out:
      Line 6, since you couldn't tell swollen. Fire risk.

    Reasons:
      strip holds. Too old.
        Line 5 needs old, and you answered yes.

    [done]> change swollen yes
    Changed swollen from can't tell to yes. Kept your 1 other answer.

    Verdict: strip
    Strip it.

    Also found:
      Line 6 holds. Fire risk.

    Reasons:
      strip holds. Too old.
        Line 5 needs old, and you answered yes.

    [done]> change old no
    Changed old from yes to no. Kept your 1 other answer.

    Verdict: strip
    Strip it.

    Reasons:
      strip holds. Fire risk.
        Line 6 needs swollen, and you answered yes.

    [done]> change swollen no
    Changed swollen from yes to no. Kept your 1 other answer.
    Withdrawn:
      strip holds
      the verdict is strip

    Verdict: reuse
    Reuse it.

    Reasons:
      reuse holds, as no other outcome does. Nothing is wrong.
      strip is ruled out.
        Line 5 needs old, but you answered no.
        Line 6 needs swollen, but you answered no.
    """
  check_interview(
    rules,
    "?\nyes\nchange swollen yes\nchange old no\nchange swollen no\n",
    0,
    output,
  )
}

const hazards: Str = """
  outcome strip "Strip it."
  outcome repair "Repair it."
  outcome reuse "Reuse it."
  check swollen 5s "Is the battery swollen?"
  check glass 10s "Is there broken glass?"
  check wet 15s "Is it wet?"
  check loose 15s "Is a hinge loose?"
  check year 20s "What year is on the label?" from 1990 to 2100
  repair if hazard because "A repairer has to make it safe."
  hazard if wet because "Don't plug it in."
  hazard if swollen because "Fire risk."
  hazard if glass because "Wear gloves."
  repair if loose
  strip if year < 2015 because "Too old."
  otherwise reuse because "Nothing is wrong."
  """

test "the notes of facts and outcomes that hold are listed in the order of the file"
    with scenarios {
  output = """
    Your answers:
      glass    yes   Is there broken glass?
      swollen  yes   Is the battery swollen?
      loose    yes   Is a hinge loose?
      year     2012  What year is on the label?
    What follows:
      hazard holds
      repair holds
      strip holds
      the verdict is strip

    Type ? if you can't tell, why to see why a check matters, or help for more.

    Verdict: strip
    Strip it.

    Also found:
      Line 9 holds. A repairer has to make it safe.
      Line 11 holds. Fire risk.
      Line 12 holds. Wear gloves.

    Reasons:
      strip holds. Too old.
        Line 14 needs year < 2015, and you answered 2012.

    [done]> done

    """
  with_rules(hazards, () => {
    expect run_command(
      "rules --given glass=yes --given swollen=yes --given loose=yes --given year=2012",
      input: "done\n",
    ) == CommandResult { exit_code: 0, stdout: output }
  })
}

test "what's also found comes before what's not ruled out, and follows a change" with scenarios {
  output = """
    Type ? if you can't tell, why to see why a check matters, or help for more.

    Is the battery swollen? (about 5s)
    swollen [yes/no/?]> ?

    Is there broken glass? (about 10s)
    glass [yes/no/?]> yes

    What year is on the label? (about 20s)
    year [1990 to 2100, or ?]> 2012

    Verdict: strip
    Strip it.

    Also found:
      Line 9 holds. A repairer has to make it safe.
      Line 12 holds. Wear gloves.

    Not ruled out:
      Line 11, since you couldn't tell swollen. Fire risk.

    Reasons:
      strip holds. Too old.
        Line 14 needs year < 2015, and you answered 2012.

    [done]> change year 2021
    Changed year from 2012 to 2021. Kept your 2 other answers.
    Withdrawn:
      strip holds
      the verdict is strip

    Verdict: repair
    Repair it.

    Not ruled out:
      Line 11, since you couldn't tell swollen. Fire risk.

    Reasons:
      repair holds. A repairer has to make it safe.
        Line 9 needs hazard, and hazard holds.
      hazard holds. Wear gloves.
        Line 12 needs glass, and you answered yes.
      strip is ruled out.
        Line 14 needs year < 2015, but you answered 2021.

    [done]> undo glass
    Took back glass, which was yes. Kept your 2 other answers.
    Withdrawn:
      hazard holds
      repair holds
      the verdict is repair

    Is there broken glass? (about 10s)
    glass [yes/no/?]> 
    Stopped before a verdict.

    """
  with_rules(hazards, () => {
    expect run_command("rules", input: "?\nyes\n2012\nchange year 2021\nundo glass\n")
      == CommandResult { exit_code: 3, stdout: output }
  })
}

test "a laptop that's opened at its ending shows what's also found" with scenarios {
  output = """
    Laptop d4
    Your answers:
      glass  yes   Is there broken glass?
      wet    yes   Is it wet?
      year   2012  What year is on the label?
    What follows:
      hazard holds
      repair holds
      strip holds
      the verdict is strip

    Type ? if you can't tell, why to see why a check matters, or help for more.

    Verdict: strip
    Strip it.

    Also found:
      Line 9 holds. A repairer has to make it safe.
      Line 10 holds. Don't plug it in.
      Line 12 holds. Wear gloves.

    Reasons:
      strip holds. Too old.
        Line 14 needs year < 2015, and you answered 2012.

    [done]> change wet no
    Changed wet from yes to no. Kept your 2 other answers.

    Verdict: strip
    Strip it.

    Also found:
      Line 9 holds. A repairer has to make it safe.
      Line 12 holds. Wear gloves.

    Reasons:
      strip holds. Too old.
        Line 14 needs year < 2015, and you answered 2012.

    [done]> done

    """
  with_rules(hazards, () => {
    write_file("bench/d4.answers", "glass yes\nwet yes\nyear 2012\n")
    expect run_command("rules --records bench --laptop d4", input: "change wet no\ndone\n")
      == CommandResult { exit_code: 0, stdout: output }
  })
}

test "the exit code says how the interview ended" with scenarios {
  with_rules(example, () => {
    expect run_command("rules", input: "yes\n").exit_code == 0
    expect run_command("rules", input: "?\n").exit_code == 1
    expect run_command("rules", input: "no\nsound\nno\n?\nyes\ngood\nno\n").exit_code == 1

    stopped = run_command("rules", input: each("no\n", "no\nquit\n"))
    expect stopped.exit_code == 3 and stopped.stdout.ends_with("\nStopped before a verdict.\n")
  })
}

test "an old batch's laptop is still asked about its battery" with scenarios {
  with_rules(example, () => {
    unanswered = run_command("rules --given year=2010")
    expect unanswered.exit_code == 3 and unanswered.stdout.contains("\nswollen [yes/no/?]> ")
    expect run_command("rules --given year=2010", input: "no\n").stdout
      .contains("\nVerdict: strip\n")

    swollen = run_command("rules --given year=2010", input: "yes\n").stdout
    expect swollen.contains(
      "\nVerdict: isolate\nKeep it unplugged, and put it in the fire-safe box.\n"
    )
    expect swollen.contains(
      "\n  isolate holds. It's a fire risk. Don't plug it in, and tell a repairer now.\n"
    )
  })
}

test "a doubt about the battery goes straight to a repairer, and the list says so" with scenarios {
  with_rules(example, () => {
    doubted = run_command("rules --records bench --laptop a", input: "?\nsound\nno\n2012\n")
    write_file("bench/b.answers", "swollen ?\ncasing sound\nliquid no\nyear 2012\n")
    expect run_command("rules --records bench --list").stdout
      == "For a repairer:\n  a: couldn't tell swollen\n  b: couldn't tell swollen\n"
    expect doubted.exit_code == 1
      and doubted.stdout.contains("]> ?\n\nNo verdict: ask a repairer.\n")
  })
}

// Returns any answers at all, as typing, --given or an older record could leave them.
fn random_answers(edit rng: random.Rng, book: Rulebook) -> Answers {
  var answers = Answers()
  for at, check in book.checks {
    reading = match check.scale {
      :yes_no => rng.below(2)
      :choices(choices) => rng.below(choices.size)
      :numbers(low, high) => rng.between(low, high)
    }

    if rng.chance(0.2) { continue }
    answers[at] = if rng.chance(0.2) { :cant_tell } else { :reading(reading) }
  }

  answers
}

test "with the example rules, no laptop is shelved until its battery is said not to be swollen" (
  seed: u32,
) {
  var rng = random.new(seed)
  book = loader.load(example.utf8_lossy())
  swollen = book.check_positions()["swollen"]
  for _ in 0..100 {
    answers = random_answers(edit rng, book)
    opening = Interview(book, answers).opening()
    if answers.get(swollen) == :reading(0) {
      expect not opening.contains("fire risk")
      continue
    }

    for shelf_name in ["strip", "repair", "reuse"] {
      expect not opening.contains("Verdict: {shelf_name}")
    }

    expect opening.contains(match answers.get(swollen) {
      none => "\nIs the battery swollen"
      some(:cant_tell) => "\nNo verdict: ask a repairer.\n"
      some(:reading(_)) => "\nVerdict: isolate\n"
    })
  }
}

test "a repairer is told of an unknown check that only a lower outcome needs" with scenarios {
  with_rules(example, () => {
    // If it turns out to power on, the casing can still decide between repair and reuse.
    output = run_command("rules", input: "no\n?\nyes\n2021\n?\n").stdout
    expect output.contains(
      "\nStill possible: strip, repair, reuse\nYou couldn't tell: powers_on, casing\n"
    )
  })
}

test "a 2017 laptop with a blank screen is stripped at once" with scenarios {
  with_rules(example, () => {
    output = run_command("rules", input: "no\nsound\nno\n2017\nyes\nblank\n").stdout
    expect output.contains("]> blank\n\nVerdict: strip\n")
  })
}

test "a newer laptop with a blank screen is repaired only if a monitor shows a picture"
    with scenarios {
  (monitor, verdict) = each(("yes", "repair"), ("no", "strip"))
  with_rules(example, () => {
    output = run_command("rules", input: "no\nsound\nno\n2021\nyes\nblank\nno\n{monitor}\n").stdout
    expect output.contains("monitor [yes/no/?]> {monitor}\n\nVerdict: {verdict}\n")
  })
}

test "piped answers are echoed, without what a terminal would act on" with scenarios {
  with_rules(example, () => {
    output = run_command("rules", input: concat(["\u{1b}[2J", [0xff], "\r\nyes\r\n"])).stdout
    expect output.contains("]> \u{fffd}[2J\u{fffd}\nThe answer") and output.contains("]> yes\n")
  })
}

test "on a terminal, each question shows before its answer is typed" with scenarios {
  with_rules(example, () => {
    process = start_command("rules", has_terminal: true)
    expect becomes_true(1s, () => process.terminal_output().ends_with("swollen [yes/no/?]> "))
    process.type_text("yes\n")
    expect becomes_true(1s, () => process.terminal_output().contains("Verdict: isolate"))
    process.type_text("done\n")
    expect process.wait_for_exit(1s) == 0
  })
}

test "main prints each prompt and reply of a generated conversation" (seed: u32) with scenarios {
  talk = conversations.converse(seed)
  heading = if talk.given.is_empty() { "" } else { "{talk.first_listing}\n" }
  var input = typed(talk.turns)
  var expected = "{heading}{talk.opening}{talk.first_prompt}{printed(talk.turns)}"

  // The volunteer leaves by done, or the input just ends.
  if seed % 2 == 0 {
    input.add("done\nundo\n")
    expected.add("done")
  }

  rules = talk.file.meaning
  sheet = talk.turns[talk.turns.size - 1].after
  is_early = rules.next_check(sheet) is not none
  exit_code = if is_early { 3 } else if rules.verdict(sheet) is none { 1 } else { 0 }
  expected.add(if is_early { "\nStopped before a verdict.\n" } else { "\n" })
  with_rules(talk.file.text, () => {
    expect run_command("rules{talk.options}", input: input)
      == CommandResult { exit_code, stdout: expected }
  })
}
