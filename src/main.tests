// These tests run the real main through whole conversations, and check its output and exit code.
import server/scenarios { CommandResult, run_command }
import ./conversations { printed, typed }
import ./samples { example }
import ./scenes { four_checks, with_rules }

test "the exit code says how the interview ended" with scenarios {
  with_rules(example, () => {
    expect run_command("rules", input: "yes\n").exit_code == 0
    expect run_command("rules", input: "?\n").exit_code == 1
    expect run_command("rules", input: "no\nsound\nno\n?\nyes\ngood\nno\n").exit_code == 1

    stopped = run_command("rules", input: each("no\n", "no\nquit\n"))
    expect stopped.exit_code == 3 and stopped.stdout.ends_with("\nStopped before a verdict.\n")
  })
}

test "why explains each question in turn, and says when there's none" with scenarios {
  output = """
    Type ? if you can't tell, why to see why a check matters, or help for more.

    Is it stained or corroded? (about 5s)
    wet [yes/no/?]> why
    The verdict could still be strip.
      Line 9 could show strip: strip if dead_board
        A board costs too much.
      Line 8 could show dead_board: dead_board if wet and not powers_on
    That needs wet, and no check that still matters is quicker.
    wet [yes/no/?]> ?

    Does it turn on? (about 30s)
    powers_on [yes/no/?]> why
    The verdict could still be repair, but only if strip is ruled out.
      Line 9 has to fail to rule out strip: strip if dead_board
        A board costs too much.
      Line 8 has to fail to rule out dead_board: dead_board if wet and not powers_on
    That needs powers_on, and no check that still matters is quicker.
    powers_on [yes/no/?]> yes

    How does the screen look? (about 45s)
    screen [good/cracked/?]> why
    The verdict could still be repair.
      Line 10 could show repair: repair if screen is cracked
    That needs screen, and no check that still matters is quicker.
    screen [good/cracked/?]> cracked

    Verdict: repair
    Put it on the repair shelf.

    Reasons:
      repair holds.
        Line 10 needs screen is cracked, and you answered cracked.
      strip is ruled out.
        Line 9 needs dead_board, but dead_board is ruled out.
      dead_board is ruled out.
        Line 8 needs not powers_on, but you answered yes.

    [done]> why
    Nothing is being asked. The reasons are above.
    [done]> done

    """
  with_rules(four_checks, () => {
    expect run_command("rules", input: "why\n?\nwhy\nyes\nwhy\ncracked\nwhy\ndone\n")
      == CommandResult { exit_code: 0, stdout: output }
  })
}

test "help and a line that's refused leave the question waiting" with scenarios {
  output = """
    Type ? if you can't tell, why to see why a check matters, or help for more.

    Is it stained or corroded? (about 5s)
    wet [yes/no/?]> help
    ?                    say that you can't tell, which never counts as a no
    why                  see why this check is being asked for
    answers              list your answers, and what follows from them
    change CHECK ANSWER  give a different answer to a check
    undo CHECK           take back your answer to a check
    undo                 take back your latest answer
    done                 leave
    wet [yes/no/?]> answers
    You haven't answered anything yet.
    wet [yes/no/?]> no idea
    The answer has to be yes or no, or ? if you can't tell.
    wet [yes/no/?]> N

    How does the screen look? (about 45s)
    screen [good/cracked/?]> change wet no
    That's already your answer.
    screen [good/cracked/?]> change wet
    Type change, the check's name and your new answer.
    screen [good/cracked/?]> change screen good
    You haven't answered a check with that name. Type answers to list them.
    screen [good/cracked/?]> undo wet now
    Type undo by itself, or with one check's name.
    screen [good/cracked/?]> dim
    The answer has to be one of good, cracked, or ? if you can't tell.
    screen [good/cracked/?]> Good

    How many GB of memory has it? (about 1m30s)
    memory_gb [0 to 256, or ?]> 257
    The answer has to be a whole number from 0 to 256, or ? if you can't tell.
    memory_gb [0 to 256, or ?]> 8

    Verdict: reuse
    Put it in the queue for wiping.

    Reasons:
      reuse holds, as no other outcome does.
      strip is ruled out.
        Line 9 needs dead_board, but dead_board is ruled out.
      dead_board is ruled out.
        Line 8 needs wet, but you answered no.
      repair is ruled out.
        Line 10 needs screen is cracked, but you answered good.
        Line 11 needs memory_gb < 8, but you answered 8.

    [done]> yes
    Type done to leave, or change or undo an answer. Type help to see how.
    [done]> quit

    """
  with_rules(four_checks, () => {
    expect run_command(
      "rules",
      input: "help\nanswers\nno idea\nN\nchange wet no\nchange wet\nchange screen good\nundo wet now\ndim\nGood\n257\n8\nyes\nquit\n",
    ) == CommandResult { exit_code: 0, stdout: output }
  })
}

test "a laptop that no rule fits goes to a repairer" with scenarios {
  rules = """
    outcome repair "Put it on the repair shelf."
    outcome reuse "Put it in the queue for wiping."
    check soak 3600s "Does it pass the soak test?"
    check hinge 60s "Are the hinges firm?"
    check fan 1m "Is the fan quiet?"
    repair if not fan and not hinge
    reuse if soak
    """
  output = """
    Type ? if you can't tell, why to see why a check matters, or help for more.

    Are the hinges firm? (about 1m)
    hinge [yes/no/?]> yes

    Does it pass the soak test? (about 1h)
    soak [yes/no/?]> no

    No verdict: ask a repairer.
    Every outcome is ruled out.

    Reasons:
      repair is ruled out.
        Line 6 needs not hinge, but you answered yes.
      reuse is ruled out.
        Line 7 needs soak, but you answered no.

    [done]> done

    """
  with_rules(rules, () => {
    expect run_command("rules", input: "yes\nno\ndone\n")
      == CommandResult { exit_code: 1, stdout: output }
  })
}

test "nothing more is asked once a can't tell puts every verdict out of reach" with scenarios {
  rules = """
    outcome strip "Put it on the parts shelf."
    check wet 5s "Is it stained or corroded?"
    check powers_on 30s "Does it turn on?"
    strip if wet and not powers_on
    """
  output = """
    Type ? if you can't tell, why to see why a check matters, or help for more.

    Is it stained or corroded? (about 5s)
    wet [yes/no/?]> Don’t know

    No verdict: ask a repairer.
    Still possible: strip
    You couldn't tell: wet

    Reasons:
      strip is undecided.
        Line 4 needs wet, but you couldn't tell.
        Line 4 needs not powers_on, but it wasn't checked.

    [done]> answers
    Your answers:
      wet  can't tell  Is it stained or corroded?
    [done]> 

    """
  with_rules(rules, () => {
    expect run_command("rules", input: "Don’t know\nanswers\n")
      == CommandResult { exit_code: 1, stdout: output }
  })
}

test "main prints each prompt and reply of a generated conversation" (seed: u32) with scenarios {
  talk = conversations.converse(seed)
  heading = if talk.given.is_empty() { "" } else { "{talk.first_listing}\n" }
  var input = typed(talk.turns)
  var expected = "{heading}{talk.opening}{talk.first_prompt}{printed(talk.turns)}"

  // The volunteer leaves by done, or the input just ends.
  if seed % 2 == 0 {
    input.add("done\nundo\n")
    expected.add("done")
  }

  rules = talk.file.meaning
  sheet = talk.turns[talk.turns.size - 1].after
  is_early = rules.next_check(sheet) is not none
  exit_code = if is_early { 3 } else if rules.verdict(sheet) is none { 1 } else { 0 }
  expected.add(if is_early { "\nStopped before a verdict.\n" } else { "\n" })
  with_rules(talk.file.text, () => {
    expect run_command("rules{talk.options}", input: input)
      == CommandResult { exit_code, stdout: expected }
  })
}
