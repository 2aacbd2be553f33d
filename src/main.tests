// These tests run the real main on a simulated machine.
import server/scenarios { CommandResult, run_command }
import ./conversations { printed, typed }
import ./samples { example }
import ./scenes { with_rules }

test "the exit code says how the interview ended" with scenarios {
  with_rules(example, () => {
    expect run_command("rules", input: "yes\n").exit_code == 0
    expect run_command("rules", input: "?\n").exit_code == 1
    expect run_command("rules", input: "no\nsound\nno\n?\nyes\ngood\nno\n").exit_code == 1

    stopped = run_command("rules", input: each("no\n", "no\nquit\n"))
    expect stopped.exit_code == 3 and stopped.stdout.ends_with("\nStopped before a verdict.\n")
  })
}

test "main prints each prompt and reply of a generated conversation" (seed: u32) with scenarios {
  talk = conversations.converse(seed)
  heading = if talk.given.is_empty() { "" } else { "{talk.first_listing}\n" }
  var input = typed(talk.turns)
  var expected = "{heading}{talk.opening}{talk.first_prompt}{printed(talk.turns)}"

  // The volunteer leaves by done, or the input just ends.
  if seed % 2 == 0 {
    input.add("done\nundo\n")
    expected.add("done")
  }

  rules = talk.file.meaning
  sheet = talk.turns[talk.turns.size - 1].after
  is_early = rules.next_check(sheet) is not none
  exit_code = if is_early { 3 } else if rules.verdict(sheet) is none { 1 } else { 0 }
  expected.add(if is_early { "\nStopped before a verdict.\n" } else { "\n" })
  with_rules(talk.file.text, () => {
    expect run_command("rules{talk.options}", input: input)
      == CommandResult { exit_code, stdout: expected }
  })
}
