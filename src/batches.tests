// These tests run the real main on a simulated machine, with answers that a batch shares.
import server/scenarios { CommandResult, main_host, run_command, write_file }
import ./main

const rules: Str = """
  outcome strip "Put it on the parts shelf."
  outcome repair "Put it on the repair shelf."
  outcome reuse "Put it in the queue for wiping."
  check swollen 5s "Is the battery swollen?"
  check year 20s "What year is on the label?" from 1990 to 2100
  check screen 45s "How does the screen look?" one of good, marked, cracked
  check locked 1m "Does it ask for a password?"
  check memory_gb 1m30s "How many GB of memory has it?" from 0 to 256
  strip if swollen because "It's a fire risk."
  strip if year < 2015 because "It's too old."
  strip if locked
  repair if screen is cracked
  repair if memory_gb < 8
  otherwise reuse

  """

fn with_rules(scene: fn()) {
  scenarios.run(main.main, autostart: false, () => {
    write_file("rules", rules)
    scene()
  })
}

fn files() -> Map<Text, List<u8>> { main_host().edit_disk(disk => copy disk.files) }

test "without records, a run begins with the given answers, and saves nothing" with scenarios {
  with_rules(() => {
    before = files()
    expect run_command(
      "rules --given Memory_GB=16 --given locked=N --given year=2021",
      input: "no\nmarked\ndone\n",
    )
      == CommandResult {
        exit_code: 0,
        stdout: """
          Your answers:
            memory_gb  16    How many GB of memory has it?
            locked     no    Does it ask for a password?
            year       2021  What year is on the label?

          Type ? if you can't tell, why to see why a check matters, or help for more.

          Is the battery swollen? (about 5s)
          swollen [yes/no/?]> no

          How does the screen look? (about 45s)
          screen [good/marked/cracked/?]> marked

          Verdict: reuse
          Put it in the queue for wiping.

          Reasons:
            reuse holds, as no other outcome does.
            strip is ruled out.
              Line 9 needs swollen, but you answered no.
              Line 10 needs year < 2015, but you answered 2021.
              Line 11 needs locked, but you answered no.
            repair is ruled out.
              Line 12 needs screen is cracked, but you answered marked.
              Line 13 needs memory_gb < 8, but you answered 16.

          [done]> done

          """,
      }

    expect files() == before
  })
}

test "if the given answers are enough for an ending, nothing is asked" with scenarios {
  with_rules(() => {
    expect run_command("rules --given screen=Good --given year=2012", input: "done\n")
      == CommandResult {
        exit_code: 0,
        stdout: """
          Your answers:
            screen  good  How does the screen look?
            year    2012  What year is on the label?
          What follows:
            strip holds
            the verdict is strip

          Type ? if you can't tell, why to see why a check matters, or help for more.

          Verdict: strip
          Put it on the parts shelf.

          Reasons:
            strip holds. It's too old.
              Line 10 needs year < 2015, and you answered 2012.

          [done]> done

          """,
      }
  })
}

test "a mistake in --given is refused before anything is printed" with scenarios {
  (options, message) = each<(Text, Text)>(
    ("--given year", "year: expected CHECK=ANSWER"),
    ("--given colour=red", "colour=red: no check is called colour"),
    ("--given locked=maybe", "locked=maybe: locked has to be yes or no"),
    (
      "--given year=2021 --given screen=?",
      "screen=?: screen has to be one of good, marked, cracked",
    ),
    ("--given year=2021 --given locked=no --given year=2020", "year=2020: year is given twice"),
  )
  with_rules(() => {
    expect run_command("rules {options}", input: "no\n")
      == CommandResult { exit_code: 2, stderr: "triage: --given {message}\n" }
  })
}

test "--given doesn't go with --check or --list" with scenarios {
  options = each<Text>("--check", "--records bench --list")
  with_rules(() => {
    write_file("bench/c1.answers", "swollen no\n")
    refusal = run_command("rules {options} --given year=2021")
    expect refusal.exit_code == 2 and refusal.stdout == ""
    expect refusal.stderr.starts_with("triage: --given doesn't go with ")
  })
}
