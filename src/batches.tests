// These tests run the real main on a simulated machine, with answers that a batch shares.
import server/scenarios {
  CommandResult, becomes_true, check_concurrent, main_host, power_loss, read_file, run_command,
  start_command, write_file,
}
import ./scenes { files, four_checks, has_folder, list_bench, with_rules }

const rules: Str = """
  outcome strip "Put it on the parts shelf."
  outcome repair "Put it on the repair shelf."
  outcome reuse "Put it in the queue for wiping."
  check swollen 5s "Is the battery swollen?"
  check year 20s "What year is on the label?" from 1990 to 2100
  check screen 45s "How does the screen look?" one of good, marked, cracked
  check locked 1m "Does it ask for a password?"
  check memory_gb 1m30s "How many GB of memory has it?" from 0 to 256
  strip if swollen because "It's a fire risk."
  strip if year < 2015 because "It's too old."
  strip if locked
  repair if screen is cracked
  repair if memory_gb < 8
  otherwise reuse

  """

test "without records, a run begins with the given answers, and saves nothing" with scenarios {
  with_rules(rules, () => {
    before = files()
    expect run_command(
      "rules --given Memory_GB=16 --given locked=N --given year=2021",
      input: "no\nmarked\ndone\n",
    )
      == CommandResult {
        exit_code: 0,
        stdout: """
          Your answers:
            memory_gb  16    How many GB of memory has it?
            locked     no    Does it ask for a password?
            year       2021  What year is on the label?

          Type ? if you can't tell, why to see why a check matters, or help for more.

          Is the battery swollen? (about 5s)
          swollen [yes/no/?]> no

          How does the screen look? (about 45s)
          screen [good/marked/cracked/?]> marked

          Verdict: reuse
          Put it in the queue for wiping.

          Reasons:
            reuse holds, as no other outcome does.
            strip is ruled out.
              Line 9 needs swollen, but you answered no.
              Line 10 needs year < 2015, but you answered 2021.
              Line 11 needs locked, but you answered no.
            repair is ruled out.
              Line 12 needs screen is cracked, but you answered marked.
              Line 13 needs memory_gb < 8, but you answered 16.

          [done]> done

          """,
      }

    expect files() == before
  })
}

test "if the given answers are enough for an ending, nothing is asked" with scenarios {
  with_rules(rules, () => {
    expect run_command("rules --given screen=Good --given year=2012", input: "done\n")
      == CommandResult {
        exit_code: 0,
        stdout: """
          Your answers:
            screen  good  How does the screen look?
            year    2012  What year is on the label?
          What follows:
            strip holds
            the verdict is strip

          Type ? if you can't tell, why to see why a check matters, or help for more.

          Verdict: strip
          Put it on the parts shelf.

          Reasons:
            strip holds. It's too old.
              Line 10 needs year < 2015, and you answered 2012.

          [done]> done

          """,
      }
  })
}

test "a mistake in --given is refused before anything is printed or the folder is made"
    with scenarios {
  (options, message) = each<(Text, Text)>(
    ("--given year", "year: expected CHECK=ANSWER"),
    ("--given colour=red", "colour=red: no check is called colour"),
    ("--given locked=maybe", "locked=maybe: locked has to be yes or no"),
    (
      "--given year=2021 --given screen=?",
      "screen=?: screen has to be one of good, marked, cracked",
    ),
    ("--given year=2021 --given locked=no --given year=2020", "year=2020: year is given twice"),
  )
  place = each<Text>("", "--records bench --laptop c9 ")
  with_rules(rules, () => {
    expect run_command("rules {place}{options}", input: "no\n")
      == CommandResult { exit_code: 2, stderr: "triage: --given {message}\n" }
    expect not has_folder("bench")
  })
}

test "--given doesn't go with --check or --list" with scenarios {
  options = each<Text>("--check", "--records bench --list")
  with_rules(rules, () => {
    write_file("bench/c1.answers", "swollen no\n")
    refusal = run_command("rules {options} --given year=2021")
    expect refusal.exit_code == 2 and refusal.stdout == ""
    expect refusal.stderr.starts_with("triage: --given doesn't go with ")
  })
}

// --- With records

// The one command that the bench has for the batch.
fn batch(tag: Str) -> Text {
  "rules --records bench --laptop {tag} --given year=2021 --given memory_gb=16"
}

test "a batch is begun by one command, and its laptops are then like any others" with scenarios {
  with_rules(rules, () => {
    expect run_command(batch("c7"), input: "no\ndone\n") == CommandResult {
      exit_code: 3,
      stdout: """
        Laptop c7
        Your answers:
          year       2021  What year is on the label?
          memory_gb  16    How many GB of memory has it?

        Type ? if you can't tell, why to see why a check matters, or help for more.

        Is the battery swollen? (about 5s)
        swollen [yes/no/?]> no

        How does the screen look? (about 45s)
        screen [good/marked/cracked/?]> done
        Stopped before a verdict.

        """,
    }

    expect run_command(batch("c8"), input: "undo\nchange year 2019\nno\ngood\nno\n4\ndone\n")
      == CommandResult {
        exit_code: 0,
        stdout: """
          Laptop c8
          Your answers:
            year       2021  What year is on the label?
            memory_gb  16    How many GB of memory has it?

          Type ? if you can't tell, why to see why a check matters, or help for more.

          Is the battery swollen? (about 5s)
          swollen [yes/no/?]> undo
          Took back memory_gb, which was 16. Kept your 1 other answer.
          swollen [yes/no/?]> change year 2019
          Changed year from 2021 to 2019.
          swollen [yes/no/?]> no

          How does the screen look? (about 45s)
          screen [good/marked/cracked/?]> good

          Does it ask for a password? (about 1m)
          locked [yes/no/?]> no

          How many GB of memory has it? (about 1m30s)
          memory_gb [0 to 256, or ?]> 4

          Verdict: repair
          Put it on the repair shelf.

          Reasons:
            repair holds.
              Line 13 needs memory_gb < 8, and you answered 4.
            strip is ruled out.
              Line 9 needs swollen, but you answered no.
              Line 10 needs year < 2015, but you answered 2019.
              Line 11 needs locked, but you answered no.

          [done]> done

          """,
      }

    refusal = run_command(
      "rules --records bench --laptop c9 --given year=2021 --given screen=?",
      input: "no\n",
    )
    expect refusal.exit_code == 2 and refusal.stdout == "" and refusal.stderr.contains("screen")
    expect list_bench()
      == CommandResult { stdout: "Not finished:\n  c7: next is screen\nDecided:\n  c8: repair\n" }

    expect run_command("rules --records bench --laptop c7", input: "?\nno\ndone\n")
      == CommandResult {
        exit_code: 1,
        stdout: """
          Laptop c7
          Your answers:
            year       2021  What year is on the label?
            memory_gb  16    How many GB of memory has it?
            swollen    no    Is the battery swollen?

          Type ? if you can't tell, why to see why a check matters, or help for more.

          How does the screen look? (about 45s)
          screen [good/marked/cracked/?]> ?

          Does it ask for a password? (about 1m)
          locked [yes/no/?]> no

          No verdict: ask a repairer.
          Still possible: repair, reuse
          You couldn't tell: screen

          Reasons:
            strip is ruled out.
              Line 9 needs swollen, but you answered no.
              Line 10 needs year < 2015, but you answered 2021.
              Line 11 needs locked, but you answered no.
            repair is undecided.
              Line 12 needs screen is cracked, but you couldn't tell.
              Line 13 needs memory_gb < 8, but you answered 16.

          [done]> done

          """,
      }
  })
}

test "given answers are saved in the order written, and spelled as typed ones are" with scenarios {
  with_rules(rules, () => {
    options = "--given Memory_GB=016 --given locked=N --given screen=Good"
    expect run_command("rules --records bench --laptop c1 {options}").exit_code == 3
    expect read_file("bench/c1.answers") == "memory_gb 16\nlocked no\nscreen good\n"
  })
}

test "carrying on with the batch's command keeps what the volunteer did" with scenarios {
  (input, record, unused) = each<(Text, Text, Text?)>(
    ("no\n", "year 2021\nmemory_gb 16\nswollen no\n", none),
    ("change year 2012\nchange year 2021\n", "memory_gb 16\nyear 2021\n", none),
    ("change year 2012\n", "memory_gb 16\nyear 2012\n", "year=2021"),
    ("change year ?\n", "memory_gb 16\nyear ?\n", "year=2021"),
    ("undo\nno\n", "year 2021\nswollen no\n", "memory_gb=16"),
    ("undo\nundo\nno\n", "swollen no\n", "year=2021, memory_gb=16"),
    ("undo\nundo\n", "", "year=2021, memory_gb=16"),
  )
  stderr =
    unused.map(names => "triage: laptop c1 already has a record, so it isn't given {names}\n")
  with_rules(rules, () => {
    _ = run_command(batch("c1"), input: input)
    plain = run_command("rules --records bench --laptop c1")
    expect run_command(batch("c1")) == CommandResult { ..plain, stderr: stderr else "" }
    expect read_file("bench/c1.answers") == record
  })
}

test "a given answer isn't added to a record, so undo takes back the record's own" with scenarios {
  output = """
    Laptop e1
    Your answers:
      wet  no  Is it stained or corroded?
    What follows:
      dead_board is ruled out
      strip is ruled out

    Type ? if you can't tell, why to see why a check matters, or help for more.

    How does the screen look? (about 45s)
    screen [good/cracked/?]> undo
    Took back wet, which was no.
    Withdrawn:
      dead_board is ruled out
      strip is ruled out

    Is it stained or corroded? (about 5s)
    wet [yes/no/?]> done
    Stopped before a verdict.

    """
  with_rules(four_checks, () => {
    write_file("bench/e1.answers", "wet no\n")
    expect run_command(
      "rules --records bench --laptop e1 --given memory_gb=16",
      input: "undo\ndone\n",
    )
      == CommandResult {
        exit_code: 3,
        stdout: output,
        stderr: "triage: laptop e1 already has a record, so it isn't given memory_gb=16\n",
      }

    expect list_bench() == CommandResult { stdout: "No laptops on record.\n" }
  })
}

test "a given answer doesn't replace a line that's set aside" with scenarios {
  with_rules(rules, () => {
    write_file("bench/c1.answers", "year 1985\n")
    expect run_command(batch("c1")).stdout.contains("yet.\nSet aside:\n  year 1985\n")
    expect read_file("bench/c1.answers") == "year 1985\n"
  })
}

// --- Refusals, a second terminal and a disk that fails

const paperwork: Str = "year 2021\nmemory_gb 16\n"

test "a refused command leaves every file as it was" with scenarios {
  command = each<Text>(
    "{batch("c1")} --given locked=?",
    "{batch("c2")} --given year=2021",
    batch("bad"),
    batch("open"),
  )
  with_rules(rules, () => {
    write_file("bench/c1.answers", "swollen no\n")
    write_file("bench/bad.answers", "swollen\n")
    write_file("bench/.bad.lock", "")
    other = start_command("rules --records bench --laptop open")
    expect becomes_true(1s, () => other.stdout().ends_with("]> "))

    before = files()
    refusal = run_command(command, input: "no\n")
    expect refusal.exit_code == 2 and refusal.stdout == "" and files() == before
  })
}

test "two runs that start one laptop together don't mix their given answers" with scenarios {
  with_rules(
    rules,
    () => check_concurrent(
      batch("c1"),
      "rules --records bench --laptop c1 {each("--given locked=no --given year=2012", "")}",
      busy: ["already open"],
      first_input: "undo\n",
      second_input: "no\n",
    ),
  )
}

test "if any one step of saving the given answers fails, nothing is printed or saved"
    with scenarios {
  passing = each(0..10)
  with_rules(rules, () => {
    write_file("bench/.c1.lock", "")
    main_host().edit_disk(disk => disk.failing_changes = [passing])
    run = run_command(batch("c1"))

    // So every step is tried.
    if passing is 0 | 9 { expect (run.exit_code == 3) == (passing == 9) }
    if run.exit_code == 3 {
      expect read_file("bench/c1.answers") == paperwork
    } else {
      expect run.exit_code == 2 and run.stdout == "" and read_file("bench/c1.answers") is none
    }
  })
}

test "whatever fails, a record has all the given answers or none, and all once they're seen"
    with scenarios {
  with_rules(rules, () => {
    output = simulate(() => run_command(batch("c1"))).stdout
    power_loss()
    record = read_file("bench/c1.answers")
    expect record == paperwork or (record is none and output == "")

    expect run_command(batch("c1")).exit_code == 3
    expect read_file("bench/c1.answers") == paperwork
  })
}
