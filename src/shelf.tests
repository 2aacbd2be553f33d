// These tests run the real main on a simulated machine, and open and save the records in
// its folder.
import server/scenarios {
  CommandResult, HostProcess, becomes_true, check_concurrent, main_host, power_loss, read_file,
  remove_file, run_command, start_command, write_file,
}
import sim
import ./scenes { files, four_checks, has_folder, list_bench, three_checks, with_rules }

const new_rules: Str = """
  outcome strip "Put it on the parts shelf."
  outcome repair "Put it on the repair shelf."
  outcome reuse "Put it in the queue for wiping."
  check year 20s "What year is on the label?" from 1990 to 2100
  check screen 45s "How does the screen look?" one of good, cracked
  strip if year < 2018
  repair if screen is cracked
  otherwise reuse

  """

test "a laptop is left, carried on with, and finished by a repairer" with scenarios {
  with_rules(three_checks, () => {
    expect run_command("rules --records bench --laptop A17", input: "can't tell\ndone\n")
      == CommandResult {
        exit_code: 3,
        stdout: """
          Laptop a17
          You haven't answered anything yet.

          Type ? if you can't tell, why to see why a check matters, or help for more.

          Is the battery swollen? (about 5s)
          swollen [yes/no/?]> can't tell

          What year is on the label? (about 20s)
          year [1990 to 2100, or ?]> done
          Stopped before a verdict.

          """,
      }

    expect read_file("bench/a17.answers") == "swollen ?\n"
    expect run_command("rules --records bench --laptop a17", input: "2021\n") == CommandResult {
      exit_code: 1,
      stdout: """
        Laptop a17
        Your answers:
          swollen  can't tell  Is the battery swollen?

        Type ? if you can't tell, why to see why a check matters, or help for more.

        What year is on the label? (about 20s)
        year [1990 to 2100, or ?]> 2021

        No verdict: ask a repairer.
        Still possible: strip, repair, reuse
        You couldn't tell: swollen

        Not ruled out:
          Line 7, since you couldn't tell swollen. It's a fire risk.

        Reasons:
          strip is undecided.
            Line 7 needs swollen, but you couldn't tell.
            Line 8 needs year < 2015, but you answered 2021.

        [done]> 

        """,
    }

    expect list_bench()
      == CommandResult { stdout: "For a repairer:\n  a17: couldn't tell swollen\n" }
    expect run_command(
      "rules --records bench --laptop a17",
      input: "undo\n2016\nchange swollen no\nmarked\n",
    )
      == CommandResult {
        exit_code: 0,
        stdout: """
          Laptop a17
          Your answers:
            swollen  can't tell  Is the battery swollen?
            year     2021        What year is on the label?

          Type ? if you can't tell, why to see why a check matters, or help for more.

          No verdict: ask a repairer.
          Still possible: strip, repair, reuse
          You couldn't tell: swollen

          Not ruled out:
            Line 7, since you couldn't tell swollen. It's a fire risk.

          Reasons:
            strip is undecided.
              Line 7 needs swollen, but you couldn't tell.
              Line 8 needs year < 2015, but you answered 2021.

          [done]> undo
          Took back year, which was 2021. Kept your 1 other answer.

          What year is on the label? (about 20s)
          year [1990 to 2100, or ?]> 2016

          No verdict: ask a repairer.
          Still possible: strip, repair, reuse
          You couldn't tell: swollen

          Not ruled out:
            Line 7, since you couldn't tell swollen. It's a fire risk.

          Reasons:
            strip is undecided.
              Line 7 needs swollen, but you couldn't tell.
              Line 8 needs year < 2015, but you answered 2016.

          [done]> change swollen no
          Changed swollen from can't tell to no. Kept your 1 other answer.

          How does the screen look? (about 45s)
          screen [good/marked/cracked/?]> marked

          Verdict: reuse
          Put it in the queue for wiping.

          Reasons:
            reuse holds, as no other outcome does.
            strip is ruled out.
              Line 7 needs swollen, but you answered no.
              Line 8 needs year < 2015, but you answered 2016.
            repair is ruled out.
              Line 9 needs screen is cracked, but you answered marked.

          [done]> 

          """,
      }

    expect read_file("bench/a17.answers") == "year 2016\nswollen no\nscreen marked\n"
  })
}

test "an answer that's set aside counts again under rules that allow it" with scenarios {
  with_rules(three_checks, () => {
    write_file("new", new_rules)
    write_file("bench/b2.answers", "swollen no\nscreen marked\nyear 2016\n")
    expect run_command(
      "new --records bench --laptop b2",
      input: "undo swollen\nundo\nundo\n2019\ncracked\n",
    )
      == CommandResult {
        exit_code: 0,
        stdout: """
          Laptop b2
          Your answers:
            year  2016  What year is on the label?
          What follows:
            strip holds
            the verdict is strip
          Set aside:
            swollen no
            screen marked

          Type ? if you can't tell, why to see why a check matters, or help for more.

          Verdict: strip
          Put it on the parts shelf.

          Reasons:
            strip holds.
              Line 6 needs year < 2018, and you answered 2016.

          [done]> undo swollen
          You haven't answered a check with that name. Type answers to list them.
          [done]> undo
          Took back year, which was 2016.
          Withdrawn:
            strip holds
            the verdict is strip

          What year is on the label? (about 20s)
          year [1990 to 2100, or ?]> undo
          There's no answer to take back.
          year [1990 to 2100, or ?]> 2019

          How does the screen look? (about 45s)
          screen [good/cracked/?]> cracked

          Verdict: repair
          Put it on the repair shelf.

          Reasons:
            repair holds.
              Line 7 needs screen is cracked, and you answered cracked.
            strip is ruled out.
              Line 6 needs year < 2018, but you answered 2019.

          [done]> 

          """,
      }

    expect read_file("bench/b2.answers") == "swollen no\nyear 2019\nscreen cracked\n"
    expect run_command("rules --records bench --laptop b2", input: "") == CommandResult {
      exit_code: 0,
      stdout: """
        Laptop b2
        Your answers:
          swollen  no       Is the battery swollen?
          year     2019     What year is on the label?
          screen   cracked  How does the screen look?
        What follows:
          strip is ruled out
          repair holds
          the verdict is repair

        Type ? if you can't tell, why to see why a check matters, or help for more.

        Verdict: repair
        Put it on the repair shelf.

        Reasons:
          repair holds.
            Line 9 needs screen is cracked, and you answered cracked.
          strip is ruled out.
            Line 7 needs swollen, but you answered no.
            Line 8 needs year < 2015, but you answered 2019.

        [done]> 

        """,
    }
  })
}

test "a tag is 1 to 40 letters, digits, - or _, in lower case" with scenarios {
  tag = each<Text>("7", "-A_z", "X".repeat(40))
  with_rules(three_checks, () => {
    expect run_command("rules --records a/b --laptop={tag}", input: "yes\n").exit_code == 0
    expect read_file("a/b/{tag.lower_ascii()}.answers") == "swollen yes\n"
  })
}

test "a wrong command line or rules file is refused before the folder is made" with scenarios {
  command = each<Text>(
    "rules --records bench --laptop ../a9",
    "rules --records bench --laptop ''",
    "rules --records bench --laptop 'a 9'",
    "rules --records bench --laptop a.9",
    "rules --records bench --laptop é9",
    "rules --records bench --laptop {"x".repeat(41)}",
    "rules --records bench",
    "rules --laptop a9",
    "rules --check --records bench",
    "rules --check --laptop a9",
    "rules --check --records bench --laptop a9",
    "rules --list",
    "rules --records bench --laptop a9 --list",
    "rules --check --list",
    "rules --check --records bench --list",
    "gone --records bench --laptop a9",
  )
  with_rules(three_checks, () => {
    refusal = run_command(command, input: "no\n")
    expect refusal.exit_code == 2
      and refusal.stdout == ""
      and refusal.stderr.starts_with("triage: ")
    expect not has_folder("bench")
  })
}

test "a record that an editor wrote is carried on from" with scenarios {
  output = """
    Laptop e2
    Your answers:
      wet        can't tell  Is it stained or corroded?
      powers_on  yes         Does it turn on?
    What follows:
      dead_board is ruled out
      strip is ruled out

    Type ? if you can't tell, why to see why a check matters, or help for more.

    How does the screen look? (about 45s)
    screen [good/cracked/?]> cracked

    Verdict: repair
    Put it on the repair shelf.

    Reasons:
      repair holds.
        Line 10 needs screen is cracked, and you answered cracked.
      strip is ruled out.
        Line 9 needs dead_board, but dead_board is ruled out.
      dead_board is ruled out.
        Line 8 needs not powers_on, but you answered yes.

    [done]> done

    """
  with_rules(four_checks, () => {
    write_file("bench/e2.answers", "\u{feff}wet   Unsure\r\npowers_on Y")
    expect run_command("rules --records bench --laptop e2", input: "cracked\ndone\n")
      == CommandResult { exit_code: 0, stdout: output }
  })
}

test "a record with a mistake is refused, and left untouched" with scenarios {
  (record, message) = each(
    ("swollen no\r\nyear\n", "2: expected a check's name and one word"),
    ("swollen no\nyear 2020\nswollen yes", "3: swollen is answered twice"),
  )
  with_rules(three_checks, () => {
    write_file("bench/a30.answers", record)
    expect run_command("rules --records bench --laptop a30", input: "undo\n")
      == CommandResult { exit_code: 2, stderr: "triage: bench/a30.answers:{message}\n" }
    expect read_file("bench/a30.answers") == record
  })
}

test "a run that changes no answer writes no record" with scenarios {
  with_rules(three_checks, () => {
    write_file("bench/a1.answers", "swollen   N\r\nhinges loose")
    for tag in ["a1", "a2"] {
      _ = run_command("rules --records bench --laptop {tag}", input: "why\nanswers\nmaybe\ndone\n")
    }

    expect read_file("bench/a1.answers") == "swollen   N\r\nhinges loose"
    expect read_file("bench/a2.answers") is none
  })
}

// --- Two terminals

// Opens a17 and answers its first question, and leaves it waiting for the second.
fn start_a17() -> HostProcess {
  process = start_command("rules --records bench --laptop a17")
  process.type_text("no\n")
  expect becomes_true(1s, () => process.stdout().ends_with("year [1990 to 2100, or ?]> "))
  process
}

test "a second run on an open laptop is refused at once, and others aren't held up" with scenarios {
  with_rules(three_checks, () => {
    write_file("new", new_rules)
    first = start_a17()
    second = start_command("new --records ./bench/ --laptop A17", piped_input: "2012\n".bytes)
    expect second.wait_for_exit(10ms) == 2 and second.stdout() == ""
    expect second.stderr() == "triage: laptop a17 is already open in another terminal\n"
    expect run_command("rules --records bench --laptop a18", input: "yes\n").exit_code == 0
    expect list_bench()
      == CommandResult { stdout: "Not finished:\n  a17: next is year\nDecided:\n  a18: strip\n" }

    first.type_text("2020\ndone\n")
    expect first.wait_for_exit(1s) == 3
    expect read_file("bench/a17.answers") == "swollen no\nyear 2020\n"
  })
}

test "a killed run leaves its answers, and nothing to clear" with scenarios {
  with_rules(three_checks, () => {
    first = start_a17()
    first.signal(:kill)
    _ = first.wait_for_exit(1s)
    expect run_command("rules --records bench --laptop a17", input: "2012\n").exit_code == 0
    expect read_file("bench/a17.answers") == "swollen no\nyear 2012\n"
  })
}

test "two runs that start together lose no answer" with scenarios {
  other = each("a17", "a18")
  with_rules(
    three_checks,
    () => check_concurrent(
      "rules --records bench --laptop a17",
      "rules --records bench --laptop {other}",
      busy: ["already open"],
      first_input: "no\n2020\n",
      second_input: "?\n",
    ),
  )
}

test "the list sees a record before or after a save, and never in between" with scenarios {
  with_rules(three_checks, () => {
    write_file("bench/a17.answers", "swollen no\n")
    check_concurrent(
      "rules --records bench --laptop a17",
      "rules --records bench --list",
      first_input: "2020\n",
    )
  })
}

// --- A record that changes while its laptop is open

const changed: Str = "triage: laptop a17's record changed during this run, "
  + "so that line wasn't saved: open it again to carry on\n"

test "a run stops, and doesn't overwrite an answer that reached the record meanwhile"
    with scenarios {
  is_second_terminal = each(false, true)
  with_rules(three_checks, () => {
    first = start_a17()
    if is_second_terminal {
      remove_file("bench/.a17.lock")
      _ = run_command("rules --records bench --laptop a17", input: "change swollen yes\n")
    } else {
      write_file("bench/a17.answers", "swollen yes\n")
    }

    first.type_text("2021\ngood\ndone\n")
    exit_code = first.wait_for_exit(1s)
    expect read_file("bench/a17.answers") == "swollen yes\n"
    expect exit_code == 2 and first.stdout().ends_with("]> 2021\n") and first.stderr() == changed
    expect run_command("rules --records bench --laptop a17").stdout.contains("\nVerdict: strip\n")
  })
}

test "a failing disk doesn't take another run's identical answer off the record" with scenarios {
  with_rules(three_checks, () => {
    first = start_a17()
    write_file("bench/a17.answers", "swollen no\nyear 2021\n")
    main_host().edit_disk(disk => disk.failing_changes = [0])
    first.type_text("2021\n")
    expect first.wait_for_exit(1s) == 2 and first.stderr() == changed
    expect read_file("bench/a17.answers") == "swollen no\nyear 2021\n"
  })
}

test "a record that's written at any moment is kept, unless a save is under way and succeeds"
    with scenarios {
  operation = each(1..=120)
  is_disk_failing = each(false, true)
  with_rules(three_checks, () => {
    write_file("bench/.a17.lock", "")
    (_, was_saving) = sim.pause_at_file_operation(
      operation,
      1m,
      () => run_command(
        "rules --records bench --laptop a17 --given year=2021",
        input: "undo year\n",
      ),
      _ => {
        write_file("bench/a17.answers", "swollen yes\n")
        if is_disk_failing { main_host().edit_disk(disk => disk.failing_changes = [0]) }

        // A save has a file of its own until it takes the record's place.
        files().count((name, _) => name.starts_with("bench/")) > 2
      },
    )

    if operation == 120 { expect was_saving is none }  // So every moment is tried.
    if was_saving is some(is_saving) and (is_disk_failing or not is_saving) {
      expect read_file("bench/a17.answers") == "swollen yes\n"
    }
  })
}

// --- A disk that fails

test "if any one step of a save fails, there's no reply and the record is as it was"
    with scenarios {
  (before, line, after) = each<(Text?, Text, Text)>(
    (none, "no", "swollen no\n"),
    ("swollen  N\r\n", "2020", "swollen N\nyear 2020\n"),
    ("swollen no\n", "change swollen ?", "swollen ?\n"),
    ("swollen no\n", "undo", ""),
  )
  passing = each(0..8)
  with_rules(three_checks, () => {
    if before is some(text) { write_file("bench/a17.answers", text) }
    process = start_command("rules --records bench --laptop a17")
    expect becomes_true(1s, () => process.stdout().ends_with("]> "))
    main_host().edit_disk(disk => disk.failing_changes = [passing])
    process.type_text("{line}\ndone\n")
    exit_code = process.wait_for_exit(1s)

    is_done = process.stdout().contains("]> done\n")
    if passing is 0 | 7 { expect is_done == (passing == 7) }  // So every step is tried.
    if is_done {
      expect exit_code == 3 and read_file("bench/a17.answers") == after
    } else {
      expect exit_code == 2 and process.stdout().ends_with("]> {line}\n")
      expect process.stderr().starts_with("triage: that wasn't saved: ")
      expect read_file("bench/a17.answers") == before
    }
  })
}

test "if the disk fails for good during a save, the error says what may have happened"
    with scenarios {
  (passing, message, record) = each(
    (0, "that wasn't saved", "swollen no\n"),
    (1, "that may or may not have been saved", "swollen no\nyear 2020\n"),
  )
  with_rules(three_checks, () => {
    process = start_a17()
    main_host().edit_disk(disk => disk.syncs_before_failure = passing)
    process.type_text("2020\n")
    expect process.wait_for_exit(1s) == 2 and process.stdout().ends_with("]> 2020\n")
    expect process.stderr().starts_with("triage: {message}: ")
    expect read_file("bench/a17.answers") == record
  })
}

test "whatever fails, the record has each answer whose reply was seen" with scenarios {
  // Each line, the start of its reply, and the record after it.
  turns: List<(Text, Text, Text)> = [
    ("no", "What year", "swollen no\n"),
    ("2020", "How does", "swollen no\nyear 2020\n"),
    ("change swollen ?", "Changed", "year 2020\nswollen ?\n"),
    ("undo year", "Took back", "swollen ?\n"),
  ]
  input = turns.map(turn => "{turn.0}\n").join("")
  with_rules(three_checks, () => {
    output =
      simulate(() => run_command("rules --records a/bench --laptop a17", input: input)).stdout
    power_loss()

    // The one line that was being saved may be there too.
    seen = turns.count(turn => output.contains(turn.1))
    states = [""] + turns.map(turn => copy turn.2)
    expect states[seen..].first_items(2).has(read_file("a/bench/a17.answers") else "")
    expect run_command("rules --records a/bench --laptop a17").exit_code is 1 | 3
  })
}
