// These tests run the real main on a simulated machine, and list the records in its folder.
import server/scenarios { CommandResult, main_host, run_command, write_file }
import ./scenes { files, has_folder, list_bench, three_checks, with_rules }

test "the list groups the laptops, goes on past a bad record, and changes nothing" with scenarios {
  with_rules(three_checks.replace("otherwise reuse", "reuse if screen is good"), () => {
    write_file("bench/a9.answers", "swollen yes\n")
    write_file("bench/a10.answers", "swollen no\nyear 2020\nscreen good\n")
    write_file("bench/a10-b.answers", "swollen ?\nyear 2012\n")
    write_file("bench/a17.answers", "year ?\nswollen ?\n")
    write_file("bench/a18.answers", "swollen no\nyear 2020\nscreen marked\n")
    write_file("bench/a20.answers", "swollen no\nyear 1985\nhinges loose\n")
    write_file("bench/a30.answers", "swollen no\nyear 2020\nswollen yes\n")
    write_file("bench/a40.answers", "")
    write_file("bench/notes.txt", "Order more chargers.\n")
    before = files()
    expect list_bench() == CommandResult {
      exit_code: 2,
      stdout: """
        For a repairer:
          a17: couldn't tell swollen, year
          a18: every outcome is ruled out
        Not finished:
          a20: next is year
        Decided:
          a10: reuse
          a10-b: strip
          a9: strip
        Unreadable:
          a30

        """,
      stderr: "triage: bench/a30.answers:3: swollen is answered twice\n",
    }

    expect files() == before
  })
}

test "the list skips empty records, and files with other names" with scenarios {
  with_rules(three_checks, () => {
    _ = run_command("rules --records bench --laptop a1", input: "no\nundo\n")
    names: List<Text> = ["A2.answers", ".answers", "a.3.answers", "a4", "a5.answers~", "a6.ANSWERS"]
    for name in names + ["{"x".repeat(41)}.answers"] { write_file("bench/{name}", "swollen yes\n") }
    expect list_bench() == CommandResult { stdout: "No laptops on record.\n" }

    write_file("bench/a7.answers", "hinges loose\n")
    expect list_bench() == CommandResult { stdout: "Not finished:\n  a7: next is swollen\n" }
  })
}

test "a record that the disk won't give is unreadable, and isn't taken for empty" with scenarios {
  with_rules(three_checks, () => {
    for name in ["a1.answers", "a2.answers/inside", "a3.answers"] {
      write_file("bench/{name}", "swollen yes\n")
    }

    main_host().edit_disk(disk => disk.denied = ["bench/a1.answers"])
    listed = list_bench()
    expect listed.exit_code == 2
      and listed.stdout == "Decided:\n  a3: strip\nUnreadable:\n  a1\n  a2\n"
    expect listed.stderr.lines() is [first, second]
      and first.contains("a1.answers")
      and second.contains("a2.answers")

    opened = run_command("rules --records bench --laptop {each("a1", "a2")}", input: "no\n")
    expect opened.exit_code == 2 and opened.stdout == ""
  })
}

test "listing a missing folder is an error, and doesn't make it" with scenarios {
  with_rules(three_checks, () => {
    expect list_bench()
      == CommandResult { exit_code: 2, stderr: "triage: \"bench\": no such file or folder\n" }
    expect not has_folder("bench")
  })
}
