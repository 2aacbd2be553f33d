// These tests run the real main on a simulated machine.
import server/scenarios { CommandResult, run_command, write_file }

const example: [u8] = embed "../examples/laptops.rules"

fn with_example(scene: fn()) {
  scenarios.run(main, autostart: false, () => {
    write_file("rules", example)
    scene()
  })
}

test "the example rules have no mistakes" with scenarios {
  with_example(() => {
    expect run_command("rules")
      == CommandResult { stdout: "No mistakes found in 3 outcomes, 21 rules and 12 checks.\n" }
  })
}

test "rules that can't be read or have a mistake exit with 2" with scenarios {
  with_example(() => {
    write_file("bad", "outcome strip \"Strip it.\"\nstrip if wet\n")
    expect run_command("bad") == CommandResult {
      exit_code: 2,
      stderr: "triage: bad:2:10: wet isn't a check, and no rule concludes it\n",
    }

    expect run_command("gone")
      == CommandResult { exit_code: 2, stderr: "triage: \"gone\": no such file or folder\n" }
    expect run_command("").exit_code == 2
  })
}
