// Sets the scene for the tests that run the real main on a simulated machine.
import server/scenarios { CommandResult, main_host, run_command, write_file }
import ./main

// Plays the scene on a new machine, which has these rules in a file called `rules`.
pub fn with_rules(rules: [u8], scene: fn()) {
  scenarios.run(main.main, autostart: false, () => {
    write_file("rules", rules)
    scene()
  })
}

// Returns every file on the machine, by its path.
pub fn files() -> Map<Text, List<u8>> { main_host().edit_disk(disk => copy disk.files) }

pub fn has_folder(path: Str) -> Bool { main_host().edit_disk(disk => disk.is_folder(path)) }

pub fn list_bench() -> CommandResult { run_command("rules --records bench --list") }

// Checks all that's printed after the opening line, and the exit code.
pub fn check_interview(rules: Str, input: Str, exit_code: u8, output: Str) {
  opening = "Type ? if you can't tell, why to see why a check matters, or help for more."
  with_rules(rules, () => {
    expect run_command("rules", input: input)
      == CommandResult { exit_code, stdout: "{opening}\n\n{output}\n\n[done]> \n" }
  })
}

// The first two lines of several tests' rules.
pub const two_outcomes: Str = """
  outcome strip "Put it on the parts shelf."
  outcome reuse "Put it in the queue for wiping."

  """

// The rules for the tests of records.
pub const three_checks: Str = """
  outcome strip "Put it on the parts shelf."
  outcome repair "Put it on the repair shelf."
  outcome reuse "Put it in the queue for wiping."
  check swollen 5s "Is the battery swollen?"
  check year 20s "What year is on the label?" from 1990 to 2100
  check screen 45s "How does the screen look?" one of good, marked, cracked
  strip if swollen because "It's a fire risk."
  strip if year < 2015
  repair if screen is cracked
  otherwise reuse

  """

// Rules with a fact, and with a check of each kind.
pub const four_checks: Str = """
  outcome strip "Put it on the parts shelf."
  outcome repair "Put it on the repair shelf."
  outcome reuse "Put it in the queue for wiping."
  check screen 45s "How does the screen look?" one of good, cracked
  check wet 5s "Is it stained or corroded?"
  check powers_on 30s "Does it turn on?"
  check memory_gb 1m30s "How many GB of memory has it?" from 0 to 256
  dead_board if wet and not powers_on
  strip if dead_board because "A board costs too much."
  repair if screen is cracked
  repair if memory_gb < 8
  otherwise reuse

  """
