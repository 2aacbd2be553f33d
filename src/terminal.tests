// These tests run the real main, and type its lines on a terminal or send them through a pipe.
import random
import server/scenarios { becomes_true, read_file, remove_file, run_command, start_command }
import ./conversations { typed }
import ./rule_files { pick }
import ./samples { example }
import ./scenes { with_rules }

test "piped answers are echoed, without what a terminal would act on" with scenarios {
  with_rules(example, () => {
    output = run_command("rules", input: concat(["\u{1b}[2J", [0xff], "\r\nyes\r\n"])).stdout
    expect output.contains("]> \u{fffd}[2J\u{fffd}\nThe answer") and output.contains("]> yes\n")
  })
}

test "on a terminal, each question shows before its answer is typed" with scenarios {
  with_rules(example, () => {
    process = start_command("rules", has_terminal: true)
    expect becomes_true(1s, () => process.terminal_output().ends_with("swollen [yes/no/?]> "))
    process.type_text("yes\n")
    expect becomes_true(1s, () => process.terminal_output().contains("Verdict: isolate"))
    process.type_text("done\n")
    expect process.wait_for_exit(1s) == 0
  })
}

test "a pipe's last line needs no line break" with scenarios {
  with_rules(example, () => {
    unended = run_command("rules", input: "yes")
    expect unended.exit_code == 0 and unended.stdout.contains("]> yes\n\nVerdict: isolate\n")
    expect unended == run_command("rules", input: "yes\n")
  })
}

const open_a1: Str = "rules --records bench --laptop a1"

// Returns how a run on a terminal ends after these keys, all that it prints, and the record.
fn type_and_leave(keys: Str, options: Str, has_piped_output: Bool) -> (Int?, Text, Text?) {
  remove_file("bench/a1.answers")
  process =
    start_command("{open_a1}{options}", has_piped_output: has_piped_output, has_terminal: true)
  process.type_text(keys)
  process.close_input()
  exit_code = process.wait_for_exit(10s)
  expect exit_code is not none
  (exit_code, process.stdout(), read_file("bench/a1.answers"))
}

test "an unfinished last line counts for nothing on a terminal, and as a line in a pipe" (seed: u32)
    with scenarios {
  talk = conversations.converse(seed)
  var rng = random.new(seed)
  at = rng.below(8)
  lines = typed(talk.turns[..at])
  line = if rng.chance(0.8) {
    copy talk.turns[at].line
  } else {
    pick<Text>(edit rng, ["undo", "help", "done"])
  }

  part = if rng.chance(0.5) { line[..] } else { line.first_bytes(rng.between(0, line.size)) }
  has_piped_output = rng.chance(0.5)
  with_rules(talk.file.text, () => {
    expect type_and_leave("{lines}{part}", talk.options, has_piped_output)
      == type_and_leave(lines, talk.options, has_piped_output)

    if part.is_empty() { return }
    [unended, ended] = ["", "\n"].map(ending => {
      remove_file("bench/a1.answers")
      run = run_command("{open_a1}{talk.options}", input: "{lines}{part}{ending}")
      (run, read_file("bench/a1.answers"))
    }) else panic("there are two runs")

    expect unended == ended
  })
}
