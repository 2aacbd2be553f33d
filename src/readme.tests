// Checks that README.md's examples run as it shows them.
import server/scenarios { run_command, write_file }
import ./loader
import ./samples { example }
import ./scenes { with_rules }

const readme: [u8] = embed "../README.md"

// Returns the text of each fenced block of this kind.
fn blocks(kind: Str) -> List<Text> {
  page = readme.utf8_lossy()
  page.split_text("```").filter_map(part => part.strip_prefix("{kind}\n").map(text => "{text}"))
}

test "README.md's commands, run in order, print what it shows" with scenarios {
  expect not blocks("console").is_empty()
  with_rules(example, () => {
    write_file("examples/laptops.rules", example)
    for block in blocks("console") {
      (command, shown) = block.cut('\n')
      input = block.lines().filter_map(line => line.cut_text("]> ").1.map(typed => "{typed}\n"))
      run = run_command(command.trim_prefix("$ out/triage "), input: input.join(""))
      expect run.stdout == shown and run.stderr == ""
    }
  })
}

test "README.md's rules have no mistakes" {
  [rules] = blocks("text") else panic("expected one rules file")
  expect loader.load(rules) succeeds
}
