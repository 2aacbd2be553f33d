// Takes one laptop through several runs of the real main, on generated rules files, and compares
// its record and its line in the list with the model.
import random
import server/scenarios {
  CommandResult, becomes_true, read_file, remove_file, run_command, start_command, write_file,
}
import ./conversations { expected_prompt, listed_unknowns, printed, random_move, typed }
import ./model { Rules, Sheet, record_lines }
import ./rule_files { pick, random_file }
import ./scenes { list_bench, with_rules }

fn open(input: Str, options: Str = "") -> CommandResult {
  run_command("rules --records bench --laptop a1{options}", input: input)
}

// Checks the record, and that opening the laptop and listing it both say what the model does.
fn check_standing(rules: Rules, record: Sheet) {
  sheet = rules.counted(record)
  var aside = copy record
  aside.retain((name, _) => not sheet.has(name))
  opened = open("")
  heading = opened.stdout.cut_text("\nType ? if").0
  shown = record_lines(aside).map(line => "  {line}").join("")
  expect heading.cut_text("Set aside:\n").1 == if aside.is_empty() { none } else { shown[..] }

  (exit_code, words, entry) = if rules.next_check(sheet) is some(check) {
    (3, "\n{expected_prompt(rules, sheet)}\n", "Not finished:\n  a1: next is {check.name}\n")
  } else if rules.verdict(sheet) is some(verdict) {
    (0, "\nVerdict: {verdict}\n", "Decided:\n  a1: {verdict}\n")
  } else if rules.outcomes.all(outcome => rules.fact_truth(sheet, outcome) == :no) {
    (1, "\nEvery outcome is ruled out.\n", "For a repairer:\n  a1: every outcome is ruled out\n")
  } else {
    names = listed_unknowns(opened.stdout).join(", ")
    (1, "\nYou couldn't tell: {names}\n", "For a repairer:\n  a1: couldn't tell {names}\n")
  }

  expect opened.exit_code == exit_code and opened.stdout.contains(words)
  expect list_bench()
    == CommandResult { stdout: if record.is_empty() { "No laptops on record.\n" } else { entry } }
  expect (read_file("bench/a1.answers") else "") == record_lines(record).join("")
}

test "stopping and carrying on is the same as never stopping" (seed: u32) with scenarios {
  talk = conversations.converse(seed)
  var rng = random.new(seed)
  with_rules(talk.file.text, () => {
    var start = "{talk.first_listing}\n{talk.opening}{talk.first_prompt}"
    for turns in talk.turns.chunks(rng.between(1, 12)) {
      expect open(typed(turns), talk.options).stdout.trim_suffix("Stopped before a verdict.\n")
        == "Laptop a1\n{start}{printed(turns)}\n"

      last = turns[turns.size - 1]
      check_standing(talk.file.meaning, last.after)
      start = "{last.listing}\n{last.opening}{last.prompt}"
    }
  })
}

test "whichever rules are used, a line stays until it's replaced or taken back" (seed: u32)
    with scenarios {
  var rng = random.new(seed), record = Sheet()

  // The files draw on the same few names, so a check is often gone, or on another scale.
  files = List.filled_by(3, _ => random_file(edit rng))
  with_rules(files[0].text, () => {
    for _ in 0..8 {
      file = pick(edit rng, files)
      write_file("rules", file.text)
      check_standing(file.meaning, record)

      var sheet = file.meaning.counted(record), input = ""
      for _ in 0..rng.between(1, 6) {
        (move, line) = random_move(edit rng, file.meaning, edit sheet)
        input.add("{line}\n")
        match move {
          :answer | :change(_) => {
            latest = sheet.keys()[sheet.size - 1]
            record.retain((name, _) => name != latest)
            record[latest] = sheet[latest]
          }
          :undo(undone) => record.retain((name, _) => name != undone)
          :why | :answers | :refused => {}
        }
      }

      expect open(input).stderr == ""
      check_standing(file.meaning, record)
    }
  })
}

test "a run stops at its next save just when the record is no longer as it left it" (seed: u32)
    with scenarios {
  talk = conversations.converse(seed)
  var rng = random.new(seed)
  pause = rng.below(8)
  (earlier, later) = (talk.turns[..pause], talk.turns[pause..pause + 8])
  next_save = later.find_where(turn => turn.move is :answer | :change(_) | :undo(_))
  with_rules(talk.file.text, () => {
    process = start_command("rules --records bench --laptop a1{talk.options}")
    process.type_text(typed(earlier))
    so_far = "Laptop a1\n{talk.first_listing}\n{talk.opening}{talk.first_prompt}{printed(earlier)}"
    expect becomes_true(10s, () => process.stdout() == so_far)

    // The record that's put in its place may even be the one that the run is about to save.
    left = read_file("bench/a1.answers")
    put = pick<Text?>(edit rng, [
      left,
      none,
      "",
      "not a record",
      left.map(text => text.replace("\n", "\r\n")),
      record_lines(later[next_save else 0].after).join(""),
      record_lines(pick(edit rng, talk.turns).after).join(""),
    ])
    remove_file("bench/a1.answers")
    if put is some(text) { write_file("bench/a1.answers", text) }

    process.type_text(typed(later))
    process.close_input()
    exit_code = process.wait_for_exit(10s)
    if put != left or next_save is none {
      expect read_file("bench/a1.answers") == put
    } else {
      expect read_file("bench/a1.answers") == record_lines(later[later.size - 1].after).join("")
    }

    if put != left and next_save is some(at) {
      expect process.stdout() == "{so_far}{printed(later[..at])}{later[at].echo()}"
      expect exit_code == 2 and process.stderr().contains("laptop a1's record changed")
    } else {
      expect process.stdout().starts_with("{so_far}{printed(later)}\n") and process.stderr() == ""
    }
  })
}
