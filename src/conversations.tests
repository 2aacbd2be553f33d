// Holds generated conversations about generated rules files, and compares what the volunteer reads
// with the model. The program gets only the file's text and the typed lines.
import random
import ./interview { Interview }
import ./loader
import ./model { Check, Rules, Sheet, cant_tell }
import ./rule_files { RulesFile, pick, random_file }

type Move = answer | change(name: Text) | undo(name: Text) | why | answers | refused

// A typed line, the model's answers on either side of it, and what the program printed.
data Turn { line: Text, move: Move, before: Sheet, after: Sheet, reply: Text, prompt: Text }

data Conversation { file: RulesFile, opening: Text, first_prompt: Text, turns: List<Turn> }

fn converse(seed: u32) -> Conversation {
  var rng = random.new(seed), sheet = Sheet(), turns = List<Turn>()
  file = random_file(edit rng)
  var interview = Interview(loader.load(file.text))
  opening = interview.opening()
  first_prompt = interview.prompt()
  for _ in 0..40 {
    before = copy sheet
    (move, words) = random_move(edit rng, file.meaning, edit sheet)
    line = if rng.chance(0.2) { " {words.upper_ascii().replace(" ", "  ")}\t" } else { words }
    reply = interview.reply(line) else panic("`{line}` ended the conversation")
    turns.push(Turn { line, move, before, after: sheet, reply, prompt: interview.prompt() })
  }

  Conversation { file, opening, first_prompt, turns }
}

// Chooses a line, and does to the sheet what that line should.
fn random_move(edit rng: random.Rng, rules: Rules, edit sheet: Sheet) -> (Move, Text) {
  asked = rules.next_check(sheet)
  if asked is some(check) and rng.chance(0.6) {
    (answer, typed) = random_answer(edit rng, check)
    sheet[check.name] = answer
    return (:answer, typed)
  }

  check = pick(edit rng, rules.checks)
  match rng.below(10) {
    0..=3 => {
      (answer, typed) = random_answer(edit rng, check)
      line = "change {check.name} {typed}"
      if not sheet.has(check.name) or sheet[check.name] == answer { return (:refused, line) }
      sheet.retain((name, _) => name != check.name)
      sheet[check.name] = answer
      (:change(check.name), line)
    }
    4 => {
      if not sheet.has(check.name) { return (:refused, "undo {check.name}") }
      sheet.retain((name, _) => name != check.name)
      (:undo(check.name), "undo {check.name}")
    }
    5 => {
      latest = sheet.keys().last() else return (:refused, "undo")
      sheet.retain((name, _) => name != latest)
      (:undo(latest), "undo")
    }
    6 | 7 => (if asked is none { :refused } else { :why }, "why")
    8 => (:answers, "answers")
    else => {
      lines: List<Text> = ["", "no idea", "12", "change {check.name} 12", "undo {check.name} now"]
      (:refused, if asked is none { pick(edit rng, check.readings) } else { pick(edit rng, lines) })
    }
  }
}

// Returns an answer, and a way to type it.
fn random_answer(edit rng: random.Rng, check: Check) -> (Text, Text) {
  if rng.chance(0.25) {
    return (cant_tell, pick<Text>(edit rng, ["?", "can't tell", "don’t know", "not sure"]))
  }

  reading = pick(edit rng, check.readings)
  (reading, reading)
}

fn expected_prompt(rules: Rules, sheet: Sheet) -> Text {
  check = rules.next_check(sheet) else return "[done]> "
  "{check.name} [{check.hint}]> "
}

// Returns the question, or the first lines of the ending.
fn expected_step(rules: Rules, sheet: Sheet) -> Text {
  if rules.next_check(sheet) is some(check) { return "{check.question} (about {check.time})\n" }
  outcome = rules.verdict(sheet) else return "No verdict: ask a repairer.\n"
  "Verdict: {outcome}\nNow {outcome} it.\n"
}

// Returns the question or the ending that a reply closes with, if it has one.
fn Turn.step(self) -> Str? {
  if @move == :answer { @reply.strip_prefix("\n") } else { @reply.cut_text("\n\n").1 }
}

test "the questions and the verdict are the ones that the file's text calls for" (seed: u32) {
  talk = converse(seed)
  rules = talk.file.meaning
  expect talk.opening.contains("\n\n{expected_step(rules, Sheet())}")
  expect talk.first_prompt == expected_prompt(rules, Sheet())
  for turn in talk.turns {
    expect turn.prompt == expected_prompt(rules, turn.after)

    // An answer leads to the next step, and so does a revision, unless the same question waits.
    asked = rules.next_check(turn.before)
    is_waiting = asked is not none and asked == rules.next_check(turn.after)
    if turn.move is :answer | :change(_) | :undo(_) and not is_waiting {
      expect turn.step() is some(step) and step.starts_with(expected_step(rules, turn.after))
    } else {
      expect turn.step() is none
    }
  }
}
