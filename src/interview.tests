import ./loader

const rules: Str = """
  outcome strip "Strip it."
  outcome repair "Repair it."
  outcome reuse "Reuse it."
  check memory 2m "How much memory?" from 1 to 64
  check wet 5s "Is it wet?"
  check boots 30s "Does it boot?"
  check screen 1m "How's the screen?" one of good, cracked
  dead if wet and not boots
  strip if dead because "Boards are dear."
  repair if not dead and screen is cracked
  repair if boots and memory < 8
  otherwise reuse
  """

// Returns an interview in which these lines, with commas between them, have been typed.
fn after(lines: Str, text: Str = rules) -> Interview {
  var interview = Interview(loader.load(text))
  for line in lines.split(',') {
    if not line.is_empty() { _ = interview.reply(line) }
  }

  interview
}

// Returns the reply to the last of these lines.
fn reply_to(lines: Str, text: Str = rules) -> Text {
  (before, last) = lines.cut_last(',')
  var interview = after(if last is none { "" } else { before }, text)
  interview.reply(last else lines) else "(left)"
}

test "the quickest check is asked first, whatever the order in the file" {
  expect after("").opening().ends_with("\n\nIs it wet? (about 5s)\n")
  expect after("no").prompt() == "boots [yes/no/?]> "
  expect after("no,yes").prompt() == "screen [good/cracked/?]> "
  expect after("no,yes,good").prompt() == "memory [1 to 64, or ?]> "
}

test "nothing is asked for a rule that has failed, or for an outcome that has lost" {
  expect after("no,no,good").step() == :verdict(2)
  expect after("yes,no").step() == :verdict(0)
}

test "can't tell isn't a no, but other answers may make up for it" {
  expect after("?,no").step() == :no_verdict
  expect after("no,yes,?,16").step() == :no_verdict
  expect after("?,yes,good,16").step() == :verdict(2)
  expect after("no,yes,?,4").step() == :verdict(1)
}

test "a comparison is exact at its limit" {
  expect after("no,yes,good,7").step() == :verdict(1)
  expect after("no,yes,good,8").step() == :verdict(2)
}

test "case, spaces and curly apostrophes don't matter" {
  expect after(" YES ,Can’t  Tell").answers == after("yes,?").answers
}

test "a line that isn't understood changes nothing" {
  expect reply_to("no idea") == "The answer has to be yes or no, or ? if you can't tell.\n"
  expect after("no idea, ,help").answers.is_empty()
  expect reply_to("yes,no,yes") == "Type done to leave, or help for more.\n"
  expect after("yes,no,yes").answers == after("yes,no").answers
}
