import ./loader

const rules: Str = """
  outcome strip "Strip it."
  outcome repair "Repair it."
  outcome reuse "Reuse it."
  check memory 2m "How much memory?" from 1 to 64
  check wet 5s "Is it wet?"
  check boots 30s "Does it boot?"
  check screen 1m "How's the screen?" one of good, cracked
  dead if wet and not boots
  strip if dead because "Boards are dear."
  repair if not dead and screen is cracked
  repair if boots and memory < 8
  otherwise reuse
  """

// Returns an interview in which these lines, with commas between them, have been typed.
fn after(lines: Str, text: Str = rules) -> Interview {
  var interview = Interview(loader.load(text))
  for line in lines.split(',') {
    if not line.is_empty() { _ = interview.reply(line) }
  }

  interview
}

// Returns the reply to the last of these lines.
fn reply_to(lines: Str, text: Str = rules) -> Text {
  (before, last) = lines.cut_last(',')
  var interview = after(if last is none { "" } else { before }, text)
  interview.reply(last else lines) else "(left)"
}

test "the quickest check is asked first, whatever the order in the file" {
  expect after("").opening().ends_with("\n\nIs it wet? (about 5s)\n")
  expect after("no").prompt() == "boots [yes/no/?]> "
  expect after("no,yes").prompt() == "screen [good/cracked/?]> "
  expect after("no,yes,good").prompt() == "memory [1 to 64, or ?]> "
}

test "nothing is asked for a rule that has failed, or for an outcome that has lost" {
  expect after("no,no,good").step() == :verdict(2)
  expect after("yes,no").step() == :verdict(0)
}

test "can't tell isn't a no, but other answers may make up for it" {
  expect after("?,no").step() == :no_verdict
  expect after("no,yes,?,16").step() == :no_verdict
  expect after("?,yes,good,16").step() == :verdict(2)
  expect after("no,yes,?,4").step() == :verdict(1)
}

test "a comparison is exact at its limit" {
  expect after("no,yes,good,7").step() == :verdict(1)
  expect after("no,yes,good,8").step() == :verdict(2)
}

test "case, spaces and curly apostrophes don't matter" {
  expect after(" YES ,Can’t  Tell").answers == after("yes,?").answers
}

test "a line that isn't understood changes nothing" {
  expect reply_to("no idea") == "The answer has to be yes or no, or ? if you can't tell.\n"
  expect after("no idea, ,help").answers.is_empty()
  expect reply_to("yes,no,yes") == "Type done to leave, or help for more.\n"
  expect after("yes,no,yes").answers == after("yes,no").answers
}

test "a verdict comes with its advice and its reasons" {
  expect reply_to("yes,no").trim() == """
    Verdict: strip
    Strip it.

    Reasons:
      strip holds. Boards are dear.
        Line 9 needs dead, and dead holds.
      dead holds.
        Line 8 needs wet, and you answered yes.
        Line 8 needs not boots, and you answered no.
    """
}

test "the reasons say why the outcomes above lost, and explain each fact once" {
  expect reply_to("no,?,cracked").trim() == """
    Verdict: repair
    Repair it.

    Reasons:
      repair holds.
        Line 10 needs not dead, and dead is ruled out.
        Line 10 needs screen is cracked, and you answered cracked.
      dead is ruled out.
        Line 8 needs wet, but you answered no.
      strip is ruled out.
        Line 9 needs dead, but dead is ruled out.
    """
  expect reply_to("no,no,good").contains("\n  reuse holds, as no other outcome does.\n")
}

test "with no verdict, it says what stands in the way" {
  expect reply_to("?,no").trim() == """
    No verdict: ask a repairer.
    Still possible: strip, repair, reuse
    You couldn't tell: wet

    Reasons:
      strip is undecided.
        Line 9 needs dead, but dead is undecided.
      dead is undecided.
        Line 8 needs wet, but you couldn't tell.
    """
}

test "a laptop that no rule fits has no verdict" {
  expect reply_to("no,no,good", rules.replace("otherwise reuse", "reuse if boots"))
    .starts_with("\nNo verdict: ask a repairer.\nEvery outcome is ruled out.\n")
}

test "why follows the rules from an outcome to the check" {
  expect reply_to("yes,why").trim() == """
    The verdict could still be strip.
      Line 9 could show strip: strip if dead
        Boards are dear.
      Line 8 could show dead: dead if wet and not boots
    That needs boots, and no check that still matters is quicker.
    """
  expect reply_to("yes,no,why") == "Nothing is being asked. The reasons are above.\n"
}

test "why says when a check can only rule an outcome out" {
  expect reply_to(
    "?,why",
    rules.replace("repair if not dead and", "repair if").replace("boots and", ""),
  ).trim() == """
    The verdict could still be repair, but only if strip is ruled out.
      Line 9 has to fail to rule out strip: strip if dead
        Boards are dear.
      Line 8 has to fail to rule out dead: dead if wet and not boots
    That needs boots, and no check that still matters is quicker.
    """
}
