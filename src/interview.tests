import random
import scan
import ./loader
import ./samples { check_count, random_book }

const rules: Str = """
  outcome strip "Strip it."
  outcome repair "Repair it."
  outcome reuse "Reuse it."
  check memory 2m "How much memory?" from 1 to 64
  check wet 5s "Is it wet?"
  check boots 30s "Does it boot?"
  check screen 1m "How's the screen?" one of good, cracked
  dead if wet and not boots
  strip if dead because "Boards are dear."
  repair if not dead and screen is cracked
  repair if boots and memory < 8
  otherwise reuse
  """

// Returns an interview in which these lines, with commas between them, have been typed.
fn after(lines: Str, text: Str = rules) -> Interview {
  var interview = Interview(loader.load(text))
  for line in lines.split(',') {
    if not line.is_empty() { _ = interview.reply(line) }
  }

  interview
}

// Returns the reply to the last of these lines.
fn reply_to(lines: Str, text: Str = rules) -> Text {
  (before, last) = lines.cut_last(',')
  var interview = after(if last is none { "" } else { before }, text)
  interview.reply(last else lines) else "(left)"
}

test "the quickest check is asked first, whatever the order in the file" {
  expect after("").opening().ends_with("\n\nIs it wet? (about 5s)\n")
  expect after("no").prompt() == "boots [yes/no/?]> "
  expect after("no,yes").prompt() == "screen [good/cracked/?]> "
  expect after("no,yes,good").prompt() == "memory [1 to 64, or ?]> "
}

test "of two checks that take as long, the one written first is asked first" {
  (first, second) = each(("a", "bb"), ("bb", "a"), ("b", "aa"), ("aa", "b"))
  text = """
    outcome strip "Strip it."
    check {first} 60s "First?"
    check {second} 1m "Second?"
    strip if {second} and {first}
    """
  expect after("", text).prompt() == "{first} [yes/no/?]> "
}

test "nothing is asked for a rule that has failed, or for an outcome that has lost" {
  expect after("no,no,good").step() == :verdict(2)
  expect after("yes,no").step() == :verdict(0)
}

test "can't tell isn't a no, but other answers may make up for it" {
  expect after("?,no").step() == :no_verdict
  expect after("no,yes,?,16").step() == :no_verdict
  expect after("?,yes,good,16").step() == :verdict(2)
  expect after("no,yes,?,4").step() == :verdict(1)
}

test "a comparison is exact at its limit" {
  expect after("no,yes,good,7").step() == :verdict(1)
  expect after("no,yes,good,8").step() == :verdict(2)
}

test "case, spaces and curly apostrophes don't matter" {
  expect after(" YES ,Can’t  Tell").answers == after("yes,?").answers
}

test "a word that means something else at the prompt can't be a choice" {
  word = each("why", "answers", "change", "undo", "help", "quit", "done", "unknown", "unsure")
  expect loader.load(rules.replace("good,", "{word},")) fails scan.ParseError { line: 7, .. }
}

test "help lists the commands, and done or quit leaves" {
  expect reply_to("help") == commands.help
  expect reply_to("why?") == reply_to("why")
  expect reply_to("{each("", "yes,", "yes,no,")}{each("done", "quit")}") == "(left)"
}

test "a line that isn't understood changes nothing" {
  expect reply_to("no idea") == "The answer has to be yes or no, or ? if you can't tell.\n"
  expect after("no idea, ,help").answers.is_empty()
  expect reply_to("yes,no,yes")
    == "Type done to leave, or change or undo an answer. Type help to see how.\n"
  expect after("yes,no,yes").answers == after("yes,no").answers
}

test "a verdict comes with its advice and its reasons" {
  expect reply_to("yes,no").trim() == """
    Verdict: strip
    Strip it.

    Reasons:
      strip holds. Boards are dear.
        Line 9 needs dead, and dead holds.
      dead holds.
        Line 8 needs wet, and you answered yes.
        Line 8 needs not boots, and you answered no.
    """
}

test "the reasons say why the outcomes above lost, and explain each fact once" {
  expect reply_to("no,?,cracked").trim() == """
    Verdict: repair
    Repair it.

    Reasons:
      repair holds.
        Line 10 needs not dead, and dead is ruled out.
        Line 10 needs screen is cracked, and you answered cracked.
      dead is ruled out.
        Line 8 needs wet, but you answered no.
      strip is ruled out.
        Line 9 needs dead, but dead is ruled out.
    """
  expect reply_to("no,no,good").contains("\n  reuse holds, as no other outcome does.\n")
}

test "with no verdict, it says what stands in the way" {
  expect reply_to("?,no").trim() == """
    No verdict: ask a repairer.
    Still possible: strip, repair, reuse
    You couldn't tell: wet

    Not ruled out:
      Line 9, since you couldn't tell wet. Boards are dear.

    Reasons:
      strip is undecided.
        Line 9 needs dead, but dead is undecided.
      dead is undecided.
        Line 8 needs wet, but you couldn't tell.
    """
}

test "a fact that holds keeps its undecided note, but passes no can't tell to the rules that use it" {
  text = """
    outcome strip "Strip it."
    check wet 5s "Is it wet?"
    check bent 10s "Is it bent?"
    check old 20s "Is it old?"
    check locked 1m "Is it locked?"
    strip if damaged and locked because "Not worth it."
    strip if damaged and old
    damaged if wet because "Dry it."
    damaged if bent
    """
  expect reply_to("?,yes,yes", text)
    .contains("\n\nNot ruled out:\n  Line 8, since you couldn't tell wet. Dry it.\n\nReasons:\n")
}

test "an outcome below one that holds isn't still possible" {
  text = rules.replace("not dead and screen is cracked", "not boots")
  expect reply_to("?,no", text).contains("\nStill possible: strip, repair\n")
}

test "the note is that of the rule that held" {
  text = rules
    .replace("is cracked", `is cracked because "Glass."`)
    .replace("< 8", `< 8 because "Memory."`)
  expect reply_to("no,yes,good,4", text).contains("\n  repair holds. Memory.\n    Line 11 needs")
}

test "a check that wasn't asked for isn't said to have an answer" {
  text = """
    outcome strip "Strip it."
    check wet 5s "Is it wet?"
    check boots 30s "Does it boot?"
    strip if wet and not boots
    """
  expect reply_to("?", text).ends_with("Line 4 needs not boots, but it wasn't checked.\n\n")
}

test "a laptop that no rule fits has no verdict" {
  expect reply_to("no,no,good", rules.replace("otherwise reuse", "reuse if boots"))
    .starts_with("\nNo verdict: ask a repairer.\nEvery outcome is ruled out.\n")
}

test "why follows the rules from an outcome to the check" {
  expect reply_to("yes,why").trim() == """
    The verdict could still be strip.
      Line 9 could show strip: strip if dead
        Boards are dear.
      Line 8 could show dead: dead if wet and not boots
    That needs boots, and no check that still matters is quicker.
    """
  expect reply_to("yes,no,why") == "Nothing is being asked. The reasons are above.\n"
}

test "why says when a check can only rule an outcome out" {
  expect reply_to(
    "?,why",
    rules.replace("repair if not dead and", "repair if").replace("boots and", ""),
  ).trim() == """
    The verdict could still be repair, but only if strip is ruled out.
      Line 9 has to fail to rule out strip: strip if dead
        Boards are dear.
      Line 8 has to fail to rule out dead: dead if wet and not boots
    That needs boots, and no check that still matters is quicker.
    """
}

test "a change withdraws what rested on the answer, even the verdict, and keeps the others" {
  expect reply_to("yes,no,change wet no").trim() == """
    Changed wet from yes to no. Kept your 1 other answer.
    Withdrawn:
      dead holds
      strip holds
      repair is ruled out
      the verdict is strip

    How's the screen? (about 1m)
    """
  expect after("yes,no,change wet no").answers == after("no,no").answers
}

test "a conclusion that has other support stays, and a waiting question isn't put again" {
  expect reply_to("no,yes,change wet can't tell")
    == "Changed wet from no to can't tell. Kept your 1 other answer.\n"
}

test "an answer that stopped mattering is used when it matters again" {
  expect after("no,no,cracked,change wet yes").step() == :verdict(0)
  expect after("no,no,cracked,change wet yes,change wet no").step() == :verdict(1)
}

test "a repairer's answer to an unknown check lets the interview go on" {
  expect reply_to("?,no,change wet no").ends_with("\nHow's the screen? (about 1m)\n")
}

test "undo takes back the latest answer, or a named one" {
  expect reply_to("no,yes,undo").starts_with("Took back boots, which was yes.")
  expect after("no,yes,undo").prompt() == "boots [yes/no/?]> "
  expect reply_to("no,yes,change wet yes,undo").starts_with("Took back wet, which was yes.")
  expect after("no,no,good,undo wet").prompt() == "wet [yes/no/?]> "
  expect after("no,no,good,undo wet,no").step() == :verdict(2)
}

test "a change that can't be made changes nothing" {
  line = each("change", "change wet", "change wet 3", "change boots no", "undo boots", "undo wet x")
  expect after("no,{line}").answers == after("no").answers
  expect reply_to("no,change wet n") == "That's already your answer.\n"
  expect reply_to("undo") == "There's no answer to take back.\n"
}

test "answers lists the answers and what follows from them" {
  expect reply_to("answers") == "You haven't answered anything yet.\n"
  expect reply_to("?,yes,answers").trim() == """
    Your answers:
      wet    can't tell  Is it wet?
      boots  yes         Does it boot?
    What follows:
      dead is ruled out
      strip is ruled out
    """
}

type Word = yes | no | unsure
type Which = Int where 0 <= it < check_count
type Move = say(Word) | change(Which, Word) | undo(Which) | undo_latest | why

test "any conversation keeps the answers that a plain list does" (seed: u32, moves: List<Move>) {
  var rng = random.new(seed), expected = List<(Text, Word)>()
  var interview = Interview(random_book(edit rng))
  for move in moves {
    // The prompt names the check that's being asked for, unless the interview has ended.
    asked = interview.prompt().cut(' ').0 + ""
    expect not expected.any(entry => entry.0 == asked)

    match move {
      :say(word) => {
        _ = interview.reply(word.name)
        if asked != "[done]>" { expected.push((asked, word)) }
      }
      :change(n, word) => {
        _ = interview.reply("change check{n} {word.name}")
        if expected.find_where(entry => entry.0 == "check{n}" and entry.1 != word) is some(at) {
          expected.push((expected.remove(at).0, word))
        }
      }
      :undo(n) => {
        _ = interview.reply("undo check{n}")
        expected.retain(entry => entry.0 != "check{n}")
      }
      :undo_latest => {
        _ = interview.reply("undo")
        _ = expected.pop()
      }
      :why => _ = interview.reply("why")
    }

    kept = interview.answers.map(
      (check, answer) => (
        copy interview.book.checks[check].name,
        match answer {
          :reading(n) => if n == 1 { Word.yes } else { Word.no }
          :cant_tell => Word.unsure
        },
      )
    )

    expect kept == expected
  }
}
