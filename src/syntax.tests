fn mistake(text: Str) -> Text {
  _ = parse(text) catch e { return "{e.line}:{e.column} {e.message}" }
  "none"
}

fn only_check(text: Str) -> Check {
  [:check(_, check)] = parse(text) else panic("expected one check")
  check
}

test "a check has a cost, a question and a scale" {
  expect only_check(`check wide 1m30s "Is it 15\" or more?" # a comment`)
    == Check { name: "wide", cost: 90s, question: `Is it 15" or more?`, scale: :yes_no }
  expect only_check("check screen 5s \"How is it?\"\r\n  one of good, cracked\r\n").scale
    == :choices(["good", "cracked"])
  expect only_check(`check heat 1h "How hot?" from -10 to 120`).scale == :numbers(-10, 120)
}

test "a rule may go on over several lines" {
  [:rule(name, phrases, note)] = parse("""
    repair if not dead and screen is not good  # the usual case
      and memory>=8
      because "Screens are cheap."
    """)
    else panic("expected one rule")

  expect name.text == "repair" and note == "Screens are cheap."
  expect phrases.map(phrase => phrase.text) == ["not dead", "screen is not good", "memory >= 8"]
  expect phrases.map(phrase => phrase.is_negated) == [true, true, false]
}

test "an and or a because can't follow a blank line or a comment, whatever is above that" {
  above = each("a if b", "a if", `a if b because "B"`, "otherwise a", `check b 1s "Q"`, "")
  gap = each("", " \t", "\r", "# a if c", "  # and c\r")
  (word, rest) = each(("and", "d"), ("because", `"D"`))
  expect mistake("{above}\n{gap}\n\t {word} {rest}")
    == "3:3 a blank line or a comment cuts this `{word}` off from its rule: "
      + "join it to the rule, or put # before it too"
}

test "only a gap just above an and or a because is refused" {
  expect mistake("# A note.\n\na if b and c # A note.\r\nand d\nbecause \"#\"") == "none"
  expect mistake("a if b and\n\n  c and d\n  and e") == "none"
  expect mistake("a if b\n\nandroid if c\n# A note.\nbecause_of if d") == "none"
  expect mistake("a if b c\n\n  and d") == "1:8 expected the line to end here"
}

test "a comma can't follow a blank line or a comment, whatever is above that" {
  check = `check b 1s "Q"`
  above =
    each<Text>("{check} one of x", "{check} one of x, y", "{check} one of x,", check, "a if b", "")
  gap = each("", " \t", "\r", "# check c", "  # , w\r")
  expect mistake("{above}\n{gap}\n\t ,z")
    == "3:3 a blank line or a comment cuts this `,` off from its check: "
      + "join it to the check, or put # before it too"
}

test "only a gap just above a comma is refused" {
  expect only_check("check a 1s \"Q\"\n\n  one of w # A note.\n  , x,\n\n  y, z").scale
    == :choices(["w", "x", "y", "z"])
  expect mistake("check a 1s \"Q\" one of x\n\n  and y")
    == "1:23 list two choices or more, with commas"
}

test "a name may start with a keyword" {
  expect parse("checked if notable and android\nones if is_old").size == 2
}

test "each mistake is reported where it is" {
  expect mistake("a if b c") == "1:8 expected the line to end here"
  expect mistake("a if b or c") == "1:8 there's no `or`: write a second rule for a"
  expect mistake("a if b and") == "1:11 expected a name"
  expect mistake("a if not not b") == "1:10 expected a name, not `not`"
  expect mistake("a if b <") == "1:9 expected a choice or a number"
  expect mistake("a if Wi-Fi") == "1:6 `Wi-Fi` isn't a name: use lower-case letters, digits and _"
  expect mistake("\nchek a") == "2:1 expected `outcome`, `check`, `otherwise` or `chek if`"
  expect mistake("outcome a")
    == "1:10 expected what to do with the laptop, in straight double quotes"
  expect mistake("outcome a \"Go\nb if c") == "1:11 this quote isn't closed on its line"
  expect mistake("outcome a \"Go\t\"") == "1:11 this text has a control character"
  expect mistake(`a if b because " "`) == "1:16 expected the reason between the quotes"
}

test "a check's cost and scale have to make sense" {
  expect mistake("check a {each("30", "-5s", "soon", "")} \"Q\"")
    .ends_with("expected how long the check takes, such as 30s, 5m or 1m30s")
  expect mistake(`check a 1s "Q" from 5 to 5`) == "1:20 the first number has to be below the second"
  expect mistake(`check a 1s "Q" from 0 to 1.5`) == "1:26 expected a whole number"
  expect mistake(`check a 1s "Q" from 0 5`) == "1:23 expected `to`"
  expect mistake(`check a 1s "Q" one of x y`) == "1:23 list two choices or more, with commas"
  expect mistake(`check a 1s "Q" one of x, x`) == "1:26 `x` is listed twice"
  expect mistake(`check a 1s "Q" one of x, SSD`) == "1:26 write `SSD` in lower case"
  expect mistake(`check a 1s "Q" one of x, unknown`)
    == "1:26 `unknown` has another meaning, so it can't be a choice"
}

test "each symbol is read as its comparison" {
  [:rule(_, phrases, _)] = parse("a if n = 1 and n < 1 and n <= 1 and n > 1 and n >= 1 and n is 1")
    else panic("expected one rule")
  expect phrases.filter_map(phrase => phrase.compared.map(compared => compared.0))
    == [:equal, :below, :at_most, :above, :at_least, :equal]
}
