import ./loader

const rules: Str = """
  outcome strip "Strip it."
  check swollen 5s "Is it swollen?"
  check year 20s "What year was it made?" from 1990 to 2100
  check screen 45s "How's the screen?" one of good, cracked
  strip if swollen and year < 2015 and screen is cracked
  """

test "a record reads back as it was written" {
  text = each<Str>("", "swollen no\n", "year 2021\nliquid ?\nswollen NO\nhinges rouillée\n")
  expect parse(text).text() == text
}

test "what an editor may do to a record is tidied" {
  expect parse("\u{feff}swollen no\r\n  year \t2021 ").text() == "swollen no\nyear 2021\n"
}

test "a line that isn't a name and one word is refused" {
  line = each<Str>(
    "",
    " ",
    "year",
    "year can't tell",
    "Year 2021",
    "year: 2021",
    "# 2021",
    "year \u{1b}[2J",
    "year 20\u{0}",
  )
  expect parse("swollen no\n{line}\nscreen\n") fails BadLine {
    number: 2,
    message: "expected a check's name and one word",
  }

  expect parse(concat(["swollen no\nyear ", [0xff]])) fails BadLine { number: 2, .. }
}

test "a check that's named twice is refused, even with the same answer" {
  expect parse("gone no\nyear 2020\ngone {each("no", "yes")}\n") fails BadLine {
    number: 3,
    message: "gone is answered twice",
  }
}

test "any bytes are refused, or else survive being saved again" (file: List<u8>) {
  record = parse(file) catch _ { return }
  expect parse(record.text()).words.entry_list() == record.words.entry_list()
}

test "the answers that count keep the record's order" {
  book = loader.load(rules)
  record = parse("screen ?\nyear 2016\nswollen Y\n")
  expect record.answers(book).map((at, answer) => (at, answer))
    == [(2, :cant_tell), (1, :reading(2016)), (0, :reading(1))]
  expect record.set_aside(book) == ""
}

test "an answer is set aside if its check is gone, or no longer allows it" {
  book = loader.load(rules)
  record = parse("screen marked\nliquid ?\nswollen no\nyear 1985\nstrip yes\n")
  expect record.answers(book).keys() == [0]
  expect record.set_aside(book)
    == "Set aside:\n  screen marked\n  liquid ?\n  year 1985\n  strip yes\n"
}

test "catching up touches just the line whose answer differs" {
  book = loader.load(rules)
  changes: List<(Size, Answer?, Text)> = [
    (0, :reading(1), "screen marked\nliquid ?\nyear 02016\nswollen yes\n"),
    (0, none, "screen marked\nliquid ?\nyear 02016\n"),
    (1, :cant_tell, "screen marked\nswollen n\nliquid ?\nyear ?\n"),
    (2, :reading(0), "swollen n\nliquid ?\nyear 02016\nscreen good\n"),
  ]
  for (check, change, expected) in changes {
    var record = parse("screen marked\nswollen n\nliquid ?\nyear 02016\n")
    var answers = record.answers(book)
    expect not record.catch_up(book, answers)

    answers.retain((at, _) => at != check)
    if change is some(answer) { answers[check] = answer }
    expect record.catch_up(book, answers)
    expect record.text() == expected
  }
}
