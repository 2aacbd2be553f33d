import ./loader

const rules: Str = """
  outcome strip "Strip it."
  check swollen 5s "Is it swollen?"
  check year 20s "What year was it made?" from 1990 to 2100
  check screen 45s "How's the screen?" one of good, cracked
  check unused 1m "Does any rule need this?"
  old if year < 2015
  strip if swollen and old and screen is cracked
  """

test "given answers keep their order, and are read as typed ones are" {
  answers =
    parse(["SCREEN=Cracked", "unused=y", " year = +02016 ", "Swollen=N"], loader.load(rules))
  expect answers.map((at, answer) => (at, answer))
    == [(2, :reading(1)), (3, :reading(1)), (1, :reading(2016)), (0, :reading(0))]
}

test "a mistake is refused, with its check's name" {
  (pair, problem) = each<(Text, Text)>(
    ("year", "expected CHECK=ANSWER"),
    ("year 2016", "expected CHECK=ANSWER"),
    ("=2016", "expected CHECK=ANSWER"),
    ("Colour=red", "no check is called colour"),
    ("old=yes", "no check is called old"),
    ("strip=yes", "no check is called strip"),
    ("year=1989", "year has to be a whole number from 1990 to 2100"),
    ("year=", "year has to be a whole number from 1990 to 2100"),
    ("year=2016=2017", "year has to be a whole number from 1990 to 2100"),
    ("screen=marked", "screen has to be one of good, cracked"),
    ("unused=no idea", "unused has to be yes or no"),
    ("swollen=yes", "swollen is given twice"),
    ("SWOLLEN=no", "swollen is given twice"),
  )
  expect parse(["swollen=no", pair, "later"], loader.load(rules)) fails Mistake {
    message: "--given {pair}: {problem}",
  }
}

test "no way to say can't tell can be given" {
  name = each("swollen", "year", "screen")
  typed = each("?", "Can't tell", "cant  tell", "don’t know", "not sure", "unknown", "UNSURE")
  expect parse(["{name}={typed}"], loader.load(rules)) fails Mistake { .. }
}
