fn scales() -> List<Scale> { [:yes_no, :choices(["good", "cracked"]), :numbers(-1, 8)] }

// These are written out again, so that one can't be dropped from the program unnoticed.
test "every check takes each way to say can't tell" {
  text =
    each("?", "can't tell", "cant tell", "don't know", "dont know", "not sure", "unknown", "unsure")
  for scale in scales() { expect parse(scale, text) == :cant_tell }
}

test "doubt and silence aren't taken for an answer" {
  for scale in scales() {
    expect parse(scale, each("", "no idea", "no?", "n/a", "-")) is none
  }
}

test "an answer has to be on its check's scale" {
  expect parse(:yes_no, "y") == :reading(1) and parse(:yes_no, "n") == :reading(0)
  expect parse(:yes_no, "0") is none and parse(:choices(["good", "bad"]), "no") is none
  expect parse(:numbers(-1, 8), each("-2", "9", "3.5", "8 gb", "99999999999999999999")) is none
}

test "an answer is shown as it was typed" {
  for (at, text) in [(0, "yes"), (0, "no"), (1, "good"), (1, "cracked"), (2, "-1"), (2, "8")] {
    scale = scales()[at]
    expect parse(scale, text).map(answer => show(scale, answer)) == text
  }
}

test "a refusal says what may be typed" {
  expect scales().map(scale => describe(scale)) == [
    "yes or no, or ? if you can't tell",
    "one of good, cracked, or ? if you can't tell",
    "a whole number from -1 to 8, or ? if you can't tell",
  ]
}
