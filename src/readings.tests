fn scales() -> List<Scale> { [:yes_no, :choices(["good", "cracked"]), :numbers(-1, 8)] }

test "every check takes can't tell" {
  for scale in scales() {
    expect parse(scale, each("?", "can't tell", "not sure")) == :cant_tell
  }
}

test "doubt and silence aren't taken for an answer" {
  for scale in scales() {
    expect parse(scale, each("", "no idea", "no?", "n/a", "-")) is none
  }
}

test "an answer has to be on its check's scale" {
  expect parse(:yes_no, "y") == :reading(1) and parse(:yes_no, "n") == :reading(0)
  expect parse(:yes_no, "0") is none and parse(:choices(["good", "bad"]), "no") is none
  expect parse(:numbers(-1, 8), each("-2", "9", "3.5", "8 gb", "99999999999999999999")) is none
}

test "an answer is shown as it was typed" {
  for (at, text) in [(0, "yes"), (0, "no"), (1, "good"), (1, "cracked"), (2, "-1"), (2, "8")] {
    scale = scales()[at]
    expect parse(scale, text).map(answer => show(scale, answer)) == text
  }
}
