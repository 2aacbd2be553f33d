// Answers as the volunteer types and reads them.
import ./reasoning { Answer }
import ./rulebook { Scale }

const ways_to_say_cant_tell: List<Text> = [
  "?", "can't tell", "cant tell", "don't know", "dont know", "not sure", "unknown", "unsure",
]

spec fn spells(scale: Scale, text: Str, reading: Int) -> Bool {
  match scale {
    :yes_no => (reading == 1 and (text == "yes" or text == "y"))
      or (reading == 0 and (text == "no" or text == "n"))
    :choices(choices) => choices.find(text) is some(at) and at == reading
    :numbers(low, high) => low <= reading <= high and text.to_int() is some(n) and n == reading
  }
}

// `text` is in lower case. Only the whole of it counts, so "no idea" isn't taken for a no.
pub fn parse(scale: Scale, text: Str) -> Answer? {
  // Doubt is never read as a finding, and a finding is read only from the text that says it.
  claim (result == :cant_tell) == ways_to_say_cant_tell.has(text)
  claim every reading: Int {
    (result == :reading(reading))
      == (not ways_to_say_cant_tell.has(text) and spells(scale, text, reading))
  }

  if ways_to_say_cant_tell.has(text) { return :cant_tell }
  match scale {
    :yes_no => match text {
      "yes" | "y" => :reading(1)
      "no" | "n" => :reading(0)
      else => none
    }
    :choices(choices) => :reading(try choices.find(text))
    :numbers(low, high) => if text.to_int() is some(n) and low <= n <= high {
      :reading(n)
    } else {
      none
    }
  }
}

pub fn show(scale: Scale, answer: Answer) -> Text {
  :reading(reading) = answer else return "can't tell"
  match scale {
    :yes_no => if reading == 1 { "yes" } else { "no" }
    :choices(choices) => choices[reading]
    :numbers(_, _) => "{reading}"
  }
}

// The answer in one word, for a record.
pub fn word(scale: Scale, answer: Answer) -> Text {
  // An answer that could be typed is the same answer when its word is read back.
  claim every typed: Text {
    if typed == typed.lower_ascii() and parse(scale, typed) == answer {
      parse(scale, result.lower_ascii()) == answer
    }
  }

  :reading(reading) = answer else return "?"
  text = show(scale, answer)
  prove if scale is :numbers(_, _) {
    text.lower_ascii() == text and text.to_int() == reading and not ways_to_say_cant_tell.has(text)
  }

  text
}

// What may be typed, for a prompt.
pub fn hint(scale: Scale) -> Text {
  match scale {
    :yes_no => "yes/no/?"
    :choices(choices) => "{choices.join("/")}/?"
    :numbers(low, high) => "{low} to {high}, or ?"
  }
}

// What may be typed, for a sentence.
pub fn describe(scale: Scale) -> Text { "{describe_known(scale)}, or ? if you can't tell" }

// The same, without "can't tell".
pub fn describe_known(scale: Scale) -> Text {
  match scale {
    :yes_no => "yes or no"
    :choices(choices) => "one of {choices.join(", ")}"
    :numbers(low, high) => "a whole number from {low} to {high}"
  }
}
