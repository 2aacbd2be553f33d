// The layout that the program's lists share.

// Returns the heading with the lines indented below it, or nothing if there are no lines.
pub fn section(heading: Str, lines: [Text]) -> Text {
  if lines.is_empty() { return "" }
  var text = "{heading}:\n"
  for line in lines { text.add("  {line}\n") }
  text
}

expect section("Found", ["one", "two"]) == "Found:\n  one\n  two\n"
expect section("Found", []) == ""
