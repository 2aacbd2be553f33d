// Prompts for a line, and reads it from a terminal or a pipe.
import io
import printf

// Waits for the next line to end, and returns false if the input does first.
fn has_whole_line(edit input: io.Reader) -> Bool {
  var searched = 0
  while input.fill(searched + 1) > searched {
    if input.buffered()[searched..].has('\n') { return true }
    searched = input.buffered().size
  }

  false
}

// On a terminal, a line that Enter didn't end may be just half of what was meant.
fn read_line(edit input: io.Reader) -> List<u8>? {
  if Terminal.is_terminal(:input) and not has_whole_line(edit input) { return none }
  input.read_line()
}

// Prints the prompt, and returns the line that's typed, or none at the end of the input.
pub fn ask(edit input: io.Reader, prompt: Str) -> Text? {
  io.write_stdout(prompt)
  bytes = read_line(edit input) else {
    io.write_stdout("\n")
    return none
  }

  // A terminal shows what's typed. Piped answers are echoed, so that the output reads the same.
  line = bytes.utf8_lossy()
  if not Terminal.is_terminal(:input) or not Terminal.is_terminal(:output) {
    io.write_stdout("{printf.replace_control_chars(line)}\n")
  }

  line
}
