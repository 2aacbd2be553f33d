// The codes that the program exits with.
import io
import system

pub const ok: u8 = 0
pub const no_verdict: u8 = 1
pub const error: u8 = 2
pub const stopped: u8 = 3

// Prints the message on standard error, and returns the code for an error.
pub fn report(message: Str) -> u8 { io.report(error, "triage: {system.unquoted_line(message)}") }
