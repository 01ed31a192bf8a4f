// Waits for the family's reply to a question.
import io
import system

pub data InputEnded {}

// Reads lines until one makes sense, and prints the hint after each that doesn't.
pub fn read_reply<T: Owned>(hint: Str, understand: fn(Str) -> T?) -> T {
  loop {
    line = io.read_stdin_line(system.no_limit) else fail InputEnded {}
    if line.utf8() is some(text) and understand(text) is some(reply) { return reply }
    Console.print(hint)
  }
}
