// Asks the technician questions. They go to standard error, which leaves standard output for the
// report.
import io
import system
import unicode

// The technician has left without finishing.
pub data Abandoned {}

pub fn say(message: Str) { io.print_error(message) }

// Returns the answer, without the spaces around it.
pub fn ask(question: Str) -> Text {
  loop {
    _ = Stderr.write("{question}: ".bytes)
    line = io.read_stdin_line(system.no_limit) else fail Abandoned {}
    if line.utf8() is some(answer) { return unicode.trim(answer) }
    say("That isn't UTF-8 text.")
  }
}
