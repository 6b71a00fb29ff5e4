// Asks the technician questions. They go to standard error, which leaves standard output for the
// report.
import io
import system
import unicode

// The technician has left without finishing.
pub data Abandoned {}

pub fn say(message: Str) { io.print_error(message) }

// Returns the answer, without the spaces around it.
pub fn ask(question: Str) -> Text {
  loop {
    _ = Stderr.write("{question}: ".bytes)
    line = io.read_stdin_line(system.no_limit) else fail Abandoned {}
    if line.utf8() is some(answer) { return unicode.trim(answer) }
    say("That isn't UTF-8 text.")
  }
}

// Asks until the answer is yes or no. There's no default, so a stray Enter decides nothing.
pub fn confirm(question: Str) -> Bool {
  loop {
    match ask("{question} [y/n]").lower_ascii() {
      "y" | "yes" => return true
      "n" | "no" => return false
      else => say("Enter y or n.")
    }
  }
}

// `key` is what to type for this choice.
pub data Choice { key: Text, label: Text }

// Returns the index of the choice, or none if the technician backs out.
pub fn choose(question: Str, choices: [Choice]) -> Size? {
  claim if succeeds and result is some(at) { at < choices.size }

  for choice in choices { say("  {choice.key.pad_end(4)} {choice.label}") }
  loop {
    answer = ask("{question} (Enter for none)").lower_ascii()
    if answer.is_empty() { return none }
    if choices.find_where(choice => choice.key == answer) is some(at) { return at }
    say("Enter one of the codes on the left.")
  }
}
