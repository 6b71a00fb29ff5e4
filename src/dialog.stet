// Asks the technician questions: with a line editor and menus on a terminal, and otherwise as plain
// lines. They go to standard error, which leaves standard output for the report. A question
// fails with Interrupted at Ctrl-C or at the end of the input, and with Refused as `refuse` does.
import io
import screen_io { Interrupted, ScreenIo }
import sockets
import system
import tasks
import terminal { NoTerminal }
import unicode
import extra/prompt
import ./keyboard { Typed, WatchedScreen }
import ./line_ends { CrToLf }

// `key` is what to type for this choice where there's no terminal.
pub data Choice { key: Text, name: Text, detail: Text }

fn Choice.label(self) -> Text { "{@name}: {@detail}" }

// `at` is the choice's index. The menu that has a cursor takes the closest match to what's typed,
// so only a pick by its key `is_exact`.
pub data Pick { at: Size, is_exact: Bool }

// Counts the plain lines that have been read, so that a refused one can be named.
pub port InputLines {
  add_one()
  count() readonly -> Size
}

pub data LineCounter { lines: Size = 0 }

pub LineCounter is InputLines {
  fn add_one(edit self) { @lines += 1 }
  fn count(self) -> Size { @lines }
}

// An answer that was piped in was refused. The input's lines count from 1.
pub data Refused { line_number: Size }

const not_utf8_hint = "That isn't UTF-8 text."

// How long a program such as tee gets to pass the output on, so that a question comes below it.
const output_delay = 200ms

// A question ends at once at Ctrl-C, unless it's stuck writing to the terminal. After this long the
// signal kills the program instead, as it does in the line editor.
const ctrl_c_grace = 5s

pub fn say(message: Str) { io.print_error(message) }

// Refuses the latest answer. Only a person can be asked again. In a pipe, the next line is meant
// for the next question, so there this fails.
pub fn refuse(hint: Str) {
  claim if succeeds { Terminal.is_terminal(:input) returned true }

  say(hint)
  if not Terminal.is_terminal(:input) { fail Refused { line_number: InputLines.count() } }
}

// Nothing has been refused so far, or else a person is typing. This is the dialog's half of
// `refusals.no_piped_answer_was_bad`.
pub spec fn no_piped_answer_was_refused() -> Bool {
  Terminal.is_terminal(:input) returned true or refuse never called
}

// Asks with `f` until the line is UTF-8. `f` only gets a watched screen, so no byte goes unseen.
// Returns none if there's no terminal to ask on. Answers that are piped in always come first.
fn on_terminal<R: Owned>(f: fn(WatchedScreen) -> R fails Interrupted) -> R? {
  claim if succeeds { no_piped_answer_was_refused() }

  if not Terminal.is_terminal(:input) { return none }

  loop {
    Typed.clear()
    answer: R? = terminal.prompt(screen => {
      some(f(WatchedScreen(screen))) catch e {
        if Typed.is_bad_line() { none } else { fail e }
      }
    }) catch NoTerminal(_) {
      return none
    }

    if Typed.is_utf8() { return answer }
    refuse(not_utf8_hint)
  }
}

fn read_line(question: Str) -> Text {
  var input = prompt.Input.new("{question}: ", [])
  :text(answer) = input.read() else fail Interrupted {}
  answer
}

// Returns the answer, without the spaces around it.
pub fn ask(question: Str) -> Text {
  claim if succeeds { no_piped_answer_was_refused() }

  answer = on_terminal(screen => with ScreenIo = screen { read_line(question) })
    else return ask_plainly(question)

  unicode.trim(answer)
}

// Returns none if the answer is neither.
pub fn yes_or_no(answer: Str) -> Bool? {
  claim (result == true) == (answer.lower_ascii() is "y" | "yes")

  match answer.lower_ascii() {
    "y" | "yes" => true
    "n" | "no" => false
    else => none
  }
}

// Asks until the answer is yes or no. There's no default, so a stray Enter decides nothing.
pub fn confirm(question: Str) -> Bool {
  claim if succeeds { no_piped_answer_was_refused() }
  claim if succeeds { refuse called or yes_or_no never returned none }

  on_terminal(screen => with ScreenIo = screen { prompt.confirm(question, none) })
    else confirm_plainly(question)
}

// Asks for a yes or a no once standard output has been written to. A program such as tee may pass
// that on to the terminal at any time, and the line editor's raw mode would scramble it.
pub fn confirm_after_output(question: Str) -> Bool {
  claim if succeeds { no_piped_answer_was_refused() }
  claim if succeeds { refuse called or yes_or_no never returned none }

  if Terminal.is_terminal(:output) { return confirm(question) }
  if not Terminal.is_terminal(:input) { return confirm_plainly(question) }

  confirm_below_piped_output(question)
}

// Asks as a plain line, at a terminal that the output may still be on its way to.
fn confirm_below_piped_output(question: Str) -> Bool {
  until_ctrl_c(() => {
    _ = tasks.sleep(output_delay)
    with Stdin = CrToLf {} { confirm_plainly(question) }
  })
}

// Outside the line editor Ctrl-C is a signal. This catches it, so that it ends the check in the
// same way, even if an answer comes with it.
fn until_ctrl_c(question: fn() -> Bool fails Interrupted | Refused | io.Error) -> Bool {
  (answer, signal) = sockets.until_signal([:int], ctrl_c_grace, () => {
    some(question()) catch io.Error { reason: :canceled, .. } { none }
  })

  if signal is not none { fail Interrupted {} }
  answer else fail Interrupted {}
}

// Returns none if the technician backs out. The cursor starts on the last choice.
pub fn choose(question: Str, choices: [Choice]) -> Pick? {
  claim if succeeds { no_piped_answer_was_refused() }
  claim if succeeds and result is some(pick) {
    pick.at < choices.size and (not pick.is_exact or choose_plainly returned some(_))
  }

  // Typing searches all of a line in the menu, and mustn't find one choice's name in another's
  // detail. So the lines are just the names, and the details go above them, two to a row.
  rows = choices.chunks(2).map(pair => pair.map(choice => choice.label()))
  heading = "{unicode.format_table(rows, [])}{question} (Esc for none)"
  on_terminal(screen => with ScreenIo = screen { select(heading, choices) })
    else choose_plainly(question, choices)
}

fn select(heading: Str, choices: [Choice]) -> Pick? {
  claim if succeeds and result is some(pick) { pick.at < choices.size and not pick.is_exact }

  var menu = prompt.Menu.new(heading, choices.map(choice => choice.name))
  menu.set_cursor(choices.size - 1)
  if menu.select() is some(at) { return Pick { at, is_exact: false } }

  Typed.clear()  // Esc leaves the menu, whatever was typed.
  none
}

fn ask_plainly(question: Str) -> Text {
  loop {
    _ = Stderr.write("{question}: ".bytes)
    line = io.read_stdin_line(system.no_limit) else fail Interrupted {}
    InputLines.add_one()
    if line.utf8() is some(answer) { return unicode.trim(answer) }
    refuse(not_utf8_hint)
  }
}

fn confirm_plainly(question: Str) -> Bool {
  claim if succeeds {
    last ask_plainly returned answer and result == (answer.lower_ascii() is "y" | "yes")
  }

  loop {
    invariant no_piped_answer_was_refused()
    invariant refuse called or yes_or_no never returned none

    if yes_or_no(ask_plainly("{question} [y/n]")) is some(is_yes) { return is_yes }
    refuse("Enter y or n.")
  }
}

fn choose_plainly(question: Str, choices: [Choice]) -> Pick? {
  claim if succeeds { no_piped_answer_was_refused() }
  claim if succeeds {
    last ask_plainly returned answer and match result {
      some(pick) =>
        pick.is_exact and pick.at < choices.size and choices[pick.at].key == answer.lower_ascii()
      none => answer.is_empty()
    }
  }

  for choice in choices { say("  {choice.key.pad_end(4)} {choice.label()}") }
  loop {
    invariant no_piped_answer_was_refused()

    answer = ask_plainly("{question} (Enter for none)").lower_ascii()
    if answer.is_empty() { return none }
    if choices.find_where(choice => choice.key == answer) is some(at) {
      return Pick { at, is_exact: true }
    }

    refuse("Enter one of the codes on the left.")
  }
}
