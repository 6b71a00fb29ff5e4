// Answers to give the program, and ways to run it in a pipe or on a terminal.
import extra/tui
import server/scenarios { CommandResult, HostProcess, becomes_true, run_command, start_command }
import ../assessment { Kind }
import ../series { ReadingCount }

pub const setup = "P-17 100 21.5 1013 50"

// These are whole series at a test volume, and end with the yes that closes them.
pub const at_100 = "99.6 -0.02 99.8 -0.02 99.7 -0.02 99.9 y"
pub const at_50 = "50.31 -0.02 50.42 -0.03 50.36 -0.02 50.28 y"
pub const at_10 = "10.35 -0.02 10.2 -0.01 10.5 -0.02 10.37 y"

// These two fail. The first is only just over its limit.
pub const at_30 = "30.68 -0.02 30.7 -0.02 30.66 -0.02 30.6904 y"
const low_at_100 = "98 0 98 0 98 0 98 y"

// A row holds a series' weighings as they're typed. Its even positions are the readings.
pub fn code_at(position: Size) -> Text { "{["r", "b"][position % 2]}{position / 2 + 1}" }

pub fn name_at(position: Size) -> Text { "{["Reading", "Blank"][position % 2]} {position / 2 + 1}" }

// Returns a row in which no two weighings are the same. It passes, but so narrowly that one blank
// at its limit would fail it, even among 100 readings.
pub fn good_row(readings: ReadingCount) -> List<Text> {
  List.filled_by(2 * readings - 1, at => {
    if at % 2 == 0 { "100.{4401 + 2 * at}" } else { "-0.0{(2 * at + 1).zero_pad(3)}" }
  })
}

// It's so far off that it would change the verdict.
pub fn mistyped_at(row: [Text], position: Size) -> List<Text> {
  var mistyped = copy row
  mistyped[position] = if position % 2 == 0 { "997" } else { "-1" }
  mistyped
}

// These pipe the answers in.

// Puts each word on a line of its own.
pub fn lines(answers: Str) -> Text { answers.replace(" ", "\n") + "\n" }

// Returns the input for a 100 µL pipette. `answers` are those after the conditions.
pub fn variable_input(volumes: Str, answers: Str, pipette: Str = "P-17") -> Text {
  "{pipette}\n100\n{volumes}\n{lines("21.5 1013 50 {answers}")}"
}

pub fn check_four(answers: Str) -> CommandResult {
  run_command("--readings 4", input: lines(answers))
}

pub fn check_row(readings: ReadingCount, answers: Str) -> CommandResult {
  run_command("--readings {readings}", input: lines("{setup} {answers} y y"))
}

pub fn check_variable(volumes: Str, answers: Str, options: Str = "") -> CommandResult {
  run_command("--variable --readings 4 {options}", input: variable_input(volumes, answers))
}

// A whole piped check of four readings, for the tests that are about what becomes of its verdict.
pub data ReadyCheck { options: Text, until_verdict: Text, verdict: Text }

pub fn passing(kind: Kind, pipette: Str = "P-17") -> ReadyCheck {
  until_verdict = match kind {
    :fixed => lines("{pipette} 100 21.5 1013 50 {at_100}")
    :variable => variable_input("100 10", "{at_100} {at_10}", pipette)
  }

  ReadyCheck { options: options_for(kind), until_verdict, verdict: "PASS" }
}

// The variable one is within its limits at its first and last volumes.
pub fn failing(kind: Kind, pipette: Str = "P-17") -> ReadyCheck {
  until_verdict = match kind {
    :fixed => lines("{pipette} 100 21.5 1013 50 {low_at_100}")
    :variable => variable_input("100 30 10", "{at_100} {at_30} {at_10}", pipette)
  }

  ReadyCheck { options: options_for(kind), until_verdict, verdict: "FAIL" }
}

table options_for(kind: Kind) -> Str {
  :fixed    => "--readings 4"
  :variable => "--variable --readings 4"
}

pub fn ReadyCheck.saved_in(self, file: Str) -> ReadyCheck {
  ReadyCheck { ..self, options: "{@options} --certificates {file}" }
}

// Returns all of the answers, with a yes to the verdict.
pub fn ReadyCheck.input(self) -> Text { "{@until_verdict}y\n" }

pub fn ReadyCheck.run(self) -> CommandResult { run_command(@options, input: @input()) }

// Answers everything up to the question about the verdict.
pub fn ReadyCheck.start_until_verdict(self) -> HostProcess {
  process = start_command(@options)
  process.type_text(@until_verdict)
  expect becomes_true(5s, () => process.stderr().contains("Confirm the verdict {@verdict}"))
  process
}

// These use a terminal.

pub fn screen(process: HostProcess, rows: tui.Dimension = 24) -> Text {
  var pane = tui.Pane.new(80, rows, 0)
  _ = pane.push(process.terminal_output().bytes)
  pane.frame(0).text()
}

// Types the keys, and waits for the screen to show the text.
pub fn press(process: HostProcess, keys: Str, expected: Str, rows: tui.Dimension = 24) {
  process.type_text(keys)
  expect becomes_true(5s, () => screen(process, rows).contains(expected))
}

// Presses Enter after each word.
pub fn keystrokes(answers: Str) -> Text { answers.replace(" ", "\r") + "\r" }

// Starts a check on a terminal, and waits for its first question unless the test will type ahead.
pub fn start_on_terminal(
  options: Str = "--readings 4",
  has_piped_output: Bool = false,
  rows: tui.Dimension = 24,
  types_ahead: Bool = false,
) -> HostProcess {
  process = start_command(options, has_piped_output: has_piped_output, has_terminal: true)
  if rows != 24 { process.resize(80, rows) }
  if not types_ahead { press(process, "", "Pipette ID:", rows) }
  process
}

// Types the answers at a terminal that shows the questions as plain lines.
pub fn type_plainly(answers: [u8], readings: ReadingCount = 4) -> CommandResult {
  options = "TERM=dumb --readings {readings}"
  process = start_on_terminal(options, has_piped_output: true, types_ahead: true)
  process.type_bytes(answers)
  exit_code = process.wait_for_exit(1m) else panic("it's waiting for another answer")
  CommandResult {
    exit_code,
    stdout: process.stdout(),
    stderr: process.terminal_output().replace("\r\n", "\n"),
  }
}
