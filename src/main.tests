// These tests run the real main on a simulated machine.
import file_details
import io
import sim
import time
import extra/tui
import server/scenarios {
  CommandResult, HostProcess, becomes_true, read_file, run_command, set_disk_fault, start_command,
}
import ./accuracy { Nominal, TestVolume }
import ./assessment { Kind }
import ./conversion { Conditions, Microliters }
import ./report
import ./samples { assess, assess_each, good_at_100, high_at_30 }
import ./series { ReadingCount }
import ./textbook

fn in_lab(scene: fn()) { scenarios.run(main, autostart: false, scene) }

const setup = "P-17 100 21.5 1013 50"

// These are whole series at a test volume, and end with the yes that closes them.
const at_100 = "99.6 -0.02 99.8 -0.02 99.7 -0.02 99.9 y"
const at_50 = "50.31 -0.02 50.42 -0.03 50.36 -0.02 50.28 y"
const at_30 = "30.68 -0.02 30.7 -0.02 30.66 -0.02 30.6904 y"  // This one is just over its limit.
const at_10 = "10.35 -0.02 10.2 -0.01 10.5 -0.02 10.37 y"
const low_at_100 = "98 0 98 0 98 0 98 y"

// Puts each word on a line of its own.
fn lines(answers: Str) -> Text { answers.replace(" ", "\n") + "\n" }

fn check_four(answers: Str) -> CommandResult { run_command("--readings 4", input: lines(answers)) }

// A whole piped check of four readings, for the tests that are about what becomes of its verdict.
data ReadyCheck { options: Text, until_verdict: Text, verdict: Text }

fn passing(kind: Kind, pipette: Str = "P-17") -> ReadyCheck {
  until_verdict = match kind {
    :fixed => lines("{pipette} 100 21.5 1013 50 {at_100}")
    :variable => variable_input("100 10", "{at_100} {at_10}", pipette)
  }

  ReadyCheck { options: options_for(kind), until_verdict, verdict: "PASS" }
}

// The variable one is within its limits at its first and last volumes.
fn failing(kind: Kind, pipette: Str = "P-17") -> ReadyCheck {
  until_verdict = match kind {
    :fixed => lines("{pipette} 100 21.5 1013 50 {low_at_100}")
    :variable => variable_input("100 30 10", "{at_100} {at_30} {at_10}", pipette)
  }

  ReadyCheck { options: options_for(kind), until_verdict, verdict: "FAIL" }
}

table options_for(kind: Kind) -> Str {
  :fixed    => "--readings 4"
  :variable => "--variable --readings 4"
}

fn ReadyCheck.saved_in(self, file: Str) -> ReadyCheck {
  ReadyCheck { ..self, options: "{@options} --certificates {file}" }
}

// Returns all of the answers, with a yes to the verdict.
fn ReadyCheck.input(self) -> Text { "{@until_verdict}y\n" }

fn ReadyCheck.run(self) -> CommandResult { run_command(@options, input: @input()) }

// Answers everything up to the question about the verdict.
fn ReadyCheck.start_until_verdict(self) -> HostProcess {
  process = start_command(@options)
  process.type_text(@until_verdict)
  expect becomes_true(5s, () => process.stderr().contains("Confirm the verdict {@verdict}"))
  process
}

// Types the answers at a terminal that shows the questions as plain lines.
fn type_plainly(answers: [u8], readings: ReadingCount = 4) -> CommandResult {
  options = "TERM=dumb --readings {readings}"
  process = start_on_terminal(options, has_piped_output: true, types_ahead: true)
  process.type_bytes(answers)
  exit_code = process.wait_for_exit(1m) else panic("it's waiting for another answer")
  CommandResult {
    exit_code,
    stdout: process.stdout(),
    stderr: process.terminal_output().replace("\r\n", "\n"),
  }
}

// Returns a fixed check's report as it would be after this many withdrawals.
fn with_withdrawals(printed: Str, count: Int) -> Text {
  printed.replace("0 weighings", if count == 1 { "1 weighing" } else { "{count} weighings" })
}

fn good_report() -> Text {
  "\n{report.results(assess([99.6, 99.8, 99.7, 99.9], 0.02))}\n"
}

test "a good pipette passes, and a bad one fails" with scenarios {
  in_lab(() => {
    good = passing(:fixed).run()
    expect good.exit_code == 0 and good.stdout == good_report()

    low = failing(:fixed).run()
    expect low.exit_code == 1 and low.stdout.contains("FAIL")
  })
}

// These figures were worked out apart from the program.
const mountain_check = "M-2 1000 28.35 842.7 71 994.1 -0.11 995.32 -0.08 993.8 -0.1 994.9 y y"
const mountain_report = """

  Pipette M-2, 1000 µL, at 28.35 °C, 842.7 hPa and 71% humidity

  Reading  Mass (mg)  Volume (µL)  Blank (mg)
        1   994.1000     998.8983     -0.1100
        2   995.3200    1000.1240     -0.0800
        3   993.8000     998.5968     -0.1000
        4   994.9000     999.7020

  Z factor           1.004729 µL/mg
  Evaporation        0.0967 mg per reading
  Withdrawn          0 weighings
  Mean volume        999.3303 µL
  Systematic error   -0.067%, within the limit of ±0.8%
  Random error (CV)  0.071%, within the limit of 0.3%
  Verdict            PASS


  """

test "a check in a warm lab on a mountain" with scenarios {
  in_lab(() => {
    result = check_four(mountain_check)
    expect result.exit_code == 0 and result.stdout == mountain_report
  })
}

test "the report lists each blank, whether it's 0 or at its limit" with scenarios {
  in_lab(() => {
    result = check_four("P-17 100 21.5 1013 50 99.3 -1 99.5 0 99.4 -0.02 99.6 y y")
    expect result.exit_code == 0
    expect result.stdout == """

      Pipette P-17, 100 µL, at 21.5 °C, 1013 hPa and 50% humidity

      Reading  Mass (mg)  Volume (µL)  Blank (mg)
            1    99.3000      99.9558     -1.0000
            2    99.5000     100.1564      0.0000
            3    99.4000     100.0561     -0.0200
            4    99.6000     100.2567

      Z factor           1.003169 µL/mg
      Evaporation        0.3400 mg per reading
      Withdrawn          0 weighings
      Mean volume        100.1063 µL
      Systematic error   +0.107%, within the limit of ±0.8%
      Random error (CV)  0.130%, within the limit of 0.3%
      Verdict            PASS


      """
  })
}

test "a 2 µL pipette passes with a blank of 0.05 mg" with scenarios {
  in_lab(() => {
    result = check_four("P-2 2 20 1000 45 1.96 -0.05 1.95 -0.03 1.97 -0.04 1.94 y y")
    expect result.exit_code == 0
    expect result.stdout == """

      Pipette P-2, 2 µL, at 20 °C, 1000 hPa and 45% humidity

      Reading  Mass (mg)  Volume (µL)  Blank (mg)
            1     1.9600       2.0057     -0.0500
            2     1.9500       1.9956     -0.0300
            3     1.9700       2.0157     -0.0400
            4     1.9400       1.9856

      Z factor           1.002838 µL/mg
      Evaporation        0.0400 mg per reading
      Withdrawn          0 weighings
      Mean volume        2.0007 µL
      Systematic error   +0.033%, within the limit of ±2.5%
      Random error (CV)  0.648%, within the limit of 2%
      Verdict            PASS


      """
  })
}

// How far a delivery is from the volume that's set, in 0.01% of that volume, and how much a blank
// loses, in 255ths of its limit.
data Delivery { deviation: Deviation, loss: u8 }
type Deviation = Int where -300 <= it <= 300
type Deliveries = List<Delivery> where 4 <= it.size <= 12
type Withdrawals = Int where 0 <= it <= 3

// A series that's close enough to the volume that's set for either result to be likely.
data Bench { volume: TestVolume, conditions: Conditions, deliveries: Deliveries }

// A check of a pipette at just its nominal volume.
data FixedBench { nominal: Nominal, conditions: Conditions, deliveries: Deliveries }

fn FixedBench.series(self) -> Bench {
  Bench { volume: @nominal, conditions: @conditions, deliveries: @deliveries }
}

fn Bench.z_factor(self) -> F64 {
  textbook.z_factor(
    F64(@conditions.temperature),
    F64(@conditions.pressure),
    F64(@conditions.humidity),
  )
}

fn Bench.mass(self, share: Int) -> F64 {
  (F64(@volume) * F64(share) / @z_factor()).round() / 10_000.0
}

fn Bench.loss(self, delivery: Delivery) -> F64 {
  (textbook.max_loss(F64(@volume)) * 10_000.0 * F64(delivery.loss) / 255.0).floor() / 10_000.0
}

fn Bench.readings(self) -> List<F64> {
  @deliveries.map(delivery => {
    number((@mass(10_000 + delivery.deviation) - @loss(delivery)).to_fixed(4))
  })
}

fn Bench.losses(self) -> List<F64> { @deliveries[1..].map(delivery => @loss(delivery)) }

// Returns the series' answers. The first reading is mistyped and withdrawn this many times.
fn Bench.answers(self, withdrawals: Withdrawals) -> Text {
  var typed = "1 w r1 ".repeat(withdrawals)
  losses = @losses()
  for at, reading in @readings() {
    typed += "{reading.to_fixed(4)} "
    if at < losses.size { typed += "-{losses[at].to_fixed(4)} " }
  }

  "{typed}y"
}

fn Conditions.answers(self) -> Text { "{@temperature} {@pressure} {@humidity}" }

fn FixedBench.run(self, withdrawals: Withdrawals = 0) -> CommandResult {
  typed = "P-17 {@nominal} {@conditions.answers()} {@series().answers(withdrawals)} y"
  run_command("--readings {@deliveries.size}", input: lines(typed))
}

// Returns the words that follow a label in a report, without the signs around their numbers.
fn shown(printed: Str, label: Str) -> List<Text> {
  line = printed.lines().first_where(line => line.starts_with(label)) else panic("no {label}")
  line.trim_prefix(label)
    .words()
    .map(word => Text(word.trim_chars(ascii_set("+%,")).trim_prefix("±")))
}

// Returns the words of each row in a report's table of volumes.
fn shown_rows(printed: Str) -> List<List<Text>> {
  printed.lines()
    .filter(line => line.starts_with(" "))
    .map(line => line.words().map(word => Text(word)))
}

fn number(word: Str) -> F64 { word.to_float() else panic("{word} isn't a number") }

// Checks the heading and one series of a report, and returns whether both errors are within their
// limits. Each figure is compared with what the model makes of those before it, so the tolerances
// are just the report's rounding.
fn expect_textbook_series(
  printed: Str,
  bench: Bench,
  nominal: Nominal,
  limits: (F64, F64),
) -> Bool {
  heading = shown(printed, "Pipette")
  expect number(heading[1]) == F64(nominal)
  expect number(heading[4]) == F64(bench.conditions.temperature)
  expect number(heading[6]) == F64(bench.conditions.pressure)
  expect number(heading[9]) == F64(bench.conditions.humidity)

  z = number(shown(printed, "Z factor")[0])
  evaporation = number(shown(printed, "Evaporation")[0])
  expect z.is_near(bench.z_factor(), textbook.z_tolerance)
  expect evaporation.is_near(textbook.mean(bench.losses()), 0.000051)

  rows = shown_rows(printed)
  expect rows.map(row => number(row[1])) == bench.readings()
  expect rows.filter_map(row => row.get(3).map(blank => -number(blank))) == bench.losses()
  expect rows[rows.size - 1].size == 3
  volumes = rows.map(row => number(row[2]))
  for at, reading in bench.readings() {
    expect volumes[at].is_near((reading + evaporation) * z, 0.000051)
  }

  expect number(shown(printed, "Mean volume")[0]).is_near(textbook.mean(volumes), 0.000051)

  systematic = shown(printed, "Systematic error")
  random = shown(printed, "Random error (CV)")
  exact = textbook.systematic_error(volumes, F64(bench.volume))
  expect number(systematic[0]).is_near(exact + if exact < 0.0 { -0.0005 } else { 0.0005 }, 0.000501)
  expect number(random[0]).is_near(textbook.random_error(volumes) + 0.0005, 0.000501)
  expect (number(systematic[5]), number(random[5])) == limits

  is_true = number(systematic[0]).abs() <= number(systematic[5])
  is_precise = number(random[0]) <= number(random[5])
  expect (systematic[1] == "within") == is_true and (random[1] == "within") == is_precise
  is_true and is_precise
}

fn expect_verdict(result: CommandResult, passes: Bool) {
  if passes {
    expect shown(result.stdout, "Verdict") == ["PASS"] and result.exit_code == 0
  } else {
    expect shown(result.stdout, "Verdict") == ["FAIL"] and result.exit_code == 1
  }
}

test "the report of any check agrees with the textbook" (bench: FixedBench) with scenarios {
  in_lab(() => {
    result = bench.run()
    limits = textbook.limits(F64(bench.nominal))
    passes = expect_textbook_series(result.stdout, bench.series(), bench.nominal, limits)
    expect_verdict(result, passes)
  })
}

test "a mistyped blank doesn't pass a bad pipette" with scenarios {
  mistyped = each("98.5 -0.02 98.5 -2 98.5 -0.02 98.5", "0 -99.7 0 -99.7 0 -99.7 0")
  in_lab(() => {
    result = check_four("{setup} {mistyped} y y")
    expect certified().is_empty() and result.exit_code == 3 and result.stdout == ""

    expect check_four("{setup} 98.5 -0.02 98.5 -0.02 98.5 -0.02 98.5 y y").exit_code == 1
  })
}

test "a blank may lose just what its pipette allows, and the hint says how much" with scenarios {
  (nominal, limit, over) = each(
    ("1", "0.05", "0.0501"),
    ("2", "0.05", "0.0501"),
    ("5.0099", "0.05", "0.0501"),
    ("5.01", "0.0501", "0.0502"),
    ("100", "1", "1.0001"),
    ("20000", "200", "200.0001"),
  )
  in_lab(() => {
    refused = check_four("P-17 {nominal} 21.5 1013 50 0 -{over}")
    expect refused.stderr.contains("Enter 0 or a loss of up to {limit} mg,")

    empty = check_four("P-17 {nominal} 21.5 1013 50 0{" -{limit} 0".repeat(3)} y y")
    expect number(shown(empty.stdout, "Evaporation")[0]) == number(limit)
    expect certified() == ["pipette verdict", "P-17 FAIL"]
  })
}

test "ten readings are required unless the command says otherwise" with scenarios {
  in_lab(() => {
    nine = "{setup}{" 99.7 0".repeat(9)}"
    expect run_command("", input: lines(nine)).exit_code == 3
    expect run_command("", input: lines("{nine} 99.7 y y")).exit_code == 0
    expect run_command("--readings {each(3, 101)}").exit_code == 2
  })
}

// Expects that a check of either kind was stopped by this line of its input, and saved nothing.
fn expect_stop_at(line_number: Int, result: CommandResult) {
  expect certified().is_empty() and read_file(variable_file) is none and result.exit_code == 3
  expect result.stderr.contains("line {line_number} ")
}

test "no piped weighing is left out of a certificate" with scenarios {
  (answers, line_number) = each(
    ("{setup} 99.6 -0.02 99.8 -0.02 99.7 -0.02 99.9 -0.02 90 y y", 13),
    ("{setup} 99.6 0.02 90 -0.02 99.8 -0.02 99.7 -0.02 99.9 y y", 7),
    ("{setup} 98.5 -0.02 98.5 -2 98.5 -0.02 98.5 y y", 9),
    ("P-2 2 20 1000 45 1.96 -0.0501 -0.05 1.95 -0.03 1.97 -0.04 1.94 y y", 7),
  )
  in_lab(() => {
    result = check_four(answers)
    expect_stop_at(line_number, result)
    expect result.stdout == ""
  })
}

// This check meets every question but "Try again?". It leaves the menu twice, by an empty line.
const every_question = "{setup} 9.6 w r1 99.6 w  -0.02 99.8 -0.02 99.7 -0.02 99.9 n  y y"

// Returns that check's input, with a line that no question takes after this many of the others.
fn with_slip(after: Size) -> List<u8> {
  slip: List<u8> = each(copy "99,8".bytes, [0xff])
  answers = every_question.split(' ').map(answer => "{answer}\n")
  concat([answers[..after].join(""), slip, "\n", answers[after..].join("")])
}

test "a refused line stops a piped check, whichever question it answers" with scenarios {
  after = each(0..every_question.split(' ').count())
  input = with_slip(after)
  in_lab(() => expect_stop_at(after + 1, run_command("--readings 4", input)))
}

test "at a terminal, any question is asked again after a refused line" with scenarios {
  input = with_slip(each(0..every_question.split(' ').count()))
  in_lab(() => {
    result = type_plainly(input)
    expect result.exit_code == 0
    expect result.stdout == with_withdrawals(good_report(), 1)
  })
}

test "a piped answer that's refused gets its hint" with scenarios {
  (answers, hint) = each(
    ("", "Enter a serial number"),
    ("P-17 0", "Enter a number from 1 to 20000"),
    ("{setup} w", "There's nothing to withdraw yet."),
    ("{setup} -1", "Enter a mass from 0 to 100000"),
    ("{setup} 99.6 0.02", "Enter 0 or a loss"),
    ("{setup} 99.6 w r2", "Enter one of the codes"),
    ("{setup} 99.6 0 99.6 0 99.6 0 99.6 ", "Enter y to close the series"),
    ("{setup} 99.6 0 99.6 0 99.6 0 99.6 y w", "Enter y or n."),
  )
  in_lab(() => {
    result = check_four("{answers} {at_100} y")
    expect_stop_at(answers.split(' ').count(), result)
    expect result.stderr.contains(hint)
  })
}

test "piped lines may leave the menu, and those after the last answer are ignored" with scenarios {
  in_lab(() => {
    result = check_four("{setup} 98.5 -0.02 98.5 -0.2 98.5 w  -0.02 98.5 w b2 -0.02 y y extra")
    expect result.exit_code == 1 and certified() == ["pipette verdict", "P-17 FAIL"]
    expected = "\n{report.results(assess([98.5, 98.5, 98.5, 98.5], 0.02))}\n"
    expect result.stdout == with_withdrawals(expected, 1)
  })
}

test "at a terminal, a refused answer is asked for again, and doesn't count" with scenarios {
  typed =
    " P-17 0 100 70 21.5 101.3 1013 x 50 99,6 -1 99.6 0.02 -0.02 99.8 -0.02 99.7 -0.02  99.9 y y"
  in_lab(() => {
    result = type_plainly(lines(typed))
    expect result.exit_code == 0 and result.stdout == good_report()
    expect result.stderr.count("Enter ") - result.stderr.count("Enter w to withdraw") == 9
  })
}

test "spaces and CR LF do no harm" with scenarios {
  in_lab(() => {
    padded = lines("{setup} {at_100} y").replace("\n", " \r\n\t")
    result = run_command("--readings 4", input: padded)
    expect result.exit_code == 0 and result.stdout == good_report()
  })
}

test "there's no verdict if the input ends early" with scenarios {
  answers = "{setup} {at_100} y".words().list()
  given = answers[..each(0..13)].join(" ")
  in_lab(() => {
    result = check_four(given)
    expect result.exit_code == 3 and result.stdout == ""
    expect read_file("certificates.csv") is none
  })
}

test "a withdrawn weighing changes nothing but the count of withdrawals" with scenarios {
  mistyped = each(
    "996 w r1 99.6 -0.02 99.8 -0.02 99.7 -0.02 99.9 y y",
    "99.6 -0.02 9.8 -0.02 99.7 W R2 99.8 -0.02 99.9 y y",
    "99.6 -0.2 99.8 withdraw b1 -0.02 -0.02 99.7 -0.02 99.9 y y",
    "99.6 -0.02 99.8 -0.02 99.7 -0.02 999 n r4 99.9 y y",
  )
  in_lab(() => {
    result = check_four("{setup} {mistyped}")
    expect result.exit_code == 0
    expect result.stdout == with_withdrawals(good_report(), 1)
  })
}

test "w withdraws a weighing after the last reading too" with scenarios {
  in_lab(() => {
    result = check_four("{setup} 99.6 -0.02 99.8 -0.02 99.7 -0.02 99.9 w r4 97.9 y y")
    expect certified() == ["pipette verdict", "P-17 FAIL"] and result.exit_code == 1
    expect shown_rows(result.stdout).map(row => number(row[1])) == [99.6, 99.8, 99.7, 97.9]
  })
}

test "the menu offers only what was weighed, and can be left" with scenarios {
  in_lab(() => {
    result = type_plainly(lines("{setup} w 99.6 -0.02 w r2  99.8 -0.02 99.7 -0.02 99.9  n  y y"))
    expect result.stdout == good_report()
    expect result.stderr.contains("There's nothing to withdraw yet.")
    expect result.stderr.contains("  r1   Reading 1: 99.6 mg\n  b1   Blank 1: -0.02 mg\nWithdraw")
    expect result.stderr.contains("Enter one of the codes on the left.")
  })
}

// A row holds a series' weighings as they're typed. Its even positions are the readings.
fn code_at(position: Size) -> Text { "{["r", "b"][position % 2]}{position / 2 + 1}" }

fn name_at(position: Size) -> Text { "{["Reading", "Blank"][position % 2]} {position / 2 + 1}" }

// Returns a row in which no two weighings are the same. It passes, but so narrowly that one blank
// at its limit would fail it, even among 100 readings.
fn good_row(readings: ReadingCount) -> List<Text> {
  List.filled_by(2 * readings - 1, at => {
    if at % 2 == 0 { "100.{4401 + 2 * at}" } else { "-0.0{(2 * at + 1).zero_pad(3)}" }
  })
}

// It's so far off that it would change the verdict.
fn mistyped_at(row: [Text], position: Size) -> List<Text> {
  var mistyped = copy row
  mistyped[position] = if position % 2 == 0 { "997" } else { "-1" }
  mistyped
}

fn check_row(readings: ReadingCount, answers: Str) -> CommandResult {
  run_command("--readings {readings}", input: lines("{setup} {answers} y y"))
}

test "each code withdraws its own weighing, though r1 begins r10 and r100" with scenarios {
  readings = each(10, 100)
  position = if readings == 10 { each(0..19) } else { each(0, 1, 18, 19, 20, 197, 198) }
  row = good_row(readings)
  mistyped = mistyped_at(row, position).join(" ")
  in_lab(() => {
    expect check_row(readings, mistyped).exit_code == 1

    result = check_row(readings, "{mistyped} n {code_at(position)} {row[position]}")
    expect result.exit_code == 0
    expect result.stdout == with_withdrawals(check_row(readings, row.join(" ")).stdout, 1)
  })
}

test "a code that's only nearly right withdraws nothing" with scenarios {
  row = good_row(10).join(" ")
  code = each("r", "1", "r0", "r01", "r11", "r100", "b10", "r1:")
  in_lab(() => {
    expect_stop_at(26, check_row(10, "{row} n {code} "))

    result = type_plainly(lines("{setup} {row} n {code}  y y"), 10)
    expect result.stderr.contains("Enter one of the codes on the left.")
    expect result.exit_code == 0 and result.stdout == check_row(10, row).stdout
  })
}

type Position = Int where 0 <= it <= 18

// The ways to ask for the menu. Only a full series takes `no`, as the answer to closing it.
type Request = w | withdraw | no

// Without `fill`, few runs would get as far as the last readings.
type Step = weigh(u8) | fill(u8) | repeat | withdraw(Position, Request) | mistype

// `entered_at` counts the answers before this one, and `copied_from` is a position in the row.
data Entry { mass: Text, entered_at: Size, copied_from: Size? = none }

// A plain model of one series, from the rules in README.md. It shares no code with the program.
data Model {
  row: List<Entry?>,
  typed: List<Text> = [],
  // What the technician should be told: each mass that s took, and each weighing that's withdrawn.
  taken: List<F64> = [],
  withdrawn: List<Text> = [],
  // How many of the typed answers it takes to reach the first that's refused.
  refused_at: Size? = none,
}

fn Model.next_empty(self) -> Size? { @row.find_where(entry => entry is none) }

// The mass that's typed also depends on its position, so that a mix-up of two weighings shows.
fn Model.weigh(edit self, seed: u8) {
  at = @next_empty() else return
  mass = if at % 2 == 0 { "{seed}.{at.zero_pad(2)}" } else { "-0.{seed.zero_pad(3)}{at / 2}" }
  @row[at] = Entry { mass, entered_at: @typed.size }
  @typed.push(mass)
}

fn Model.refuse(edit self, answer: Str) {
  @typed.push(answer)
  if @refused_at is none { @refused_at = @typed.size }
}

fn Model.repeat(edit self) {
  at = @next_empty() else return @refuse("s")
  var alike = List<(Size, Entry)>()
  for other, place in @row {
    if place is some(entry) and other % 2 == at % 2 { alike.push((other, entry)) }
  }

  (source, last) = alike.max_by(((_, entry)) => entry.entered_at) else return @refuse("s")
  @row[at] = Entry { mass: last.mass, entered_at: @typed.size, copied_from: source }
  @typed.push("s")
  @taken.push(number(last.mass))
}

fn Model.withdraw(edit self, at: Size, request: Request) {
  if @row[at] is none { return }

  word = if request is :no and @next_empty() is not none { "w" } else { request.name }
  @typed.push("{word} {code_at(at)}")
  before = copy @row
  @row[at] = none

  // A copy goes once its source has gone. No chain of copies is longer than the row.
  for _ in before {
    for other, place in before {
      if place is some(entry) and entry.copied_from is some(source) and @row[source] is none {
        @row[other] = none
      }
    }
  }

  for other, place in before {
    if place is some(entry) and @row[other] is none {
      mass = number(entry.mass)
      @withdrawn.push("{name_at(other)}: {if mass == 0.0 { 0.0 } else { mass }}")  // It's never -0.
    }
  }
}

fn Model.follow(edit self, step: Step) {
  match step {
    :weigh(seed) => @weigh(seed)
    :fill(seed) => while @next_empty() is not none { @weigh(seed) }
    :repeat => @repeat()
    :withdraw(position, request) => @withdraw(position % @row.size, request)
    :mistype => @refuse("oops")
  }
}

// Pipes the model's answers in. If one is refused, that has to stop the check, and they're then
// typed at a terminal instead.
fn Model.run(self, readings: ReadingCount) -> CommandResult {
  piped = check_row(readings, @typed.join(" "))
  count = @refused_at else return piped
  expect_stop_at("{setup} {@typed[..count].join(" ")}".words().count(), piped)
  type_plainly(lines("{setup} {@typed.join(" ")} y y"), readings)
}

test "any run of weighings, repeats and withdrawals ends as a model says" (steps: List<Step>)
    with scenarios {
  readings = each(4, 10)
  var model = Model { row: List.filled(2 * readings - 1, none) }
  for step in steps + [Step.fill(100)] { model.follow(step) }

  kept = model.row.map(entry => entry?.mass else panic("the last step fills the row"))
  in_lab(() => {
    result = model.run(readings)
    expected = check_row(readings, kept.join(" "))
    expect result.exit_code == expected.exit_code and result.exit_code <= 1
    expect taken(result).map(number) == model.taken and withdrawn(result) == model.withdrawn
    expect result.stdout == with_withdrawals(expected.stdout, model.withdrawn.size)
  })
}

// Returns each line's pipette and verdict, starting with the header's.
fn certified(file: Str = "certificates.csv") -> List<Text> {
  (read_file(file) else "").lines().map(line => {
    cells = line.split(',').list()
    "{cells.get(1) else ""} {cells.get(15) else ""}"
  })
}

test "each confirmed verdict adds a certificate" with scenarios {
  in_lab(() => {
    expect passing(:fixed).run().exit_code == 0
    expect failing(:fixed, "P-18").run().exit_code == 1
    expect failing(:fixed).saved_in("other.csv").run().exit_code == 1

    expect certified() == ["pipette verdict", "P-17 PASS", "P-18 FAIL"]
    expect certified("other.csv") == ["pipette verdict", "P-17 FAIL"]
  })
}

// Expects that a check stops before its first question, and names the file and the reason.
fn expect_refusal(file: Str, reason: Str) {
  before = scenarios.main_host().edit_disk(disk => copy disk.files)
  check = if file == "certificates.csv" { passing(:fixed) } else { passing(:fixed).saved_in(file) }
  result = check.run()
  expect scenarios.main_host().edit_disk(disk => copy disk.files) == before
  expect result.exit_code == 3 and result.stdout == ""
  expect not result.stderr.contains("Pipette ID")
  expect result.stderr.contains(file) and result.stderr.contains(reason)
}

const wrong_header = "its first line isn't the certificates' header"

test "a certificate isn't added to some other file" with scenarios {
  in_lab(() => {
    scenarios.write_file("stock.csv", "item,count\ntips,960\n")
    expect_refusal("stock.csv", wrong_header)
  })
}

const header = "time,pipette,nominal_ul,temperature_c,pressure_hpa,humidity_percent,readings,"
  + "withdrawn,z_factor,evaporation_mg,mean_ul,systematic_percent,systematic_limit_percent,"
  + "cv_percent,cv_limit_percent,verdict"

// What may have happened to a file's header.
type Damage = intact | cut(u8) | changed(at: u8, to: u8) | longer(u8) | utf16 | replaced(List<u8>)

fn Damage.header(self, intact: Str = header) -> List<u8> {
  var bytes = copy intact.bytes
  match self {
    :intact => {}
    :cut(size) => bytes.truncate(size)
    :changed(at, to) => bytes[Int(at) % bytes.size] = to
    :longer(byte) => bytes.push(byte)
    :utf16 => bytes = concat([[0xff, 0xfe], intact.bytes.flat_map(byte => [byte, 0])])
    :replaced(other) => bytes = other
  }

  bytes
}

test "a file takes a certificate just if it's empty or its first line is the header" (
  damage: Damage,
  has_mark: Bool,
  rest: List<u8>,
) with scenarios {
  mark = if has_mark { "\u{feff}" } else { "" }
  ending = each([], concat(["\n", rest]), concat(["\r\n", rest]), concat(["\r", rest]))
  before = concat([mark, damage.header(), ending])
  first_line = before.utf8_lossy().lines().first() else ""
  in_lab(() => {
    scenarios.write_file("certificates.csv", before)
    if not before.is_empty() and first_line.trim_prefix("\u{feff}") != header {
      return expect_refusal("certificates.csv", wrong_header)
    }

    expect passing(:fixed).run().exit_code == 0
    after = scenarios.read_file_bytes("certificates.csv") else panic("it was just saved")
    expect after.starts_with(before)
    rows = after.utf8_lossy().lines()
    expect rows[0].trim_prefix("\u{feff}") == header
    expect rows[rows.size - 1].split(',').count() == 16 and after.ends_with(",PASS\n")
  })
}

test "a name that can't be a file of certificates is refused" with scenarios {
  (file, reason) = each(
    ("lab", "it's a folder"),
    ("lab/", "it's a folder"),
    ("missing/", "it's a folder"),
    ("lab/missing/a.csv", "its folder can't be opened"),
    ("lab/notes.txt/a.csv", "its folder can't be opened"),
    ("share.csv", "its folder can't be opened: no such file or folder"),
    ("open/mine.csv", "its folder can't be opened: no such file or folder"),
    ("lab/private.csv", "denied"),
    ("lab/private-empty.csv", "denied"),
  )
  in_lab(() => {
    scenarios.write_file("lab/notes.txt", "")
    scenarios.write_file("lab/private.csv", "{header}\n")
    scenarios.write_file("lab/private-empty.csv", "")
    scenarios.main_host().run_function(() => {
      file_details.chmod("lab/private.csv", 0o200)
      file_details.chmod("lab/private-empty.csv", 0o200)
      file_details.make_symlink("unmounted/a.csv", "share.csv")
      io.make_folders("open")
      file_details.chmod("open", 0o1777)
      file_details.make_symlink("unmounted/a.csv", "open/mine.csv")
    })

    expect_refusal(file, reason)
  })
}

test "a spreadsheet's file is added to" with scenarios {
  before = "\u{feff}{header}\r\n"
    + "2027-01-05T09:30:00Z,P-17,100,21.5,1013,50,4,0,1.003169,0.0200,100.0862,0.087,0.8,0.130,0.3,"
    + "PASS\r\n"
  in_lab(() => {
    scenarios.write_file("certificates.csv", before)
    expect failing(:fixed).run().exit_code == 1
    expect certified() == ["pipette verdict", "P-17 PASS", "P-17 FAIL"]
  })
}

test "a missing file is made only by a save, and a link leads to it" with scenarios {
  file = each("lab/new.csv", "link.csv")
  check = passing(:fixed).saved_in(file)
  in_lab(() => {
    scenarios.write_file("lab/notes.txt", "")
    scenarios.main_host().run_function(() => file_details.make_symlink("lab/new.csv", "link.csv"))
    expect run_command(check.options, input: lines(setup)).stderr.contains("Reading 1 of 4")
    expect read_file("lab/new.csv") is none

    expect check.run().exit_code == 0
    expect certified("lab/new.csv") == ["pipette verdict", "P-17 PASS"]
  })
}

test "a wrong folder is noticed before the first question" with scenarios {
  in_lab(() => expect_refusal("missing/bench-2.csv", "its folder can't be opened"))
}

// Returns the last certificate's cells as name=value, apart from its time.
fn last_certificate() -> List<Text> {
  rows = (read_file("certificates.csv") else "").lines().map(line => line.split(',').list())
  [names, .., cells] = rows else panic("there's no certificate")
  expect cells.size == names.size
  List.filled_by(names.size - 1, at => "{names[at + 1]}={cells[at + 1]}")
}

// Returns the same, as a reader would copy it from the printed report.
fn certificate_for(printed: Str) -> List<Text> {
  heading = shown(printed, "Pipette")
  systematic = shown(printed, "Systematic error")
  random = shown(printed, "Random error (CV)")
  [
    "pipette={heading[0]}",
    "nominal_ul={heading[1]}",
    "temperature_c={heading[4]}",
    "pressure_hpa={heading[6]}",
    "humidity_percent={heading[9]}",
    "readings={shown_rows(printed).size}",
    "withdrawn={shown(printed, "Withdrawn")[0]}",
    "z_factor={shown(printed, "Z factor")[0]}",
    "evaporation_mg={shown(printed, "Evaporation")[0]}",
    "mean_ul={shown(printed, "Mean volume")[0]}",
    "systematic_percent={systematic[0]}",
    "systematic_limit_percent={systematic[5]}",
    "cv_percent={random[0]}",
    "cv_limit_percent={random[5]}",
    "verdict={shown(printed, "Verdict")[0]}",
  ]
}

test "any certificate says what its report showed" (bench: FixedBench, withdrawals: Withdrawals)
    with scenarios {
  in_lab(() => {
    result = bench.run(withdrawals)
    expect last_certificate() == certificate_for(result.stdout)
    expect last_certificate().has("withdrawn={withdrawals}")
    expect result.stderr.contains("Confirm the verdict {shown(result.stdout, "Verdict")[0]},")
  })
}

test "a certificate's time is when its verdict was confirmed" with scenarios {
  in_lab(() => {
    process = passing(:fixed).start_until_verdict()
    scenarios.wait(1h)
    confirmed = Clock.now()
    process.type_text("y\n")
    expect process.wait_for_exit(5s) == 0

    saved = (read_file("certificates.csv") else "").lines()[1]
    stamp = time.parse(saved.cut(',').0) else panic("it starts with a time")
    expect confirmed - 1s <= stamp <= confirmed + 1s
  })
}

test "if the report can't be printed, its verdict isn't offered or saved" with scenarios {
  in_lab(() => {
    process = start_command("--readings 4", has_piped_output: true)
    process.close_output()
    process.type_text(lines("{setup} {at_100} y"))
    expect process.wait_for_exit(5s) == 3
    expect not process.stderr().contains("Confirm the verdict")
    expect read_file("certificates.csv") is none
  })
}

test "a verdict that isn't confirmed isn't saved" with scenarios {
  answer = each("n", "", "w")
  in_lab(() => {
    result = check_four("{setup} {at_100} {answer}")
    expect result.exit_code == 3 and result.stdout == good_report()
    expect read_file("certificates.csv") is none
  })
}

test "a save that fails shows the certificate, and can be given up" with scenarios {
  in_lab(() => {
    set_disk_fault(:full)
    result = check_four("{setup} {at_100} y n")
    expect result.exit_code == 3 and result.stderr.contains(",0.130,0.3,PASS")
    expect certified().is_empty()
  })
}

test "a piped answer that's refused after a failed save ends the tries" with scenarios {
  in_lab(() => {
    set_disk_fault(:full)
    result = check_four("{setup} {at_100} y oops y")
    expect_stop_at(15, result)
    expect result.stderr.count("couldn't be saved") == 1
  })
}

test "a save that fails can be tried again" with scenarios {
  in_lab(() => {
    set_disk_fault(:full)
    process = passing(:fixed).start_until_verdict()
    process.type_text("y\n")
    expect becomes_true(5s, () => process.stderr().contains("couldn't be saved"))

    set_disk_fault(:ok)
    process.type_text("y\n")
    expect process.wait_for_exit(5s) == 0
    expect certified() == ["pipette verdict", "P-17 PASS"]
  })
}

// Holds the file's lock, as another run does while it saves.
fn while_locked<R: Owned>(scene: fn() -> R) -> R {
  scenarios.main_host().run_function(() => {
    _lock = io.lock("certificates.csv")
    scene()
  })
}

test "a file that's locked for ten seconds shows the line, and a second try saves it"
    with scenarios {
  in_lab(() => {
    expect failing(:fixed, "P-1").run().exit_code == 1
    before = read_file("certificates.csv") else panic("it was just saved")

    process = passing(:fixed).start_until_verdict()
    while_locked(() => {
      process.type_text("y\n")
      scenarios.wait(9.9s)
      expect not process.stderr().contains("couldn't be saved")
      scenarios.wait(200ms)
      expect process.stderr().contains("couldn't be saved") and process.stderr().contains("busy")
      expect process.stderr().contains("Try again?")
    })

    // Nothing is saved until the technician asks again, even once the file is free.
    expect process.wait_for_exit(1m) is none
    expect read_file("certificates.csv") == before

    process.type_text("y\n")
    expect process.wait_for_exit(5s) == 0
    line = process.stderr().lines().first_where(line => line.contains(",P-17,")) else ""
    expect read_file("certificates.csv") == "{before}{line}\n"
    expect last_certificate() == certificate_for(process.stdout())
  })
}

test "a file that's locked for less than ten seconds is waited for" with scenarios {
  in_lab(() => {
    process = passing(:fixed).start_until_verdict()
    while_locked(() => {
      process.type_text("y\n")
      expect process.wait_for_exit(9.5s) is none
    })

    expect process.wait_for_exit(5s) == 0
    expect not process.stderr().contains("couldn't be saved")
    expect certified() == ["pipette verdict", "P-17 PASS"]
  })
}

test "a file that stays locked can be tried again and again, and then given up" with scenarios {
  in_lab(() => {
    process = passing(:fixed).start_until_verdict()
    while_locked(() => {
      process.type_text("y\ny\ny\nn\n")
      expect process.wait_for_exit(1m) == 3
    })

    expect process.stderr().count(",0.130,0.3,PASS\n") == 3
    expect certified().is_empty()
  })
}

test "two benches can share a file" with scenarios {
  in_lab(
    () => scenarios.check_concurrent(
      "--readings 4",
      "--readings 4",
      busy: ["busy"],  // A save gives up if the file stays locked for ten seconds.
      first_input: passing(:fixed, "P-1").input(),
      second_input: passing(:fixed, "P-2").input(),
    )
  )
}

test "a crash or a failing disk harms no other certificate" with scenarios {
  in_lab(() => {
    expect failing(:fixed, "P-1").run().exit_code == 1
    before = read_file("certificates.csv") else panic("it was just saved")

    var exit_code: Int? = none
    simulate(() => { exit_code = passing(:fixed).run().exit_code })
    scenarios.power_loss()
    expect failing(:fixed, "P-3").run().exit_code == 1

    expect scenarios.read_file_bytes("certificates.csv")?.starts_with(before) == true
    expect certified().last() == "P-3 FAIL"
    if exit_code == 0 { expect certified().has("P-17 PASS") }
  })
}

// The ID ends as a verdict does, and a cut can fall inside one of its characters.
test "a cut header is refused, and a cut line has no verdict and doesn't spoil the next"
    with scenarios {
  in_lab(() => {
    expect failing(:fixed, "Größe-BYPASS").run().exit_code == 1
    whole = scenarios.read_file_bytes("certificates.csv") else panic("it was just saved")

    for size in 1..whole.size - 1 {
      scenarios.write_file("certificates.csv", whole[..size])
      if size < header.size {
        expect_refusal("certificates.csv", wrong_header)
        continue
      }

      expect passing(:fixed).run().exit_code == 0

      after = scenarios.read_file_bytes("certificates.csv") else panic("it was just saved")
      expect after.starts_with(whole[..size])
      rows = after.utf8_lossy().lines().map(line => line.split(',').map(cell => Text(cell)))
      certificates = rows.filter(cells => cells.get(15) is some(last) and last is "PASS" | "FAIL")
      expect certificates.map(cells => (cells.size, cells[1])) == [(16, "P-17")]
    }
  })
}

fn screen(process: HostProcess, rows: tui.Dimension = 24) -> Text {
  var pane = tui.Pane.new(80, rows, 0)
  _ = pane.push(process.terminal_output().bytes)
  pane.frame(0).text()
}

// Types the keys, and waits for the screen to show the text.
fn press(process: HostProcess, keys: Str, expected: Str, rows: tui.Dimension = 24) {
  process.type_text(keys)
  expect becomes_true(5s, () => screen(process, rows).contains(expected))
}

// Presses Enter after each word.
fn keystrokes(answers: Str) -> Text { answers.replace(" ", "\r") + "\r" }

// Starts a check on a terminal, and waits for its first question unless the test will type ahead.
fn start_on_terminal(
  options: Str = "--readings 4",
  has_piped_output: Bool = false,
  rows: tui.Dimension = 24,
  types_ahead: Bool = false,
) -> HostProcess {
  process = start_command(options, has_piped_output: has_piped_output, has_terminal: true)
  if rows != 24 { process.resize(80, rows) }
  if not types_ahead { press(process, "", "Pipette ID:", rows) }
  process
}

test "on a terminal, a weighing is withdrawn from a menu" with scenarios {
  request = each("w", "n")
  in_lab(() => {
    process = start_on_terminal()
    press(process, keystrokes(setup), "Reading 1 of 4")
    press(process, "996\r-2\r", "Enter 0 or a loss of up to 1 mg")
    press(process, "-0.02\rw\r", "Withdraw which weighing?")
    press(process, "\u{1b}[A\ry\r", "Reading 1: 996 mg is withdrawn.")
    press(process, "99.6\r99.8\r-0.02\r99.7\r-0.02\r9.9\r", "Close the series?")
    press(process, "\r", "Enter y to close the series")
    press(process, "{request}\r", "Reading 4: 9.9 mg")
    press(process, "\ry\r", "Reading 4: 9.9 mg is withdrawn.")
    press(process, "99.9\ry\r", "Confirm the verdict PASS")
    expect screen(process).contains("100.0862 µL")

    press(process, "\r", "Confirm the verdict PASS")
    expect process.wait_for_exit(1s) is none
    press(process, "y\r", "The certificate is saved")
    expect process.wait_for_exit(5s) == 0
    expect certified() == ["pipette verdict", "P-17 PASS"]
  })
}

fn name_at_cursor(process: HostProcess, rows: tui.Dimension) -> Text? {
  line = try screen(process, rows).lines().first_where(line => line.starts_with("> "))
  Text(line.trim_prefix("> ").trim_suffix("┃").trim())
}

test "the masses of ten readings and their blanks are all in view above the menu" with scenarios {
  row = good_row(10)
  in_lab(() => {
    process = start_on_terminal("")
    press(process, keystrokes("{setup} {row.join(" ")} w"), "> Reading 10")
    for position, mass in row {
      expect screen(process).contains("{name_at(position)}: {mass} mg")
    }
  })
}

// The menu has 19 lines, and shows at most ten. It starts on the last, and wraps at its ends.
test "a menu that's taller than the terminal withdraws the line at its cursor" with scenarios {
  rows = each(5, 24)
  (position, keys) = each(
    (18, ""),
    (17, "\u{1b}[A"),
    (8, "\u{1b}[A".repeat(10)),
    (0, "\u{1b}[A".repeat(18)),
    (1, "\u{1b}[B\u{1b}[B"),
    (0, "Reading 1"),
    (18, "r10"),
  )
  row = good_row(10)
  mistyped = mistyped_at(row, position)
  name = name_at(position)
  in_lab(() => {
    process = start_on_terminal("", has_piped_output: true, rows: rows)
    press(process, keystrokes("{setup} {mistyped.join(" ")} n"), "Withdraw which", rows)
    process.type_text(keys)
    expect becomes_true(5s, () => name_at_cursor(process, rows) == name)
    press(process, "\r", "Withdraw {name}: {mistyped[position]} mg?", rows)
    press(process, "y\r", "{name}: {mistyped[position]} mg is withdrawn.", rows)
    press(process, "{row[position]}\ry\r", "Confirm the verdict PASS", rows)
    process.type_text("y\r")

    expect process.wait_for_exit(5s) == 0
    expect process.stdout() == with_withdrawals(check_row(10, row.join(" ")).stdout, 1)
  })
}

test "typing a reading's name in the menu doesn't pick one whose mass has that number"
    with scenarios {
  in_lab(() => {
    process = start_on_terminal("")
    press(process, keystrokes("{setup} {"99.7 0 ".repeat(8)}99.07 w"), "Withdraw which")
    press(process, "reading 9\ry\r", "is withdrawn.")
    expect screen(process).contains("Reading 9: 99.07 mg is withdrawn.")
  })
}

// This is the worst case for a search, since every other weighing's mass is the number that's
// typed, and is shorter than the right one's.
test "typing any weighing's name or code withdraws it, whatever the masses look like"
    with scenarios {
  readings = each(10, 100)
  position = if readings == 10 { each(0..19) } else { each(0, 19, 198) }
  name = name_at(position)
  keys = each(name.lower_ascii(), code_at(position))
  row = List.filled_by(
    2 * readings - 1,
    at => "{["", "-"][at % 2]}{if at == position { "77.7777" } else { "{position / 2 + 1}" }}",
  )
  in_lab(() => {
    process = start_on_terminal("--readings {readings}")
    press(process, "P-17\r20000\r21.5\r1013\r50\r", "Reading 1 of")  // It allows such blanks.
    press(process, keystrokes("{row.join(" ")} w"), "Withdraw which")
    press(process, "{keys}\ry\r", "is withdrawn.")
    expect screen(process).contains("{name}: {row[position]} mg is withdrawn.")
  })
}

test "Esc leaves the menu with nothing withdrawn" with scenarios {
  in_lab(() => {
    process = start_on_terminal()
    press(process, keystrokes(setup), "Reading 1 of 4")
    press(process, "99.6\rw\r", "Withdraw which weighing?")
    press(process, "\u{1b}", "")
    scenarios.wait(1s)
    press(process, "-0.02\r", "Reading 2 of 4")
    expect not screen(process).contains("is withdrawn")
  })
}

test "Ctrl-C and Ctrl-D stop without a certificate" with scenarios {
  key = each("\u{3}", "\u{4}")
  (keys, question) = each(
    ("99.6\r", "Blank 1 of 3"),
    ("99.6\rw\r", "Withdraw which"),
    ("99.6\rw\rr1\r", "Withdraw Reading 1"),
    ("99.6\r0\r99.6\r0\r99.6\r0\r99.6\ry\r", "Confirm the verdict"),
  )
  in_lab(() => {
    process = start_on_terminal()
    press(process, keystrokes(setup), "Reading 1 of 4")
    press(process, keys, question)
    press(process, key, "stopped without saving a certificate")
    expect process.wait_for_exit(5s) == 3
    expect read_file("certificates.csv") is none
  })
}

test "a dumb terminal gets plain lines" with scenarios {
  in_lab(() => {
    process = start_on_terminal("TERM=dumb --readings 4")
    press(process, keystrokes(setup), "Reading 1 of 4")
    press(process, "99.6\rw\r", "r1   Reading 1: 99.6 mg")
    process.close_input()
    expect process.wait_for_exit(5s) == 3
  })
}

test "piped answers are used even where there's a terminal" with scenarios {
  in_lab(() => {
    slip = lines("{setup} oops {at_100} y")
    refused = start_command("--readings 4", piped_input: slip.bytes, has_terminal: true)
    expect refused.wait_for_exit(5s) == 3 and certified().is_empty()

    answers = lines("{setup} {at_100} y")
    process = start_command("--readings 4", piped_input: answers.bytes, has_terminal: true)
    expect process.wait_for_exit(5s) == 0
  })
}

// The rest of these tests are of a variable pipette.

const variable_file = "variable-certificates.csv"

const variable_header = "time,pipette,nominal_ul,test,tests,test_ul,temperature_c,pressure_hpa,"
  + "humidity_percent,readings,withdrawn,z_factor,evaporation_mg,mean_ul,systematic_percent,"
  + "systematic_limit_percent,cv_percent,cv_limit_percent,result,verdict"

// Returns the input for a 100 µL pipette. `answers` are those after the conditions.
fn variable_input(volumes: Str, answers: Str, pipette: Str = "P-17") -> Text {
  "{pipette}\n100\n{volumes}\n{lines("21.5 1013 50 {answers}")}"
}

fn check_variable(volumes: Str, answers: Str, options: Str = "") -> CommandResult {
  run_command("--variable --readings 4 {options}", input: variable_input(volumes, answers))
}

// Returns the cells of each line in the variable checks' file, apart from its header.
fn variable_rows() -> List<List<Text>> {
  saved = read_file(variable_file) else return []
  saved.lines()[1..].map(line => line.split(',').map(cell => Text(cell)))
}

// Returns each line's pipette, test volume, result and verdict.
fn variable_certified() -> List<Text> {
  variable_rows().map(cells => "{cells[1]} {cells[5]} {cells[18]} {cells[19]}")
}

test "a variable pipette passes at three volumes" with scenarios {
  in_lab(() => {
    result = check_variable("100 50 10", "{at_100} {at_50} {at_10} y")
    expect result.exit_code == 0 and read_file("certificates.csv") is none
    expect variable_certified()
      == ["P-17 100 within PASS", "P-17 50 within PASS", "P-17 10 within PASS"]
    expect result.stdout == """

      Pipette P-17, 100 µL, at 21.5 °C, 1013 hPa and 50% humidity

      Test volume 1 of 3: 100 µL

      Reading  Mass (mg)  Volume (µL)  Blank (mg)
            1    99.6000      99.9357     -0.0200
            2    99.8000     100.1363     -0.0200
            3    99.7000     100.0360     -0.0200
            4    99.9000     100.2366

      Z factor           1.003169 µL/mg
      Evaporation        0.0200 mg per reading
      Withdrawn          0 weighings
      Mean volume        100.0862 µL
      Systematic error   +0.087%, within the limit of ±0.8%
      Random error (CV)  0.130%, within the limit of 0.3%

      Test volume 2 of 3: 50 µL

      Reading  Mass (mg)  Volume (µL)  Blank (mg)
            1    50.3100      50.4928     -0.0200
            2    50.4200      50.6032     -0.0300
            3    50.3600      50.5430     -0.0200
            4    50.2800      50.4627

      Z factor           1.003169 µL/mg
      Evaporation        0.0233 mg per reading
      Withdrawn          0 weighings
      Mean volume        50.5254 µL
      Systematic error   +1.051%, within the limit of ±1.6%
      Random error (CV)  0.122%, within the limit of 0.6%

      Test volume 3 of 3: 10 µL

      Reading  Mass (mg)  Volume (µL)  Blank (mg)
            1    10.3500      10.3996     -0.0200
            2    10.2000      10.2491     -0.0100
            3    10.5000      10.5500     -0.0200
            4    10.3700      10.4196

      Z factor           1.003169 µL/mg
      Evaporation        0.0167 mg per reading
      Withdrawn          0 weighings
      Mean volume        10.4046 µL
      Systematic error   +4.046%, within the limit of ±8%
      Random error (CV)  1.185%, within the limit of 3%

      Test (µL)  Mean (µL)  Systematic (%)  CV (%)  Result
            100   100.0862          +0.087   0.130  within
             50    50.5254          +1.051   0.122  within
             10    10.4046          +4.046   1.185  within

      Verdict  PASS


      """
  })
}

test "a variable pipette that's over a limit at its first volume fails" with scenarios {
  in_lab(() => {
    result = check_variable("30 100", "{at_30} {at_100} y")
    expect result.exit_code == 1 and result.stderr.count("Confirm the verdict FAIL") == 1
    expect result.stdout == "\n{report.results(assess_each([high_at_30(), good_at_100()]))}\n"
    expect variable_certified() == ["P-17 30 OVER FAIL", "P-17 100 within FAIL"]
  })
}

test "test volumes that are refused stop a piped check, with a hint" with scenarios {
  (volumes, answers) = each(("50 10", "{at_50} {at_10}"), ("100 9.9999", "{at_100} {at_10}"))
  in_lab(() => {
    result = check_variable(volumes, "{answers} y")
    expect_stop_at(3, result)
    expect result.stdout == ""
    expect result.stderr.contains("Enter 2 to 5 different volumes from 10 to 100, including 100,")
  })
}

test "each series is told its volume, and each reading's question names it" with scenarios {
  in_lab(() => {
    asked = check_variable("10 100", "{at_10} {at_100} y").stderr
    (before, some(after)) = asked.cut_text("Series 2 of 2: set the pipette to 100 µL.\n")
      else panic("there's a second series")
    expect before.contains("Nominal volume (µL): Test volumes (µL): Water temperature")
    expect before.contains("Series 1 of 2: set the pipette to 10 µL.\nReading 1 of 4")
    expect before.count("Reading ") == 4 and before.count(" of 4 at 10 µL (mg)") == 4
    expect after.count("Reading ") == 4 and after.count(" of 4 at 100 µL (mg)") == 4
  })
}

test "a fixed check asks for no test volumes, and names none" with scenarios {
  in_lab(() => {
    asked = passing(:fixed).run().stderr
    expect asked.contains("Nominal volume (µL): Water temperature")
    expect asked.contains("mistyped weighing.\n\nReading 1 of 4 (mg): ")
    expect read_file(variable_file) is none
  })
}

// A test volume in 0.1% of the nominal volume, and how far its deliveries are off.
data Trial { share: Share, deliveries: [Delivery; 5], calm: u8, withdrawals: Withdrawals }
type Share = Int where 100 <= it <= 999
type OtherTrials = List<Trial> where 1 <= it.size <= 4

// `full` is the trial at the nominal volume, and `full_at` picks its place among the others.
data VariableBench {
  nominal: Nominal,
  conditions: Conditions,
  full: Trial,
  full_at: u8,
  others: OtherTrials,
}

// Most trials have their deviations shrunk, or few checks would pass at every volume.
fn VariableBench.series(self, trial: Trial, share: Int) -> Bench {
  deliveries = trial.deliveries.map(delivery => {
    Delivery { ..delivery, deviation: delivery.deviation / (1 + Int(trial.calm % 16)) }
  })

  volume = Microliters.units((@nominal.units * share).ceil_div(1000))
  Bench { volume, conditions: @conditions, deliveries }
}

// Returns each series, with its count of withdrawals.
fn VariableBench.plan(self) -> List<(Bench, Withdrawals)> {
  var plan = List<(Bench, Withdrawals)>()
  for trial in @others {
    bench = @series(trial, trial.share)
    if plan.all(other => other.0.volume != bench.volume) { plan.push((bench, trial.withdrawals)) }
  }

  plan.insert(Int(@full_at) % (plan.size + 1), (@series(@full, 1000), @full.withdrawals))
  plan
}

test "any variable check agrees with the textbook, and its certificate with its report" (
  pipette: VariableBench,
) with scenarios {
  plan = pipette.plan()
  volumes = plan.map(((bench, _)) => "{bench.volume}").join(" ")
  typed = plan.map(((bench, withdrawals)) => bench.answers(withdrawals)).join(" ")
  input = "P-17\n{pipette.nominal}\n{volumes}\n{lines("{pipette.conditions.answers()} {typed} y")}"
  in_lab(() => {
    result = run_command("--variable --readings 5", input)
    (series, some(summary)) = result.stdout.cut_text("Test (µL)") else panic("there's a summary")
    parts = series.split_text("Test volume ").list()
    summary_rows = summary.lines()[1..].map(line => line.words().map(word => Text(word)))
    verdict = shown(summary, "Verdict")[0]
    names = variable_header.split(',').list()
    saved = variable_rows()
    expect parts.size == plan.size + 1 and saved.size == plan.size

    var passes = true
    for at, (bench, withdrawals) in plan {
      volume = report.short(bench.volume)
      expect parts[at + 1].starts_with("{at + 1} of {plan.size}: {volume} µL\n")

      // This reads as the report of a fixed check does.
      printed = "{parts[0]}{parts[at + 1].trim_end()}\nVerdict {verdict}"
      limits = textbook.scaled_limits(F64(pipette.nominal), F64(bench.volume))
      is_within = expect_textbook_series(printed, bench, pipette.nominal, limits)
      passes = passes and is_within
      standing = if is_within { "within" } else { "OVER" }
      expect shown(printed, "Withdrawn")[0] == "{withdrawals}"
      expect summary_rows[at].map(word => Text(word.trim_prefix("+"))) == [
        volume,
        shown(printed, "Mean volume")[0],
        shown(printed, "Systematic error")[0],
        shown(printed, "Random error (CV)")[0],
        standing,
      ]

      own: List<Text> = [
        "time={saved[0][0]}",
        "test={at + 1}",
        "tests={plan.size}",
        "test_ul={volume}",
        "result={standing}",
      ]
      cells = List.filled_by(saved[at].size, i => "{names[i]}={saved[at][i]}")
      expect cells.sorted() == (certificate_for(printed) + own).sorted()
    }

    expect_verdict(result, passes)
  })
}

test "a blank's limit is that of its own test volume" with scenarios {
  in_lab(() => {
    result = check_variable("100 10", "{at_100} 10.35 -0.1 10.2 -0.1001 10.5 -0.02 10.37 y y")
    expect_stop_at(18, result)
    expect result.stdout == ""
    expect result.stderr.contains("Enter 0 or a loss of up to 0.1 mg,")

    expect check_variable("10 100", "{at_10} 98.7 -1 98.7 -1 98.7 -1 98.7 y y").exit_code == 0
  })
}

test "a pipette that delivers nothing at its smallest volume fails" with scenarios {
  typed = "20 1000 45 1 0 1 0 1 0 1 y 0 -0.05 0 -0.05 0 -0.05 0 y y"
  in_lab(() => {
    result = run_command("--variable --readings 4", input: "P-1\n1\n1 0.1\n{lines(typed)}")
    expect result.exit_code == 1
    expect variable_certified() == ["P-1 1 within FAIL", "P-1 0.1 OVER FAIL"]
  })
}

test "nothing can be withdrawn from a closed series" with scenarios {
  (answers, line_number, hint) = each(
    ("w r4 99.9 {at_10}", 15, "There's nothing to withdraw yet."),
    (
      "10.35 w r4 99.9 -0.02 10.2 -0.01 10.5 -0.02 10.37 y",
      17,
      ":   r1   Reading 1: 10.35 mg\nWith",
    ),
  )
  in_lab(() => {
    result = check_variable("100 10", "{at_100} {answers} y")
    expect_stop_at(line_number, result)
    expect result.stdout == ""
    expect result.stderr.contains(hint)
  })
}

test "a withdrawal changes only its own series, in a file that has a certificate" with scenarios {
  start = "2027-01-05T09:30:00Z,P-17,100"
  before = """
    {variable_header}
    {start},1,3,100,21.5,1013,50,4,0,1.003169,0.0200,100.0862,0.087,0.8,0.130,0.3,within,PASS
    {start},2,3,50,21.5,1013,50,4,0,1.003169,0.0233,50.5254,1.051,1.6,0.122,0.6,within,PASS
    {start},3,3,10,21.5,1013,50,4,0,1.003169,0.0167,10.4046,4.046,8,1.185,3,within,PASS

    """
  typed = "20 1000 45 1.96 -0.05 1.95 -0.03 1.97 -0.04 1.94 y "
    + "1.7 -0.05 0.18 w r1 0.17 -0.04 0.16 -0.03 0.19 y y"
  in_lab(() => {
    scenarios.write_file(variable_file, before)
    result = run_command("--variable --readings 4", input: "P-2\n2\n2  0.2\n{lines(typed)}")
    expect result.exit_code == 0 and read_file(variable_file)?.starts_with(before) == true
    expect variable_certified()[3..] == ["P-2 2 within PASS", "P-2 0.2 within PASS"]
    expect result.stdout == """

      Pipette P-2, 2 µL, at 20 °C, 1000 hPa and 45% humidity

      Test volume 1 of 2: 2 µL

      Reading  Mass (mg)  Volume (µL)  Blank (mg)
            1     1.9600       2.0057     -0.0500
            2     1.9500       1.9956     -0.0300
            3     1.9700       2.0157     -0.0400
            4     1.9400       1.9856

      Z factor           1.002838 µL/mg
      Evaporation        0.0400 mg per reading
      Withdrawn          0 weighings
      Mean volume        2.0007 µL
      Systematic error   +0.033%, within the limit of ±2.5%
      Random error (CV)  0.648%, within the limit of 2%

      Test volume 2 of 2: 0.2 µL

      Reading  Mass (mg)  Volume (µL)  Blank (mg)
            1     0.1700       0.2106     -0.0500
            2     0.1800       0.2206     -0.0400
            3     0.1600       0.2006     -0.0300
            4     0.1900       0.2307

      Z factor           1.002838 µL/mg
      Evaporation        0.0400 mg per reading
      Withdrawn          1 weighing
      Mean volume        0.2156 µL
      Systematic error   +7.813%, within the limit of ±25%
      Random error (CV)  6.006%, within the limit of 20%

      Test (µL)  Mean (µL)  Systematic (%)  CV (%)  Result
              2     2.0007          +0.033   0.648  within
            0.2     0.2156          +7.813   6.006  within

      Verdict  PASS


      """
  })
}

test "no result is shown or saved until the last series is closed" with scenarios {
  answers = "{at_30} {at_100}".words().list()
  given = answers[..each(1..answers.size)].join(" ")
  in_lab(() => {
    result = check_variable("30 100", given)
    expect result.exit_code == 3 and result.stdout == "" and read_file(variable_file) is none
    expect not result.stderr.contains("OVER") and not result.stderr.contains("FAIL")
  })
}

test "each series needs ten readings unless the command says otherwise" with scenarios {
  in_lab(() => {
    full = "99.7{" 0 99.7".repeat(9)} y"
    nine = variable_input("100 10", "{full} 10{" 0 10".repeat(8)} y y")
    result = run_command("--variable", input: nine)
    expect_stop_at(44, result)
    expect result.stdout == ""

    ten = variable_input("100 10", "{full} 10{" 0 10".repeat(9)} y y")
    expect run_command("--variable", input: ten).exit_code == 0
  })
}

test "on a terminal, test volumes are asked for again, and the menu has only the open series"
    with scenarios {
  in_lab(() => {
    process = start_on_terminal("--variable --readings 4")
    press(process, "P-17\r100\r50 10\r", "Enter 2 to 5 different volumes")
    press(process, "100 10\r21.5\r1013\r50\r", "Reading 1 of 4 at 100 µL")
    press(process, keystrokes(at_100), "set the pipette to 10 µL")
    press(process, "99.9\rw\r", "> Reading 1")
    expect not screen(process).contains("Reading 4:")

    press(process, "\ry\r", "Reading 1: 99.9 mg is withdrawn.")
    press(process, keystrokes(at_10), "Confirm the verdict PASS")
    press(process, "y\r", "The certificate is saved in variable-certificates.csv.")
    expect process.wait_for_exit(5s) == 0
    expect variable_rows().map(cells => (cells[10], cells[13]))
      == [("0", "100.0862"), ("1", "10.4046")]
  })
}

const failing_lines: List<Text> = [
  "P-17 100 within FAIL",
  "P-17 30 OVER FAIL",
  "P-17 10 within FAIL",
]

test "each kind of check refuses the other kind's file" with scenarios {
  in_lab(() => {
    expect passing(:fixed).saved_in("bench-2.csv").run().exit_code == 0
    before = read_file("bench-2.csv")
    result = check_variable("100 50 10", "{at_100} {at_50} {at_10} y", "--certificates bench-2.csv")
    expect result.exit_code == 3 and result.stdout == "" and read_file("bench-2.csv") == before
    expect result.stderr.contains("\"bench-2.csv\": {wrong_header}")
    expect not result.stderr.contains("Pipette ID")

    expect failing(:variable).run().exit_code == 1
    expect_refusal(variable_file, wrong_header)
  })
}

test "a variable check adds to the file that's named, as a spreadsheet left it" with scenarios {
  before = each("", variable_header, "\u{feff}{variable_header}\r\n")
  in_lab(() => {
    scenarios.write_file("lab.csv", before)
    expect failing(:variable).saved_in("lab.csv").run().exit_code == 1
    saved = (read_file("lab.csv") else "").trim_prefix("\u{feff}").lines().map(line => Text(line))
    expect saved.size == 4 and saved[0] == variable_header and read_file(variable_file) is none
  })
}

test "a variable verdict that isn't confirmed isn't saved" with scenarios {
  in_lab(() => {
    result = check_variable("100 10", "{at_100} {at_10} n")
    expect result.exit_code == 3 and read_file(variable_file) is none
  })
}

test "a variable save that fails shows every line, and a second try saves just those"
    with scenarios {
  in_lab(() => {
    set_disk_fault(:full)
    process = failing(:variable).start_until_verdict()
    process.type_text("y\n")
    expect becomes_true(5s, () => process.stderr().contains("Try again?"))
    offered = process.stderr().lines().filter_map(line => {
      if line.contains(",P-17,") { "{line}\n" } else { none }
    })

    scenarios.wait(1m)
    set_disk_fault(:ok)
    process.type_text("y\n")
    expect process.wait_for_exit(5s) == 1
    expect read_file(variable_file) == "{variable_header}\n{offered.join("")}"
    expect variable_certified() == failing_lines
  })
}

test "no other bench's lines come between those of a variable check" with scenarios {
  in_lab(
    () => scenarios.check_concurrent(
      "--variable --readings 4",
      "--variable --readings 4",
      busy: ["busy"],
      first_input: failing(:variable, "P-1").input(),
      second_input: passing(:variable).input(),
    )
  )
}

test "a crash or a failing disk leaves no PASS for a variable pipette that failed" with scenarios {
  in_lab(() => {
    expect failing(:variable, "P-1").run().exit_code == 1
    before = read_file(variable_file) else panic("it was just saved")

    var exit_code: Int? = none
    simulate(() => { exit_code = failing(:variable).run().exit_code })
    scenarios.power_loss()

    after = scenarios.read_file_bytes(variable_file) else panic("it was saved before")
    expect after.starts_with(before) and not after.contains("PASS")
    if exit_code == 1 { expect variable_certified()[3..] == failing_lines }
  })
}

// Its first and last volumes are within their limits.
test "wherever a failed pipette's lines are cut, none says PASS or spoils the next" with scenarios {
  in_lab(() => {
    expect failing(:variable).run().exit_code == 1
    whole = read_file(variable_file) else panic("it was just saved")

    for size in variable_header.size..whole.size {
      scenarios.write_file(variable_file, whole[..size])
      expect passing(:variable, "P-2").run().exit_code == 0

      expect read_file(variable_file)?.starts_with(whole[..size]) == true
      passes = variable_rows().filter(cells => cells.any(cell => cell.contains("PASS")))
      expect passes.map(cells => "{cells.size} {cells[1]}") == ["20 P-2", "20 P-2"]
    }
  })
}

// These tests are of repeating a weighing with s.

// Returns each mass that the technician was told was taken.
fn taken(result: CommandResult) -> List<Text> {
  result.stderr.split_text("Taken as ").list()[1..].map(rest => Text(rest.cut_text(" mg.\n").0))
}

test "s repeats the last blank, again and again" with scenarios {
  in_lab(() => {
    result = check_four("{setup} 99.6 -0.02 99.8 s 99.7 s 99.9 y y")
    expect result.exit_code == 0 and result.stdout == good_report()
    expect taken(result) == ["-0.02", "-0.02"]
    expect result.stderr.count("at a blank your last blank, enter s.\n") == 1
  })
}

test "s and same may have capitals, and a pipette's ID can still be s" with scenarios {
  in_lab(() => {
    result = check_four("s 100 21.5 1013 50 98.50 0 S same 98.7 -0.03 SAME y y")
    expect result.exit_code == 1 and taken(result) == ["98.5", "0", "98.7"]
    expect result.stdout == """

      Pipette s, 100 µL, at 21.5 °C, 1013 hPa and 50% humidity

      Reading  Mass (mg)  Volume (µL)  Blank (mg)
            1    98.5000      98.8222      0.0000
            2    98.5000      98.8222      0.0000
            3    98.7000      99.0228     -0.0300
            4    98.7000      99.0228

      Z factor           1.003169 µL/mg
      Evaporation        0.0100 mg per reading
      Withdrawn          0 weighings
      Mean volume        98.9225 µL
      Systematic error   -1.078%, OVER the limit of ±0.8%
      Random error (CV)  0.118%, within the limit of 0.3%
      Verdict            FAIL


      """
  })
}

test "a reading that was just corrected is the last reading" with scenarios {
  in_lab(() => {
    result = check_four("{setup} 9.96 -0.02 99.8 w r1 99.6 s s -0.01 99.9 y y")
    expect result.exit_code == 0 and taken(result) == ["-0.02", "99.6"]
    expect result.stdout == """

      Pipette P-17, 100 µL, at 21.5 °C, 1013 hPa and 50% humidity

      Reading  Mass (mg)  Volume (µL)  Blank (mg)
            1    99.6000      99.9324     -0.0200
            2    99.8000     100.1330     -0.0200
            3    99.6000      99.9324     -0.0100
            4    99.9000     100.2333

      Z factor           1.003169 µL/mg
      Evaporation        0.0167 mg per reading
      Withdrawn          1 weighing
      Mean volume        100.0578 µL
      Systematic error   +0.058%, within the limit of ±0.8%
      Random error (CV)  0.151%, within the limit of 0.3%
      Verdict            PASS


      """
  })
}

test "a repeated mass is in the menu as a number, and can be withdrawn" with scenarios {
  in_lab(() => {
    result = check_four("{setup} 99.6 -0.02 s w r2 99.8 s s s 99.9 y y")
    expect result.exit_code == 0 and result.stderr.contains("  r2   Reading 2: 99.6 mg\n")
    expect result.stdout == """

      Pipette P-17, 100 µL, at 21.5 °C, 1013 hPa and 50% humidity

      Reading  Mass (mg)  Volume (µL)  Blank (mg)
            1    99.6000      99.9357     -0.0200
            2    99.8000     100.1363     -0.0200
            3    99.8000     100.1363     -0.0200
            4    99.9000     100.2366

      Z factor           1.003169 µL/mg
      Evaporation        0.0200 mg per reading
      Withdrawn          1 weighing
      Mean volume        100.1112 µL
      Systematic error   +0.112%, within the limit of ±0.8%
      Random error (CV)  0.127%, within the limit of 0.3%
      Verdict            PASS


      """
  })
}

test "s works in each series of a variable check" with scenarios {
  in_lab(() => {
    typed = "99.6 -0.03 99.8 s s s 99.9 y 10.35 -0.01 s s 10.5 -0.02 s y y"
    result = check_variable("100 10", typed)
    expect result.exit_code == 0
    expect taken(result) == ["-0.03", "99.8", "-0.03", "10.35", "-0.01", "10.5"]
    expect result.stdout == """

      Pipette P-17, 100 µL, at 21.5 °C, 1013 hPa and 50% humidity

      Test volume 1 of 2: 100 µL

      Reading  Mass (mg)  Volume (µL)  Blank (mg)
            1    99.6000      99.9457     -0.0300
            2    99.8000     100.1464     -0.0300
            3    99.8000     100.1464     -0.0300
            4    99.9000     100.2467

      Z factor           1.003169 µL/mg
      Evaporation        0.0300 mg per reading
      Withdrawn          0 weighings
      Mean volume        100.1213 µL
      Systematic error   +0.122%, within the limit of ±0.8%
      Random error (CV)  0.127%, within the limit of 0.3%

      Test volume 2 of 2: 10 µL

      Reading  Mass (mg)  Volume (µL)  Blank (mg)
            1    10.3500      10.3961     -0.0100
            2    10.3500      10.3961     -0.0100
            3    10.5000      10.5466     -0.0200
            4    10.5000      10.5466

      Z factor           1.003169 µL/mg
      Evaporation        0.0133 mg per reading
      Withdrawn          0 weighings
      Mean volume        10.4714 µL
      Systematic error   +4.714%, within the limit of ±8%
      Random error (CV)  0.830%, within the limit of 3%

      Test (µL)  Mean (µL)  Systematic (%)  CV (%)  Result
            100   100.1213          +0.122   0.127  within
             10    10.4714          +4.714   0.830  within

      Verdict  PASS


      """
  })
}

// A reading of 0 would be a valid blank, but it isn't taken for one.
test "s is refused before the first weighing of its kind" with scenarios {
  (answers, line_number) =
    each(("s 99.6 -0.02 99.8 -0.02 99.7 -0.02 99.9", 6), ("0 s 99.8 -0.02 99.7 -0.02 99.9", 7))
  in_lab(() => {
    result = check_four("{setup} {answers} y y")
    expect_stop_at(line_number, result)
    expect result.stdout == "" and result.stderr.contains("There's nothing to repeat.")
  })
}

test "s doesn't answer the question about closing the series" with scenarios {
  in_lab(() => {
    result = check_four("{setup} 99.6 -0.02 99.8 s 99.7 s 99.9 s y y")
    expect_stop_at(13, result)
    expect result.stdout == "" and result.stderr.contains("Enter y to close the series")
  })
}

test "s passes over a withdrawn weighing" with scenarios {
  (answers, in_full) = each(
    ("99.6 -0.02 9.98 w r2 s -0.02 99.7 0 99.9", "99.6 -0.02 99.6 -0.02 99.7 0 99.9"),
    ("99.6 -0.02 99.8 -0.2 w b2 s 99.7 0 99.9", "99.6 -0.02 99.8 -0.02 99.7 0 99.9"),
    ("99.6 -0.02 99.8 -0.02 99.7 0 999 n r4 s", "99.6 -0.02 99.8 -0.02 99.7 0 99.7"),
  )
  in_lab(() => {
    result = check_row(4, answers)
    expect result.exit_code == 0
    expect result.stdout == with_withdrawals(check_row(4, in_full).stdout, 1)
  })
}

test "s is refused once every weighing of its kind is withdrawn" with scenarios {
  (answers, line_number) = each(("9.96 w r1 s", 9), ("99.6 -0.2 w b1 s", 10), ("1 0 w r1 s", 10))
  in_lab(() => {
    result = check_four("{setup} {answers}")
    expect_stop_at(line_number, result)
    expect result.stderr.contains("There's nothing to repeat.")
  })
}

// A blank of 1 mg is allowed at 100 µL, but is ten times the limit at 10 µL.
test "s takes nothing from an earlier test volume" with scenarios {
  blank = each("-0.02", "-1")
  (answers, line_number) = each(("s -0.02", 15), ("10.35 s", 16))
  in_lab(() => {
    result = check_variable("100 10", "99.6 {blank} s s s s s y {answers} s s s s s y y")
    expect_stop_at(line_number, result)
    expect result.stdout == ""
    expect result.stderr.contains("There's nothing to repeat.")
  })
}

test "a certificate is the same whether its masses were repeated or typed" with scenarios {
  in_lab(() => {
    expect check_row(4, "99.6 -0.02 99.6 -0.02 99.7 -0.03 99.7").exit_code == 0
    typed = last_certificate()
    expect check_row(4, "99.6 -0.02 s s 99.7 -0.03 s").exit_code == 0
    expect certified().size == 3 and last_certificate() == typed
  })
}

test "on a terminal, s passes over a refused answer, and picks nothing in the menu" with scenarios {
  in_lab(() => {
    process = start_on_terminal()
    press(process, keystrokes(setup), "Reading 1 of 4")
    press(process, "s\r", "There's nothing to repeat.")
    press(process, "99.6\r-0.02\r-99.8\r", "Enter a mass from 0 to 100000")
    press(process, " Same \r", "Taken as 99.6 mg.")
    press(process, "-2\r", "Enter 0 or a loss of up to 1 mg")
    press(process, "s\r", "Taken as -0.02 mg.")
    press(process, "w\r", "Blank 2: -0.02 mg")
    press(process, "s\r", "")
    scenarios.wait(1s)
    press(process, "\u{1b}", "")
    scenarios.wait(1s)
    press(process, "s\rs\rs\ry\r", "Confirm the verdict PASS")
    press(process, "y\r", "The certificate is saved")
    expect process.wait_for_exit(5s) == 0
    expect last_certificate().has("mean_ul=99.9357") and last_certificate().has("withdrawn=0")
  })
}

test "at any other question, s is refused with that question's own hint" with scenarios {
  word = each("s", "same")
  (answers, hint) = each(
    ("P-17", "Enter a number from 1 to 20000"),
    ("P-17 100", "Enter a number from 0 to 40"),
    ("P-17 100 21.5", "Enter a number from 600 to 1100"),
    ("P-17 100 21.5 1013", "Enter a number from 0 to 100"),
    ("{setup} 99.6 w", "Enter one of the codes"),
    ("{setup} {at_100}", "Enter y or n."),
  )
  in_lab(() => {
    result = check_four("{answers} {word}")
    expect_stop_at(answers.words().count() + 1, result)
    expect result.stderr.contains(hint)
  })
}

// These tests are of withdrawing a weighing that s has copied.

// Returns each weighing that the technician was told is withdrawn, as in "Blank 2: -0.9".
fn withdrawn(result: CommandResult) -> List<Text> {
  result.stderr.lines().filter_map(line => {
    words = (try line.strip_suffix(" mg is withdrawn.")).words().list()
    words.last_items(3).join(" ")
  })
}

test "a withdrawn slip doesn't pass a pipette through its copy" with scenarios {
  in_lab(() => {
    result = check_four("{setup} 98.6 -0.9 s s w b1 -0.09 s s s s y y")
    expect result.exit_code == 1 and withdrawn(result) == ["Blank 1: -0.9", "Blank 2: -0.9"]
    expect last_certificate().has("withdrawn=2")
    expect result.stdout == """

      Pipette P-17, 100 µL, at 21.5 °C, 1013 hPa and 50% humidity

      Reading  Mass (mg)  Volume (µL)  Blank (mg)
            1    98.6000      99.0027     -0.0900
            2    98.6000      99.0027     -0.0900
            3    98.6000      99.0027     -0.0900
            4    98.6000      99.0027

      Z factor           1.003169 µL/mg
      Evaporation        0.0900 mg per reading
      Withdrawn          2 weighings
      Mean volume        99.0027 µL
      Systematic error   -0.998%, OVER the limit of ±0.8%
      Random error (CV)  0.000%, within the limit of 0.3%
      Verdict            FAIL


      """
  })
}

test "s can't bring a withdrawn slip back from its copy" with scenarios {
  in_lab(() => {
    result = check_four("{setup} 98.6 -0.9 s s w b1 s s s s y y")
    expect_stop_at(12, result)
    expect result.stdout == "" and result.stderr.contains("There's nothing to repeat.")
  })
}

test "a withdrawal takes the copies and their copies, and nothing else" with scenarios {
  (answers, gone, in_full) = each(
    // Reading 3 is a copy of a copy.
    (
      "99.9 -0.02 s s s s 99.7 w r1 99.6 99.8 s",
      "Reading 1: 99.9, Reading 2: 99.9, Reading 3: 99.9",
      "99.6 -0.02 99.8 -0.02 99.8 -0.02 99.7",
    ),
    // Reading 2's source stays, and so does the same mass that was typed.
    (
      "99.6 -0.02 s s s s 99.6 w r2 99.8 99.7",
      "Reading 2: 99.6, Reading 3: 99.6",
      "99.6 -0.02 99.8 -0.02 99.7 -0.02 99.6",
    ),
    // The copies are of other weighings with the same masses.
    (
      "99.6 -0.02 99.6 -0.02 s s 99.9 w r1 99.7 w b1 -0.03",
      "Reading 1: 99.6, Blank 1: -0.02",
      "99.7 -0.03 99.6 -0.02 99.6 -0.02 99.9",
    ),
    // Reading 1 becomes a copy of a later reading.
    (
      "9.96 -0.02 99.8 s 97.9 w r1 s w r3 99.6 99.7 s 99.9",
      "Reading 1: 9.96, Reading 1: 97.9, Reading 3: 97.9",
      "99.6 -0.02 99.8 -0.02 99.7 -0.02 99.9",
    ),
    // Reading 2 was a copy, but has been typed since.
    (
      "99.6 -0.02 s w r2 99.6 w r1 99.7 s 99.8 s 99.9",
      "Reading 2: 99.6, Reading 1: 99.6",
      "99.7 -0.02 99.6 -0.02 99.8 -0.02 99.9",
    ),
  )
  in_lab(() => {
    result = check_row(4, answers)
    expect result.exit_code == 0 and withdrawn(result).join(", ") == gone
    expect result.stdout == with_withdrawals(check_row(4, in_full).stdout, gone.count(":"))
  })
}

test "a withdrawn slip doesn't pass a variable pipette through its copies" with scenarios {
  in_lab(() => {
    first = "99.6 -0.03 99.8 s 99.7 s 99.9 y"
    result = check_variable("100 10", "{first} 9.1 -0.1 s s 9.12 s 9.08 n b1 -0.01 s s y y")
    expect result.exit_code == 1
    expect withdrawn(result) == ["Blank 1: -0.1", "Blank 2: -0.1", "Blank 3: -0.1"]
    expect variable_rows().map(cells => (cells[10], cells[14])) == [("0", "0.097"), ("3", "-8.612")]

    typed = check_variable("100 10", "{first} 9.1 -0.01 9.1 -0.01 9.12 -0.01 9.08 y y")
    expect result.stdout.replace("3 weighings", "0 weighings") == typed.stdout
  })
}

// These tests are of a file that changes during a check.

table header_of(kind: Kind) -> Str {
  :fixed    => header
  :variable => variable_header
}

// Expects that each of two tries is refused, with the reason and the lines, and changes nothing.
fn expect_refused_saves(process: HostProcess) {
  before = scenarios.read_file_bytes("lab.csv")
  process.type_text("y\ny\n")
  expect becomes_true(5s, () => process.stderr().count("Try again?") == 2)
  expect process.stderr().count("couldn't be saved: \"lab.csv\": {wrong_header}\n2") == 2
  expect scenarios.read_file_bytes("lab.csv") == before
}

test "if both kinds of check start on one new file, the second to save is refused" with scenarios {
  (first_kind, second_kind): (Kind, Kind) = each((:fixed, :variable), (:variable, :fixed))
  in_lab(() => {
    first = failing(first_kind).saved_in("lab.csv").start_until_verdict()
    second = failing(second_kind).saved_in("lab.csv").start_until_verdict()
    first.type_text("y\n")
    expect first.wait_for_exit(5s) == 1

    expect_refused_saves(second)
    second.type_text("n\n")
    expect second.wait_for_exit(5s) == 3
  })
}

test "a file that's replaced during a check is refused until it's put right" with scenarios {
  in_lab(() => {
    process = failing(:fixed).saved_in("lab.csv").start_until_verdict()
    scenarios.write_file("lab.csv", "item,count\ntips,960\n")
    expect_refused_saves(process)

    scenarios.write_file("lab.csv", "{header}\n")
    process.type_text("y\n")
    expect process.wait_for_exit(5s) == 1
    expect certified("lab.csv") == ["pipette verdict", "P-17 FAIL"]
  })
}

test "a save refuses just the files that would be refused at the start" (
  kind: Kind,
  found: Kind,
  damage: Damage,
  has_mark: Bool,
) with scenarios {
  mark = if has_mark { "\u{feff}" } else { "" }
  contents = concat([mark, damage.header(header_of(found)), each("", "\n", "\r\nP-1,")])
  in_lab(() => {
    process = failing(kind).saved_in("lab.csv").start_until_verdict()
    scenarios.write_file("lab.csv", contents)
    if failing(kind).saved_in("lab.csv").run().exit_code == 3 {
      return expect_refused_saves(process)
    }

    expected = read_file("lab.csv") else panic("it was just saved")
    scenarios.write_file("lab.csv", contents)
    process.type_text("y\n")
    expect process.wait_for_exit(5s) == 1
    expect read_file("lab.csv")?.lines().size == expected.lines().size
  })
}

// Expects that the file has nothing but whole certificates of one kind, under their own header.
fn expect_only(kind: Kind) {
  saved = read_file("lab.csv") else panic("it was just saved")
  rows = saved.lines()
  expect rows[0] == header_of(kind) and rows.size == if kind == :fixed { 2 } else { 4 }
  expect rows[1..].all(row => row.count(",") == rows[0].count(",") and row.ends_with(",FAIL"))
}

const last_file_operation = 40

test "whenever the other kind saves, only one of the two gets the file" with scenarios {
  (kind, other): (Kind, Kind) = each((:fixed, :variable), (:variable, :fixed))
  operation = each(1..=last_file_operation)
  in_lab(() => {
    (first, second) = sim.pause_at_file_operation(
      operation,
      1m,
      () => failing(kind).saved_in("lab.csv").run(),
      _ => failing(other).saved_in("lab.csv").run(),
    )
    if operation == last_file_operation { expect second is none }

    other_code = second?.exit_code else 3
    expect (first.exit_code, other_code) is (1, 3) | (3, 1)
    expect_only(if first.exit_code == 1 { kind } else { other })
  })
}

test "whenever another CSV takes the file's place, it's left untouched" with scenarios {
  stock = "item,count\ntips,960\n"
  is_new = each(true, false)
  operation = each(1..=last_file_operation)
  in_lab(() => {
    scenarios.write_file("stock.csv", stock)
    if not is_new {
      expect failing(:fixed).saved_in("lab.csv").run().exit_code == 1
    }

    (_, replaced) = sim.pause_at_file_operation(
      operation,
      1m,
      () => failing(:fixed).saved_in("lab.csv").run(),
      _ => scenarios.main_host().run_function(() => io.rename("stock.csv", "lab.csv")),
    )
    if operation == last_file_operation { expect replaced is none }
    if replaced is not none { expect read_file("lab.csv") == stock }
  })
}

// These tests are of a terminal that doesn't send UTF-8.

const not_utf8 = "That isn't UTF-8 text."

fn pasted(bytes: [u8]) -> List<u8> { concat(["\u{1b}[200~", bytes, "\u{1b}[201~"]) }

test "on a terminal, an ID or a reading in Latin-1 is refused and asked for again" with scenarios {
  is_pasted = each(false, true)
  id = concat(["P-", [0xc4], "1"])
  reading = concat(["99", [0xb7], "6"])
  in_lab(() => {
    process = start_on_terminal()
    process.type_bytes(if is_pasted { pasted(id) } else { id })
    press(process, "\r", not_utf8)
    press(process, "P-Ä1\r100\r21.5\r1013\r50\r", "Reading 1 of 4")
    process.type_bytes(if is_pasted { pasted(reading) } else { reading })
    press(process, "\r" + keystrokes("{at_100} y"), "The certificate is saved")
    expect process.wait_for_exit(5s) == 0 and process.terminal_output().count(not_utf8) == 2
    expect certified() == ["pipette verdict", "P-Ä1 PASS"]
  })
}

// The answers to every kind of question that the line editor asks.
const every_typed_question = "{setup} 9.6 w r1 y {at_100} y"

type HighByte = u8 where it >= 0x80
type HighBytes = List<HighByte> where 1 <= it.size <= 4

// Types a whole check. Before one of its answers comes a slip, which is that answer with some bytes
// in it or in its place.
fn expect_slip_refused(question: Size, bytes: [u8], at: Size?, is_pasted: Bool) {
  answers = every_typed_question.split(' ').list()
  answer = answers[question].bytes
  cut = at.map(position => position % (answer.size + 1))
  slip = if cut is some(i) { concat([answer[..i], bytes, answer[i..]]) } else { copy bytes }
  in_lab(() => {
    process = start_on_terminal(types_ahead: true)
    for before in answers[..question] { process.type_text("{before}\r") }
    scenarios.wait(1s)
    process.type_bytes(if is_pasted { pasted(slip) } else { slip })
    press(process, "\r", not_utf8)
    for after in answers[question..] { process.type_text("{after}\r") }

    expect process.wait_for_exit(5s) == 0 and process.terminal_output().count(not_utf8) == 1
    expect certified() == ["pipette verdict", "P-17 PASS"]
    expect last_certificate().has("mean_ul=100.0862") and last_certificate().has("withdrawn=1")
  })
}

test "every question on a terminal refuses a byte that isn't UTF-8" with scenarios {
  question = each(0..every_typed_question.split(' ').count())
  expect_slip_refused(question, [0xe4], each(0, 1, none), each(false, true))
}

test "any bytes that aren't UTF-8 are refused, wherever they are in a line" (
  question: u8,
  high: HighBytes,
  at: u8?,
  is_pasted: Bool,
) with scenarios {
  bytes = high.map(byte => u8(byte))
  if bytes.utf8() is not none { return }

  count = every_typed_question.split(' ').count()
  expect_slip_refused(Int(question) % count, bytes, at.map(i => Size(i)), is_pasted)
}

test "an ID in UTF-8 is certified as it was sent, even a byte at a time" with scenarios {
  id = each("P-Ä1", "移液器-7", "P-🧪", "P-\u{fffd}")
  is_pasted = each(false, true)
  in_lab(() => {
    process = start_on_terminal(types_ahead: true)
    for byte in if is_pasted { pasted(id) } else { copy id.bytes } {
      process.type_bytes([byte])
      scenarios.wait(20ms)
    }

    press(process, keystrokes("{setup.trim_prefix("P-17")} {at_100} y"), "is saved")
    expect certified() == ["pipette verdict", "{id} PASS"]
  })
}

// These two are İ in UTF-8, but the editor gives up on the first before the second comes.
test "two Latin-1 letters aren't lost because together they look like UTF-8" with scenarios {
  in_lab(() => {
    process = start_on_terminal(types_ahead: true)
    process.type_bytes(concat(["P-", [0xc4]]))
    scenarios.wait(2s)
    process.type_bytes([0xb0])
    press(process, "1\r", not_utf8)
  })
}

test "a paste of several lines that isn't UTF-8 is refused once, and answers nothing"
    with scenarios {
  padding = "P".repeat(each(0..6))
  in_lab(() => {
    process = start_on_terminal(types_ahead: true)
    process.type_bytes(pasted(concat([padding, [0xc4], "\rP-1\r100\r"])))
    press(process, "\r" + keystrokes("{setup} {at_100} y"), "The certificate is saved")
    expect process.terminal_output().count(not_utf8) == 1
    expect certified() == ["pipette verdict", "P-17 PASS"]
  })
}

test "Esc and Ctrl-C still work after a byte that isn't UTF-8" with scenarios {
  in_lab(() => {
    process = start_on_terminal()
    press(process, keystrokes(setup), "Reading 1 of 4")
    press(process, "99.6\rw\r", "Withdraw which weighing?")
    process.type_bytes([0xb7, 0x1b])
    scenarios.wait(1s)
    press(process, "-0.02\r", "Reading 2 of 4")
    process.type_bytes([0xb7, 3])
    expect process.wait_for_exit(5s) == 3 and not process.terminal_output().contains(not_utf8)
  })
}

// These tests are of the question that follows a pick in the menu that has a cursor.

test "the menu's closest match isn't withdrawn unless it's the one that was meant" with scenarios {
  row = good_row(10)
  (keys, question) =
    each(("r1", "Withdraw Reading 10: {row[18]} mg?"), ("n", "Withdraw Blank 1: {row[1]} mg?"))
  in_lab(() => {
    process = start_on_terminal("")
    press(process, keystrokes("{setup} {row.join(" ")}"), "Close the series?")
    press(process, "w\rr1\r", "Withdraw Reading 1: {row[0]} mg?")
    press(process, "y\r", "Reading 1: {row[0]} mg is withdrawn.")
    press(process, "w\r{keys}\r", question)
    press(process, "n\r{row[0]}\ry\ry\r", "The certificate is saved")
    expect process.terminal_output().count("is withdrawn.") == 1
    expect last_certificate().has("withdrawn=1")
  })
}

test "the question names the copies that would go, and Enter doesn't answer it" with scenarios {
  (code, question, count) = each(
    ("b1", "Withdraw Blank 1: -0.02 mg, and its copies Blank 2, Blank 3?", 3),
    ("b2", "Withdraw Blank 2: -0.02 mg, and its copy Blank 3?", 2),
    ("r1", "Withdraw Reading 1: 99.6 mg?", 1),
  )
  in_lab(() => {
    process = start_on_terminal()
    press(process, keystrokes(setup), "Reading 1 of 4")
    press(process, "99.6\r-0.02\r99.6\rs\rs\rs\rw\r{code}\r", question)
    process.type_text("\r")
    scenarios.wait(1s)
    expect not screen(process).contains("is withdrawn.")

    press(process, "y\r", "is withdrawn.")
    expect screen(process).count("is withdrawn.") == count
  })
}

test "on a terminal, the verdict of a piped report takes a plain line" with scenarios {
  (keys, exit_code) = each(("\ry\r", 0), ("n\r", 3))
  is_typed_ahead = each(false, true)
  in_lab(() => {
    process = start_on_terminal(has_piped_output: true)
    answers = keystrokes("{setup} {at_100}")
    press(process, if is_typed_ahead { answers + keys } else { answers }, "Confirm the verdict")
    if not is_typed_ahead { process.type_text(keys) }

    expect process.wait_for_exit(5s) == exit_code and process.stdout() == good_report()
    expect process.terminal_output().cut_text("Confirm").1?.contains("\u{1b}") == false
  })
}
