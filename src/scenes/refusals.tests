// Answers that are refused. They stop a piped check, and are asked for again at a terminal.
import server/scenarios { run_command }
import ../main { in_lab }
import ../report
import ../samples { assess }
import ./lab { at_10, at_100, check_four, check_variable, lines, setup, type_plainly }
import ./outcome { certified, expect_stop_at, good_report, number, shown, with_withdrawals }

test "no piped weighing is left out of a certificate" with scenarios {
  (answers, line_number) = each(
    ("{setup} 99.6 -0.02 99.8 -0.02 99.7 -0.02 99.9 -0.02 90 y y", 13),
    ("{setup} 99.6 0.02 90 -0.02 99.8 -0.02 99.7 -0.02 99.9 y y", 7),
    ("{setup} 98.5 -0.02 98.5 -2 98.5 -0.02 98.5 y y", 9),
    ("P-2 2 20 1000 45 1.96 -0.0501 -0.05 1.95 -0.03 1.97 -0.04 1.94 y y", 7),
  )
  in_lab(() => {
    result = check_four(answers)
    expect_stop_at(line_number, result)
    expect result.stdout == ""
  })
}

// This check meets every question but "Try again?". It leaves the menu twice, by an empty line.
const every_question = "{setup} 9.6 w r1 99.6 w  -0.02 99.8 -0.02 99.7 -0.02 99.9 n  y y"

// Returns that check's input, with a line that no question takes after this many of the others.
fn with_slip(after: Size) -> List<u8> {
  slip: List<u8> = each(copy "99,8".bytes, [0xff])
  answers = every_question.split(' ').map(answer => "{answer}\n")
  concat([answers[..after].join(""), slip, "\n", answers[after..].join("")])
}

test "a refused line stops a piped check, whichever question it answers" with scenarios {
  after = each(0..every_question.split(' ').count())
  input = with_slip(after)
  in_lab(() => expect_stop_at(after + 1, run_command("--readings 4", input)))
}

test "at a terminal, any question is asked again after a refused line" with scenarios {
  input = with_slip(each(0..every_question.split(' ').count()))
  in_lab(() => {
    result = type_plainly(input)
    expect result.exit_code == 0
    expect result.stdout == with_withdrawals(good_report(), 1)
  })
}

test "a piped answer that's refused gets its hint" with scenarios {
  (answers, hint) = each(
    ("", "Enter a serial number"),
    ("P-17 0", "Enter a number from 1 to 20000"),
    ("{setup} w", "There's nothing to withdraw yet."),
    ("{setup} -1", "Enter a mass from 0 to 100000"),
    ("{setup} 99.6 0.02", "Enter 0 or a loss"),
    ("{setup} 99.6 w r2", "Enter one of the codes"),
    ("{setup} 99.6 0 99.6 0 99.6 0 99.6 ", "Enter y to close the series"),
    ("{setup} 99.6 0 99.6 0 99.6 0 99.6 y w", "Enter y or n."),
  )
  in_lab(() => {
    result = check_four("{answers} {at_100} y")
    expect_stop_at(answers.split(' ').count(), result)
    expect result.stderr.contains(hint)
  })
}

test "a pressure in kPa stops a piped check" with scenarios {
  in_lab(() => {
    result = check_four("P-17 100 21.5 101.3 50 {at_100} y")
    expect_stop_at(4, result)
    expect result.stdout == ""
  })
}

test "piped lines may leave the menu, and those after the last answer are ignored" with scenarios {
  in_lab(() => {
    result = check_four("{setup} 98.5 -0.02 98.5 -0.2 98.5 w  -0.02 98.5 w b2 -0.02 y y extra")
    expect result.exit_code == 1 and certified() == ["pipette verdict", "P-17 FAIL"]
    expected = "\n{report.results(assess([98.5, 98.5, 98.5, 98.5], 0.02))}\n"
    expect result.stdout == with_withdrawals(expected, 1)
  })
}

test "at a terminal, a refused answer is asked for again, and doesn't count" with scenarios {
  typed =
    " P-17 0 100 70 21.5 101.3 1013 x 50 99,6 -1 99.6 0.02 -0.02 99.8 -0.02 99.7 -0.02  99.9 y y"
  in_lab(() => {
    result = type_plainly(lines(typed))
    expect result.exit_code == 0 and result.stdout == good_report()
    expect result.stderr.count("Enter ") - result.stderr.count("Enter w to withdraw") == 9
  })
}

test "spaces and CR LF do no harm" with scenarios {
  in_lab(() => {
    padded = lines("{setup} {at_100} y").replace("\n", " \r\n\t")
    result = run_command("--readings 4", input: padded)
    expect result.exit_code == 0 and result.stdout == good_report()
  })
}

// A blank that's over its limit.

test "a mistyped blank doesn't pass a bad pipette" with scenarios {
  mistyped = each("98.5 -0.02 98.5 -2 98.5 -0.02 98.5", "0 -99.7 0 -99.7 0 -99.7 0")
  in_lab(() => {
    result = check_four("{setup} {mistyped} y y")
    expect certified().is_empty() and result.exit_code == 3 and result.stdout == ""

    expect check_four("{setup} 98.5 -0.02 98.5 -0.02 98.5 -0.02 98.5 y y").exit_code == 1
  })
}

test "a blank may lose just what its pipette allows, and the hint says how much" with scenarios {
  (nominal, limit, over) = each(
    ("1", "0.05", "0.0501"),
    ("2", "0.05", "0.0501"),
    ("5.0099", "0.05", "0.0501"),
    ("5.01", "0.0501", "0.0502"),
    ("100", "1", "1.0001"),
    ("20000", "200", "200.0001"),
  )
  in_lab(() => {
    refused = check_four("P-17 {nominal} 21.5 1013 50 0 -{over}")
    expect refused.stderr.contains("Enter 0 or a loss of up to {limit} mg,")

    empty = check_four("P-17 {nominal} 21.5 1013 50 0{" -{limit} 0".repeat(3)} y y")
    expect number(shown(empty.stdout, "Evaporation")[0]) == number(limit)
    expect certified() == ["pipette verdict", "P-17 FAIL"]
  })
}

test "a blank's limit is that of its own test volume" with scenarios {
  in_lab(() => {
    result = check_variable("100 10", "{at_100} 10.35 -0.1 10.2 -0.1001 10.5 -0.02 10.37 y y")
    expect_stop_at(18, result)
    expect result.stdout == ""
    expect result.stderr.contains("Enter 0 or a loss of up to 0.1 mg,")

    expect check_variable("10 100", "{at_10} 98.7 -1 98.7 -1 98.7 -1 98.7 y y").exit_code == 0
  })
}
