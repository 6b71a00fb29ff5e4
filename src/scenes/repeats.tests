// Repeating a weighing with s. What a withdrawal does to the copies is in withdrawals.tests.
import server/scenarios
import ../main { in_lab }
import ./lab {
  at_100, check_four, check_row, check_variable, keystrokes, press, setup, start_on_terminal,
}
import ./outcome {
  certified, expect_stop_at, good_report, last_certificate, taken, with_withdrawals,
}

test "s repeats the last blank, again and again" with scenarios {
  in_lab(() => {
    result = check_four("{setup} 99.6 -0.02 99.8 s 99.7 s 99.9 y y")
    expect result.exit_code == 0 and result.stdout == good_report()
    expect taken(result) == ["-0.02", "-0.02"]
    expect result.stderr.count("at a blank your last blank, enter s.\n") == 1
  })
}

test "s and same may have capitals, and a pipette's ID can still be s" with scenarios {
  in_lab(() => {
    result = check_four("s 100 21.5 1013 50 98.50 0 S same 98.7 -0.03 SAME y y")
    expect result.exit_code == 1 and taken(result) == ["98.5", "0", "98.7"]
    expect result.stdout == """

      Pipette s, 100 µL, at 21.5 °C, 1013 hPa and 50% humidity

      Reading  Mass (mg)  Volume (µL)  Blank (mg)
            1    98.5000      98.8222      0.0000
            2    98.5000      98.8222      0.0000
            3    98.7000      99.0228     -0.0300
            4    98.7000      99.0228

      Z factor           1.003169 µL/mg
      Evaporation        0.0100 mg per reading
      Withdrawn          0 weighings
      Mean volume        98.9225 µL
      Systematic error   -1.078%, OVER the limit of ±0.8%
      Random error (CV)  0.118%, within the limit of 0.3%
      Verdict            FAIL


      """
  })
}

test "a reading that was just corrected is the last reading" with scenarios {
  in_lab(() => {
    result = check_four("{setup} 9.96 -0.02 99.8 w r1 99.6 s s -0.01 99.9 y y")
    expect result.exit_code == 0 and taken(result) == ["-0.02", "99.6"]
    expect result.stdout == """

      Pipette P-17, 100 µL, at 21.5 °C, 1013 hPa and 50% humidity

      Reading  Mass (mg)  Volume (µL)  Blank (mg)
            1    99.6000      99.9324     -0.0200
            2    99.8000     100.1330     -0.0200
            3    99.6000      99.9324     -0.0100
            4    99.9000     100.2333

      Z factor           1.003169 µL/mg
      Evaporation        0.0167 mg per reading
      Withdrawn          1 weighing
      Mean volume        100.0578 µL
      Systematic error   +0.058%, within the limit of ±0.8%
      Random error (CV)  0.151%, within the limit of 0.3%
      Verdict            PASS


      """
  })
}

test "a repeated mass is in the menu as a number, and can be withdrawn" with scenarios {
  in_lab(() => {
    result = check_four("{setup} 99.6 -0.02 s w r2 99.8 s s s 99.9 y y")
    expect result.exit_code == 0 and result.stderr.contains("  r2   Reading 2: 99.6 mg\n")
    expect result.stdout == """

      Pipette P-17, 100 µL, at 21.5 °C, 1013 hPa and 50% humidity

      Reading  Mass (mg)  Volume (µL)  Blank (mg)
            1    99.6000      99.9357     -0.0200
            2    99.8000     100.1363     -0.0200
            3    99.8000     100.1363     -0.0200
            4    99.9000     100.2366

      Z factor           1.003169 µL/mg
      Evaporation        0.0200 mg per reading
      Withdrawn          1 weighing
      Mean volume        100.1112 µL
      Systematic error   +0.112%, within the limit of ±0.8%
      Random error (CV)  0.127%, within the limit of 0.3%
      Verdict            PASS


      """
  })
}

test "s works in each series of a variable check" with scenarios {
  in_lab(() => {
    typed = "99.6 -0.03 99.8 s s s 99.9 y 10.35 -0.01 s s 10.5 -0.02 s y y"
    result = check_variable("100 10", typed)
    expect result.exit_code == 0
    expect taken(result) == ["-0.03", "99.8", "-0.03", "10.35", "-0.01", "10.5"]
    expect result.stdout == """

      Pipette P-17, 100 µL, at 21.5 °C, 1013 hPa and 50% humidity

      Test volume 1 of 2: 100 µL

      Reading  Mass (mg)  Volume (µL)  Blank (mg)
            1    99.6000      99.9457     -0.0300
            2    99.8000     100.1464     -0.0300
            3    99.8000     100.1464     -0.0300
            4    99.9000     100.2467

      Z factor           1.003169 µL/mg
      Evaporation        0.0300 mg per reading
      Withdrawn          0 weighings
      Mean volume        100.1213 µL
      Systematic error   +0.122%, within the limit of ±0.8%
      Random error (CV)  0.127%, within the limit of 0.3%

      Test volume 2 of 2: 10 µL

      Reading  Mass (mg)  Volume (µL)  Blank (mg)
            1    10.3500      10.3961     -0.0100
            2    10.3500      10.3961     -0.0100
            3    10.5000      10.5466     -0.0200
            4    10.5000      10.5466

      Z factor           1.003169 µL/mg
      Evaporation        0.0133 mg per reading
      Withdrawn          0 weighings
      Mean volume        10.4714 µL
      Systematic error   +4.714%, within the limit of ±8%
      Random error (CV)  0.830%, within the limit of 3%

      Test (µL)  Mean (µL)  Systematic (%)  CV (%)  Result
            100   100.1213          +0.122   0.127  within
             10    10.4714          +4.714   0.830  within

      Verdict  PASS


      """
  })
}

// A reading of 0 would be a valid blank, but it isn't taken for one.
test "s is refused before the first weighing of its kind" with scenarios {
  (answers, line_number) =
    each(("s 99.6 -0.02 99.8 -0.02 99.7 -0.02 99.9", 6), ("0 s 99.8 -0.02 99.7 -0.02 99.9", 7))
  in_lab(() => {
    result = check_four("{setup} {answers} y y")
    expect_stop_at(line_number, result)
    expect result.stdout == "" and result.stderr.contains("There's nothing to repeat.")
  })
}

test "s doesn't answer the question about closing the series" with scenarios {
  in_lab(() => {
    result = check_four("{setup} 99.6 -0.02 99.8 s 99.7 s 99.9 s y y")
    expect_stop_at(13, result)
    expect result.stdout == "" and result.stderr.contains("Enter y to close the series")
  })
}

test "s passes over a withdrawn weighing" with scenarios {
  (answers, in_full) = each(
    ("99.6 -0.02 9.98 w r2 s -0.02 99.7 0 99.9", "99.6 -0.02 99.6 -0.02 99.7 0 99.9"),
    ("99.6 -0.02 99.8 -0.2 w b2 s 99.7 0 99.9", "99.6 -0.02 99.8 -0.02 99.7 0 99.9"),
    ("99.6 -0.02 99.8 -0.02 99.7 0 999 n r4 s", "99.6 -0.02 99.8 -0.02 99.7 0 99.7"),
  )
  in_lab(() => {
    result = check_row(4, answers)
    expect result.exit_code == 0
    expect result.stdout == with_withdrawals(check_row(4, in_full).stdout, 1)
  })
}

test "s is refused once every weighing of its kind is withdrawn" with scenarios {
  (answers, line_number) = each(("9.96 w r1 s", 9), ("99.6 -0.2 w b1 s", 10), ("1 0 w r1 s", 10))
  in_lab(() => {
    result = check_four("{setup} {answers}")
    expect_stop_at(line_number, result)
    expect result.stderr.contains("There's nothing to repeat.")
  })
}

// A blank of 1 mg is allowed at 100 µL, but is ten times the limit at 10 µL.
test "s takes nothing from an earlier test volume" with scenarios {
  blank = each("-0.02", "-1")
  (answers, line_number) = each(("s -0.02", 15), ("10.35 s", 16))
  in_lab(() => {
    result = check_variable("100 10", "99.6 {blank} s s s s s y {answers} s s s s s y y")
    expect_stop_at(line_number, result)
    expect result.stdout == ""
    expect result.stderr.contains("There's nothing to repeat.")
  })
}

test "a certificate is the same whether its masses were repeated or typed" with scenarios {
  in_lab(() => {
    expect check_row(4, "99.6 -0.02 99.6 -0.02 99.7 -0.03 99.7").exit_code == 0
    typed = last_certificate()
    expect check_row(4, "99.6 -0.02 s s 99.7 -0.03 s").exit_code == 0
    expect certified().size == 3 and last_certificate() == typed
  })
}

test "on a terminal, s passes over a refused answer, and picks nothing in the menu" with scenarios {
  in_lab(() => {
    process = start_on_terminal()
    press(process, keystrokes(setup), "Reading 1 of 4")
    press(process, "s\r", "There's nothing to repeat.")
    press(process, "99.6\r-0.02\r-99.8\r", "Enter a mass from 0 to 100000")
    press(process, " Same \r", "Taken as 99.6 mg.")
    press(process, "-2\r", "Enter 0 or a loss of up to 1 mg")
    press(process, "s\r", "Taken as -0.02 mg.")
    press(process, "w\r", "Blank 2: -0.02 mg")
    press(process, "s\r", "")
    scenarios.wait(1s)
    press(process, "\u{1b}", "")
    scenarios.wait(1s)
    press(process, "s\rs\rs\ry\r", "Confirm the verdict PASS")
    press(process, "y\r", "The certificate is saved")
    expect process.wait_for_exit(5s) == 0
    expect last_certificate().has("mean_ul=99.9357") and last_certificate().has("withdrawn=0")
  })
}

test "at any other question, s is refused with that question's own hint" with scenarios {
  word = each("s", "same")
  (answers, hint) = each(
    ("P-17", "Enter a number from 1 to 20000"),
    ("P-17 100", "Enter a number from 0 to 40"),
    ("P-17 100 21.5", "Enter a number from 600 to 1100"),
    ("P-17 100 21.5 1013", "Enter a number from 0 to 100"),
    ("{setup} 99.6 w", "Enter one of the codes"),
    ("{setup} {at_100}", "Enter y or n."),
  )
  in_lab(() => {
    result = check_four("{answers} {word}")
    expect_stop_at(answers.words().count() + 1, result)
    expect result.stderr.contains(hint)
  })
}
