// A pipette that is checked at several volumes.
import server/scenarios { read_file, run_command }
import ../accuracy { Nominal }
import ../main { in_lab }
import ../report
import ../samples { assess_each, good_at_100, high_at_30 }
import ./lab {
  at_10, at_100, at_30, at_50, check_variable, keystrokes, lines, passing, press, screen,
  start_on_terminal, variable_input,
}
import ./outcome { expect_stop_at, variable_certified, variable_file, variable_rows }

test "a variable pipette passes at three volumes" with scenarios {
  in_lab(() => {
    result = check_variable("100 50 10", "{at_100} {at_50} {at_10} y")
    expect result.exit_code == 0 and read_file("certificates.csv") is none
    expect variable_certified()
      == ["P-17 100 within PASS", "P-17 50 within PASS", "P-17 10 within PASS"]
    expect result.stdout == """

      Pipette P-17, 100 µL, at 21.5 °C, 1013 hPa and 50% humidity

      Test volume 1 of 3: 100 µL

      Reading  Mass (mg)  Volume (µL)  Blank (mg)
            1    99.6000      99.9357     -0.0200
            2    99.8000     100.1363     -0.0200
            3    99.7000     100.0360     -0.0200
            4    99.9000     100.2366

      Z factor           1.003169 µL/mg
      Evaporation        0.0200 mg per reading
      Withdrawn          0 weighings
      Mean volume        100.0862 µL
      Systematic error   +0.087%, within the limit of ±0.8%
      Random error (CV)  0.130%, within the limit of 0.3%

      Test volume 2 of 3: 50 µL

      Reading  Mass (mg)  Volume (µL)  Blank (mg)
            1    50.3100      50.4928     -0.0200
            2    50.4200      50.6032     -0.0300
            3    50.3600      50.5430     -0.0200
            4    50.2800      50.4627

      Z factor           1.003169 µL/mg
      Evaporation        0.0233 mg per reading
      Withdrawn          0 weighings
      Mean volume        50.5254 µL
      Systematic error   +1.051%, within the limit of ±1.6%
      Random error (CV)  0.122%, within the limit of 0.6%

      Test volume 3 of 3: 10 µL

      Reading  Mass (mg)  Volume (µL)  Blank (mg)
            1    10.3500      10.3996     -0.0200
            2    10.2000      10.2491     -0.0100
            3    10.5000      10.5500     -0.0200
            4    10.3700      10.4196

      Z factor           1.003169 µL/mg
      Evaporation        0.0167 mg per reading
      Withdrawn          0 weighings
      Mean volume        10.4046 µL
      Systematic error   +4.046%, within the limit of ±8%
      Random error (CV)  1.185%, within the limit of 3%

      Test (µL)  Mean (µL)  Systematic (%)  CV (%)  Result
            100   100.0862          +0.087   0.130  within
             50    50.5254          +1.051   0.122  within
             10    10.4046          +4.046   1.185  within

      Verdict  PASS


      """
  })
}

test "a variable pipette that's over a limit at its first volume fails" with scenarios {
  in_lab(() => {
    result = check_variable("30 100", "{at_30} {at_100} y")
    expect result.exit_code == 1 and result.stderr.count("Confirm the verdict FAIL") == 1
    expect result.stdout == "\n{report.results(assess_each([high_at_30(), good_at_100()]))}\n"
    expect variable_certified() == ["P-17 30 OVER FAIL", "P-17 100 within FAIL"]
  })
}

test "a pipette that delivers nothing at its smallest volume fails" with scenarios {
  typed = "20 1000 45 1 0 1 0 1 0 1 y 0 -0.05 0 -0.05 0 -0.05 0 y y"
  in_lab(() => {
    result = run_command("--variable --readings 4", input: "P-1\n1\n1 0.1\n{lines(typed)}")
    expect result.exit_code == 1
    expect variable_certified() == ["P-1 1 within FAIL", "P-1 0.1 OVER FAIL"]
  })
}

test "test volumes that are refused stop a piped check, with a hint" with scenarios {
  (volumes, answers) = each(("50 10", "{at_50} {at_10}"), ("100 9.9999", "{at_100} {at_10}"))
  in_lab(() => {
    result = check_variable(volumes, "{answers} y")
    expect_stop_at(3, result)
    expect result.stdout == ""
    expect result.stderr.contains("Enter 2 to 5 different volumes from 10 to 100, including 100,")
  })
}

test "each series is told its volume, and each reading's question names it" with scenarios {
  in_lab(() => {
    asked = check_variable("10 100", "{at_10} {at_100} y").stderr
    (before, some(after)) = asked.cut_text("Series 2 of 2: set the pipette to 100 µL.\n")
      else panic("there's a second series")
    expect before.contains("Nominal volume (µL): Test volumes (µL): Water temperature")
    expect before.contains("Series 1 of 2: set the pipette to 10 µL.\nReading 1 of 4")
    expect before.count("Reading ") == 4 and before.count(" of 4 at 10 µL (mg)") == 4
    expect after.count("Reading ") == 4 and after.count(" of 4 at 100 µL (mg)") == 4
  })
}

test "a fixed check asks for no test volumes, and names none" with scenarios {
  in_lab(() => {
    asked = passing(:fixed).run().stderr
    expect asked.contains("Nominal volume (µL): Water temperature")
    expect asked.contains("mistyped weighing.\n\nReading 1 of 4 (mg): ")
    expect read_file(variable_file) is none
  })
}

test "no result is shown or saved until the last series is closed" with scenarios {
  answers = "{at_30} {at_100}".words().list()
  given = answers[..each(1..answers.size)].join(" ")
  in_lab(() => {
    result = check_variable("30 100", given)
    expect result.exit_code == 3 and result.stdout == "" and read_file(variable_file) is none
    expect not result.stderr.contains("OVER") and not result.stderr.contains("FAIL")
  })
}

test "each series needs ten readings unless the command says otherwise" with scenarios {
  in_lab(() => {
    full = "99.7{" 0 99.7".repeat(9)} y"
    nine = variable_input("100 10", "{full} 10{" 0 10".repeat(8)} y y")
    result = run_command("--variable", input: nine)
    expect_stop_at(44, result)
    expect result.stdout == ""

    ten = variable_input("100 10", "{full} 10{" 0 10".repeat(9)} y y")
    expect run_command("--variable", input: ten).exit_code == 0
  })
}

test "on a terminal, test volumes are asked for again, and the menu has only the open series"
    with scenarios {
  in_lab(() => {
    process = start_on_terminal("--variable --readings 4")
    press(process, "P-17\r100\r50 10\r", "Enter 2 to 5 different volumes")
    press(process, "100 10\r21.5\r1013\r50\r", "Reading 1 of 4 at 100 µL")
    press(process, keystrokes(at_100), "set the pipette to 10 µL")
    press(process, "99.9\rw\r", "> Reading 1")
    expect not screen(process).contains("Reading 4:")

    press(process, "\ry\r", "Reading 1: 99.9 mg is withdrawn.")
    press(process, keystrokes(at_10), "Confirm the verdict PASS")
    press(process, "y\r", "The certificate is saved in variable-certificates.csv.")
    expect process.wait_for_exit(5s) == 0
    expect variable_rows().map(cells => (cells[10], cells[13]))
      == [("0", "100.0862"), ("1", "10.4046")]
  })
}
