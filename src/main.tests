// Whole checks of a pipette at one volume, which run the real main on a simulated machine. Each
// other subject has a file in scenes/, where lab.tests and outcome.tests have the helpers that they
// share.
import server/scenarios { read_file, run_command }
import ./scenes/lab { at_100, check_four, failing, lines, passing, setup }
import ./scenes/outcome { good_report }

pub fn in_lab(scene: fn()) { scenarios.run(main, autostart: false, scene) }

test "a good pipette passes, and a bad one fails" with scenarios {
  in_lab(() => {
    good = passing(:fixed).run()
    expect good.exit_code == 0 and good.stdout == good_report()

    low = failing(:fixed).run()
    expect low.exit_code == 1 and low.stdout.contains("FAIL")
  })
}

// These figures were worked out apart from the program.
const mountain_check = "M-2 1000 28.35 842.7 71 994.1 -0.11 995.32 -0.08 993.8 -0.1 994.9 y y"
const mountain_report = """

  Pipette M-2, 1000 µL, at 28.35 °C, 842.7 hPa and 71% humidity

  Reading  Mass (mg)  Volume (µL)  Blank (mg)
        1   994.1000     998.8983     -0.1100
        2   995.3200    1000.1240     -0.0800
        3   993.8000     998.5968     -0.1000
        4   994.9000     999.7020

  Z factor           1.004729 µL/mg
  Evaporation        0.0967 mg per reading
  Withdrawn          0 weighings
  Mean volume        999.3303 µL
  Systematic error   -0.067%, within the limit of ±0.8%
  Random error (CV)  0.071%, within the limit of 0.3%
  Verdict            PASS


  """

test "a check in a warm lab on a mountain" with scenarios {
  in_lab(() => {
    result = check_four(mountain_check)
    expect result.exit_code == 0 and result.stdout == mountain_report
  })
}

test "the report lists each blank, whether it's 0 or at its limit" with scenarios {
  in_lab(() => {
    result = check_four("P-17 100 21.5 1013 50 99.3 -1 99.5 0 99.4 -0.02 99.6 y y")
    expect result.exit_code == 0
    expect result.stdout == """

      Pipette P-17, 100 µL, at 21.5 °C, 1013 hPa and 50% humidity

      Reading  Mass (mg)  Volume (µL)  Blank (mg)
            1    99.3000      99.9558     -1.0000
            2    99.5000     100.1564      0.0000
            3    99.4000     100.0561     -0.0200
            4    99.6000     100.2567

      Z factor           1.003169 µL/mg
      Evaporation        0.3400 mg per reading
      Withdrawn          0 weighings
      Mean volume        100.1063 µL
      Systematic error   +0.107%, within the limit of ±0.8%
      Random error (CV)  0.130%, within the limit of 0.3%
      Verdict            PASS


      """
  })
}

test "a 2 µL pipette passes with a blank of 0.05 mg" with scenarios {
  in_lab(() => {
    result = check_four("P-2 2 20 1000 45 1.96 -0.05 1.95 -0.03 1.97 -0.04 1.94 y y")
    expect result.exit_code == 0
    expect result.stdout == """

      Pipette P-2, 2 µL, at 20 °C, 1000 hPa and 45% humidity

      Reading  Mass (mg)  Volume (µL)  Blank (mg)
            1     1.9600       2.0057     -0.0500
            2     1.9500       1.9956     -0.0300
            3     1.9700       2.0157     -0.0400
            4     1.9400       1.9856

      Z factor           1.002838 µL/mg
      Evaporation        0.0400 mg per reading
      Withdrawn          0 weighings
      Mean volume        2.0007 µL
      Systematic error   +0.033%, within the limit of ±2.5%
      Random error (CV)  0.648%, within the limit of 2%
      Verdict            PASS


      """
  })
}

test "a 1000 µL pipette passes with the usual ten readings" with scenarios {
  in_lab(() => {
    answers = "P-1000 1000 22.4 998.5 43 996.12 -0.03 997.05 -0.04 995.88 -0.03 996.71 -0.02 "
      + "996.4 -0.03 997.32 -0.05 995.97 -0.03 996.58 -0.04 996.23 -0.03 996.9 y y"
    result = run_command("", input: lines(answers))
    expect result.exit_code == 0 and result.stderr.contains("Reading 10 of 10")
    expect result.stdout == """

      Pipette P-1000, 1000 µL, at 22.4 °C, 998.5 hPa and 43% humidity

      Reading  Mass (mg)  Volume (µL)  Blank (mg)
            1   996.1200     999.4964     -0.0300
            2   997.0500    1000.4295     -0.0400
            3   995.8800     999.2556     -0.0300
            4   996.7100    1000.0884     -0.0200
            5   996.4000     999.7773     -0.0300
            6   997.3200    1000.7004     -0.0500
            7   995.9700     999.3459     -0.0300
            8   996.5800     999.9579     -0.0400
            9   996.2300     999.6068     -0.0300
           10   996.9000    1000.2790

      Z factor           1.003356 µL/mg
      Evaporation        0.0333 mg per reading
      Withdrawn          0 weighings
      Mean volume        999.8937 µL
      Systematic error   -0.011%, within the limit of ±0.8%
      Random error (CV)  0.049%, within the limit of 0.3%
      Verdict            PASS


      """
  })
}

test "a pipette fails on its random error alone" with scenarios {
  in_lab(() => {
    result = check_four("{setup} 99 -0.02 100.4 -0.02 99 -0.02 100.4 y y")
    expect result.exit_code == 1 and result.stderr.contains("Confirm the verdict FAIL")
    expect result.stdout == """

      Pipette P-17, 100 µL, at 21.5 °C, 1013 hPa and 50% humidity

      Reading  Mass (mg)  Volume (µL)  Blank (mg)
            1    99.0000      99.3338     -0.0200
            2   100.4000     100.7382     -0.0200
            3    99.0000      99.3338     -0.0200
            4   100.4000     100.7382

      Z factor           1.003169 µL/mg
      Evaporation        0.0200 mg per reading
      Withdrawn          0 weighings
      Mean volume        100.0360 µL
      Systematic error   +0.036%, within the limit of ±0.8%
      Random error (CV)  0.811%, OVER the limit of 0.3%
      Verdict            FAIL


      """
  })
}

test "a pipette that's exactly at its limit passes" with scenarios {
  in_lab(() => {
    result = check_four("{setup} 100.4816 0 100.4816 0 100.4816 0 100.4816 y y")
    expect result.exit_code == 0
    expect result.stdout == """

      Pipette P-17, 100 µL, at 21.5 °C, 1013 hPa and 50% humidity

      Reading  Mass (mg)  Volume (µL)  Blank (mg)
            1   100.4816     100.8000      0.0000
            2   100.4816     100.8000      0.0000
            3   100.4816     100.8000      0.0000
            4   100.4816     100.8000

      Z factor           1.003169 µL/mg
      Evaporation        0.0000 mg per reading
      Withdrawn          0 weighings
      Mean volume        100.8000 µL
      Systematic error   +0.800%, within the limit of ±0.8%
      Random error (CV)  0.000%, within the limit of 0.3%
      Verdict            PASS


      """
  })
}

test "a pipette that delivers nothing fails, with a random error of 0" with scenarios {
  in_lab(() => {
    result = check_four("P-5 5 20 1000 45 0 0 0 0 0 0 0 y y")
    expect result.exit_code == 1
    expect result.stdout == """

      Pipette P-5, 5 µL, at 20 °C, 1000 hPa and 45% humidity

      Reading  Mass (mg)  Volume (µL)  Blank (mg)
            1     0.0000       0.0000      0.0000
            2     0.0000       0.0000      0.0000
            3     0.0000       0.0000      0.0000
            4     0.0000       0.0000

      Z factor           1.002838 µL/mg
      Evaporation        0.0000 mg per reading
      Withdrawn          0 weighings
      Mean volume        0.0000 µL
      Systematic error   -100.000%, OVER the limit of ±2.5%
      Random error (CV)  0.000%, within the limit of 1.5%
      Verdict            FAIL


      """
  })
}

test "ten readings are required unless the command says otherwise" with scenarios {
  in_lab(() => {
    nine = "{setup}{" 99.7 0".repeat(9)}"
    expect run_command("", input: lines(nine)).exit_code == 3
    expect run_command("", input: lines("{nine} 99.7 y y")).exit_code == 0
    expect run_command("--readings {each(3, 101)}").exit_code == 2
  })
}

test "three readings are too few to ask for" with scenarios {
  in_lab(() => {
    result = run_command("--readings 3", input: lines("{setup} 99.6 -0.02 99.8 -0.02 99.7 y y"))
    expect result.exit_code == 2 and result.stdout == "" and result.stderr.contains("--readings")
  })
}

test "there's no verdict if the input ends early" with scenarios {
  answers = "{setup} {at_100} y".words().list()
  given = answers[..each(0..13)].join(" ")
  in_lab(() => {
    result = check_four(given)
    expect result.exit_code == 3 and result.stdout == ""

    // With no answers, the input is one empty line, which is refused as an ID.
    expect result.stderr.contains(if given == "" { "line 1 " } else { "stopped without saving" })
    expect read_file("certificates.csv") is none
  })
}
