import ./samples { Sample, assess, assess_each, good_at_100, high_at_30 }

test "the report of a pipette that passes" {
  expect results(assess([99.6, 99.8, 99.7, 99.9], 0.02)) == """
    Pipette P-17, 100 µL, at 21.5 °C, 1013 hPa and 50% humidity

    Reading  Mass (mg)  Volume (µL)  Blank (mg)
          1    99.6000      99.9357     -0.0200
          2    99.8000     100.1363     -0.0200
          3    99.7000     100.0360     -0.0200
          4    99.9000     100.2366

    Z factor           1.003169 µL/mg
    Evaporation        0.0200 mg per reading
    Withdrawn          0 weighings
    Mean volume        100.0862 µL
    Systematic error   +0.087%, within the limit of ±0.8%
    Random error (CV)  0.130%, within the limit of 0.3%
    Verdict            PASS

    """
}

test "the report says which error failed" {
  too_little = results(assess([98, 98, 98, 98], 0))
  expect too_little.contains("-1.690%, OVER the limit of ±0.8%")
  expect too_little.contains("0.000%, within the limit of 0.3%")
  expect too_little.ends_with("FAIL\n")

  scattered = results(assess([99, 100.4, 99, 100.4], 0))
  expect scattered.contains("+0.016%, within the limit of ±0.8%")
  expect scattered.contains("0.811%, OVER the limit of 0.3%")
  expect scattered.ends_with("FAIL\n")
}

test "evaporation can decide the verdict either way" {
  expect assess([98.8, 98.8, 98.8, 98.8], 0).verdict() == :fail
  expect assess([98.8, 98.8, 98.8, 98.8], 0.1).verdict() == :pass
  expect assess([100.4, 100.4, 100.4, 100.4], 0).verdict() == :pass
  expect assess([100.4, 100.4, 100.4, 100.4], 0.1).verdict() == :fail
}

test "the report of a variable pipette that's over a limit at one volume" {
  expect results(assess_each([high_at_30(), good_at_100()])) == """
    Pipette P-17, 100 µL, at 21.5 °C, 1013 hPa and 50% humidity

    Test volume 1 of 2: 30 µL

    Reading  Mass (mg)  Volume (µL)  Blank (mg)
          1    30.6800      30.7973     -0.0200
          2    30.7000      30.8174     -0.0200
          3    30.6600      30.7772     -0.0200
          4    30.6904      30.8077

    Z factor           1.003169 µL/mg
    Evaporation        0.0200 mg per reading
    Withdrawn          0 weighings
    Mean volume        30.7999 µL
    Systematic error   +2.667%, OVER the limit of ±2.666%
    Random error (CV)  0.056%, within the limit of 1%

    Test volume 2 of 2: 100 µL

    Reading  Mass (mg)  Volume (µL)  Blank (mg)
          1    99.6000      99.9357     -0.0200
          2    99.8000     100.1363     -0.0200
          3    99.7000     100.0360     -0.0200
          4    99.9000     100.2366

    Z factor           1.003169 µL/mg
    Evaporation        0.0200 mg per reading
    Withdrawn          0 weighings
    Mean volume        100.0862 µL
    Systematic error   +0.087%, within the limit of ±0.8%
    Random error (CV)  0.130%, within the limit of 0.3%

    Test (µL)  Mean (µL)  Systematic (%)  CV (%)  Result
           30    30.7999          +2.667   0.056    OVER
          100   100.0862          +0.087   0.130  within

    Verdict  FAIL

    """
}

test "a volume whose random error alone is over its limit is OVER in the summary" {
  scattered = Sample { volume: 50, readings: [49.5, 50.1, 49.5, 50.1] }
  expect results(assess_each([good_at_100(), scattered]))
    .ends_with("       50    49.9779          -0.045   0.696    OVER\n\nVerdict  FAIL\n")
}
