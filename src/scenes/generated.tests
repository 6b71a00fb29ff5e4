// Generated checks of both kinds. Each report is compared with the model in textbook.tests, and
// each certificate with its report.
import server/scenarios { CommandResult, run_command }
import ../accuracy { Nominal, TestVolume }
import ../conversion { Conditions, Microliters }
import ../main { in_lab }
import ../report
import ../textbook
import ./lab { lines }
import ./outcome {
  certificate_for, last_certificate, number, shown, shown_rows, variable_header, variable_rows,
}

// How far a delivery is from the volume that's set, in 0.01% of that volume, and how much a blank
// loses, in 255ths of its limit.
data Delivery { deviation: Deviation, loss: u8 }
type Deviation = Int where -300 <= it <= 300
type Deliveries = List<Delivery> where 4 <= it.size <= 12
type Withdrawals = Int where 0 <= it <= 3

// A series that's close enough to the volume that's set for either result to be likely.
data Bench { volume: TestVolume, conditions: Conditions, deliveries: Deliveries }

// A check of a pipette at just its nominal volume.
data FixedBench { nominal: Nominal, conditions: Conditions, deliveries: Deliveries }

fn FixedBench.series(self) -> Bench {
  Bench { volume: @nominal, conditions: @conditions, deliveries: @deliveries }
}

fn Bench.z_factor(self) -> F64 {
  textbook.z_factor(
    F64(@conditions.temperature),
    F64(@conditions.pressure),
    F64(@conditions.humidity),
  )
}

fn Bench.mass(self, share: Int) -> F64 {
  (F64(@volume) * F64(share) / @z_factor()).round() / 10_000.0
}

fn Bench.loss(self, delivery: Delivery) -> F64 {
  (textbook.max_loss(F64(@volume)) * 10_000.0 * F64(delivery.loss) / 255.0).floor() / 10_000.0
}

fn Bench.readings(self) -> List<F64> {
  @deliveries.map(delivery => {
    number((@mass(10_000 + delivery.deviation) - @loss(delivery)).to_fixed(4))
  })
}

fn Bench.losses(self) -> List<F64> { @deliveries[1..].map(delivery => @loss(delivery)) }

// Returns the series' answers. The first reading is mistyped and withdrawn this many times.
fn Bench.answers(self, withdrawals: Withdrawals) -> Text {
  var typed = "1 w r1 ".repeat(withdrawals)
  losses = @losses()
  for at, reading in @readings() {
    typed += "{reading.to_fixed(4)} "
    if at < losses.size { typed += "-{losses[at].to_fixed(4)} " }
  }

  "{typed}y"
}

fn Conditions.answers(self) -> Text { "{@temperature} {@pressure} {@humidity}" }

fn FixedBench.run(self, withdrawals: Withdrawals = 0) -> CommandResult {
  typed = "P-17 {@nominal} {@conditions.answers()} {@series().answers(withdrawals)} y"
  run_command("--readings {@deliveries.size}", input: lines(typed))
}

// Checks the heading and one series of a report, and returns whether both errors are within their
// limits. Each figure is compared with what the model makes of those before it, so the tolerances
// are just the report's rounding.
fn expect_textbook_series(
  printed: Str,
  bench: Bench,
  nominal: Nominal,
  limits: (F64, F64),
) -> Bool {
  heading = shown(printed, "Pipette")
  expect number(heading[1]) == F64(nominal)
  expect number(heading[4]) == F64(bench.conditions.temperature)
  expect number(heading[6]) == F64(bench.conditions.pressure)
  expect number(heading[9]) == F64(bench.conditions.humidity)

  z = number(shown(printed, "Z factor")[0])
  evaporation = number(shown(printed, "Evaporation")[0])
  expect z.is_near(bench.z_factor(), textbook.z_tolerance)
  expect evaporation.is_near(textbook.mean(bench.losses()), 0.000051)

  rows = shown_rows(printed)
  expect rows.map(row => number(row[1])) == bench.readings()
  expect rows.filter_map(row => row.get(3).map(blank => -number(blank))) == bench.losses()
  expect rows[rows.size - 1].size == 3
  volumes = rows.map(row => number(row[2]))
  for at, reading in bench.readings() {
    expect volumes[at].is_near((reading + evaporation) * z, 0.000051)
  }

  expect number(shown(printed, "Mean volume")[0]).is_near(textbook.mean(volumes), 0.000051)

  systematic = shown(printed, "Systematic error")
  random = shown(printed, "Random error (CV)")
  exact = textbook.systematic_error(volumes, F64(bench.volume))
  expect number(systematic[0]).is_near(exact + if exact < 0.0 { -0.0005 } else { 0.0005 }, 0.000501)
  expect number(random[0]).is_near(textbook.random_error(volumes) + 0.0005, 0.000501)
  expect (number(systematic[5]), number(random[5])) == limits

  is_true = number(systematic[0]).abs() <= number(systematic[5])
  is_precise = number(random[0]) <= number(random[5])
  expect (systematic[1] == "within") == is_true and (random[1] == "within") == is_precise
  is_true and is_precise
}

fn expect_verdict(result: CommandResult, passes: Bool) {
  if passes {
    expect shown(result.stdout, "Verdict") == ["PASS"] and result.exit_code == 0
  } else {
    expect shown(result.stdout, "Verdict") == ["FAIL"] and result.exit_code == 1
  }
}

test "the report of any check agrees with the textbook" (bench: FixedBench) with scenarios {
  in_lab(() => {
    result = bench.run()
    limits = textbook.limits(F64(bench.nominal))
    passes = expect_textbook_series(result.stdout, bench.series(), bench.nominal, limits)
    expect_verdict(result, passes)
  })
}

test "any certificate says what its report showed" (bench: FixedBench, withdrawals: Withdrawals)
    with scenarios {
  in_lab(() => {
    result = bench.run(withdrawals)
    expect last_certificate() == certificate_for(result.stdout)
    expect last_certificate().has("withdrawn={withdrawals}")
    expect result.stderr.contains("Confirm the verdict {shown(result.stdout, "Verdict")[0]},")
  })
}

// A variable pipette.

// A test volume in 0.1% of the nominal volume, and how far its deliveries are off.
data Trial { share: Share, deliveries: [Delivery; 5], calm: u8, withdrawals: Withdrawals }
type Share = Int where 100 <= it <= 999
type OtherTrials = List<Trial> where 1 <= it.size <= 4

// `full` is the trial at the nominal volume, and `full_at` picks its place among the others.
data VariableBench {
  nominal: Nominal,
  conditions: Conditions,
  full: Trial,
  full_at: u8,
  others: OtherTrials,
}

// Most trials have their deviations shrunk, or few checks would pass at every volume.
fn VariableBench.series(self, trial: Trial, share: Int) -> Bench {
  deliveries = trial.deliveries.map(delivery => {
    Delivery { ..delivery, deviation: delivery.deviation / (1 + Int(trial.calm % 16)) }
  })

  volume = Microliters.units((@nominal.units * share).ceil_div(1000))
  Bench { volume, conditions: @conditions, deliveries }
}

// Returns each series, with its count of withdrawals.
fn VariableBench.plan(self) -> List<(Bench, Withdrawals)> {
  var plan = List<(Bench, Withdrawals)>()
  for trial in @others {
    bench = @series(trial, trial.share)
    if plan.all(other => other.0.volume != bench.volume) { plan.push((bench, trial.withdrawals)) }
  }

  plan.insert(Int(@full_at) % (plan.size + 1), (@series(@full, 1000), @full.withdrawals))
  plan
}

test "any variable check agrees with the textbook, and its certificate with its report" (
  pipette: VariableBench,
) with scenarios {
  plan = pipette.plan()
  volumes = plan.map(((bench, _)) => "{bench.volume}").join(" ")
  typed = plan.map(((bench, withdrawals)) => bench.answers(withdrawals)).join(" ")
  input = "P-17\n{pipette.nominal}\n{volumes}\n{lines("{pipette.conditions.answers()} {typed} y")}"
  in_lab(() => {
    result = run_command("--variable --readings 5", input)
    (series, some(summary)) = result.stdout.cut_text("Test (µL)") else panic("there's a summary")
    parts = series.split_text("Test volume ").list()
    summary_rows = summary.lines()[1..].map(line => line.words().map(word => Text(word)))
    verdict = shown(summary, "Verdict")[0]
    names = variable_header.split(',').list()
    saved = variable_rows()
    expect parts.size == plan.size + 1 and saved.size == plan.size

    var passes = true
    for at, (bench, withdrawals) in plan {
      volume = report.short(bench.volume)
      expect parts[at + 1].starts_with("{at + 1} of {plan.size}: {volume} µL\n")

      // This reads as the report of a fixed check does.
      printed = "{parts[0]}{parts[at + 1].trim_end()}\nVerdict {verdict}"
      limits = textbook.scaled_limits(F64(pipette.nominal), F64(bench.volume))
      is_within = expect_textbook_series(printed, bench, pipette.nominal, limits)
      passes = passes and is_within
      standing = if is_within { "within" } else { "OVER" }
      expect shown(printed, "Withdrawn")[0] == "{withdrawals}"
      expect summary_rows[at].map(word => Text(word.trim_prefix("+"))) == [
        volume,
        shown(printed, "Mean volume")[0],
        shown(printed, "Systematic error")[0],
        shown(printed, "Random error (CV)")[0],
        standing,
      ]

      own: List<Text> = [
        "time={saved[0][0]}",
        "test={at + 1}",
        "tests={plan.size}",
        "test_ul={volume}",
        "result={standing}",
      ]
      cells = List.filled_by(saved[at].size, i => "{names[i]}={saved[at][i]}")
      expect cells.sorted() == (certificate_for(printed) + own).sorted()
    }

    expect_verdict(result, passes)
  })
}
