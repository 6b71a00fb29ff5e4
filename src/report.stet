// The results, as the technician sees them.
import unicode
import ./accuracy { Percent }
import ./assessment { Assessment, Check, Setup }

// Prints a decimal as it would be typed, such as 21.5 for 21.50.
pub fn short<D: Decimal>(number: D) -> Text { number.text().without_trailing_zeros() }

fn signed(error: Percent) -> Text {
  if error > 0 { "+{error}" } else { "{error}" }
}

pub fn standing(is_ok: Bool) -> Text {
  if is_ok { "within" } else { "OVER" }
}

fn heading(setup: Setup) -> Text {
  conditions = setup.conditions
  "Pipette {setup.pipette}, {short(setup.nominal)} µL, at {short(conditions.temperature)} °C, "
    + "{short(conditions.pressure)} hPa and {short(conditions.humidity)}% humidity"
}

// Each blank is beside the reading that it follows, and is negative as it was typed.
fn volume_table(assessment: Assessment) -> Text {
  var rows: List<List<Text>> = [["Reading", "Mass (mg)", "Volume (µL)", "Blank (mg)"]]
  for at, mass in assessment.weighings.readings {
    var row: List<Text> = ["{at + 1}", "{mass}", "{assessment.volumes[at]}"]
    if assessment.weighings.blanks.get(at) is some(loss) { row.push("{-loss}") }
    rows.push(row)
  }

  unicode.format_table(rows, [:right, :right, :right, :right])
}

fn figures(assessment: Assessment) -> List<List<Text>> {
  accuracy = assessment.accuracy
  [
    ["Z factor", "{assessment.z} µL/mg"],
    ["Evaporation", "{assessment.evaporation} mg per reading"],
    ["Withdrawn", assessment.weighings.withdrawals.with_noun("weighing", "weighings")],
    ["Mean volume", "{accuracy.mean} µL"],
    [
      "Systematic error",
      "{signed(accuracy.systematic)}%, {standing(accuracy.is_systematic_ok())} "
        + "the limit of ±{short(accuracy.limits.systematic)}%",
    ],
    [
      "Random error (CV)",
      "{accuracy.random}%, {standing(accuracy.is_random_ok())} "
        + "the limit of {short(accuracy.limits.random)}%",
    ],
  ]
}

fn fixed_results(check: Check) -> Text {
  assessment = check.assessments[0]
  var rows = figures(assessment)
  rows.push(["Verdict", check.verdict().word])
  "{volume_table(assessment)}\n{unicode.format_table(rows, [])}"
}

fn summary(check: Check) -> Text {
  var rows: List<List<Text>> = [["Test (µL)", "Mean (µL)", "Systematic (%)", "CV (%)", "Result"]]
  for assessment in check.assessments {
    accuracy = assessment.accuracy
    rows.push([
      short(assessment.target.volume),
      "{accuracy.mean}",
      signed(accuracy.systematic),
      "{accuracy.random}",
      standing(assessment.is_within_limits()),
    ])
  }

  unicode.format_table(rows, [:right, :right, :right, :right, :right])
}

fn variable_results(check: Check) -> Text {
  var text = ""
  for at, assessment in check.assessments {
    volume = short(assessment.target.volume)
    text.add("Test volume {at + 1} of {check.assessments.size}: {volume} µL\n\n")
    text.add("{volume_table(assessment)}\n{unicode.format_table(figures(assessment), [])}\n")
  }

  "{text}{summary(check)}\nVerdict  {check.verdict().word}\n"
}

pub fn results(check: Check) -> Text {
  body = match check.setup.kind() {
    :fixed => fixed_results(check)
    :variable => variable_results(check)
  }

  "{heading(check.setup)}\n\n{body}"
}
