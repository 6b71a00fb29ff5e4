// A certificate, as a line of CSV for each test volume. Each kind of check has its own columns.
import time
import ./assessment { Check, Kind }
import ./report { short, standing }

// The verdict has to stay last, so that a line that a crash cut short has none.
const fixed_header = "time,pipette,nominal_ul,temperature_c,pressure_hpa,humidity_percent,"
  + "readings,withdrawn,z_factor,evaporation_mg,mean_ul,"
  + "systematic_percent,systematic_limit_percent,cv_percent,cv_limit_percent,verdict\n"

const variable_header = "time,pipette,nominal_ul,test,tests,test_ul,"
  + "temperature_c,pressure_hpa,humidity_percent,"
  + "readings,withdrawn,z_factor,evaporation_mg,mean_ul,"
  + "systematic_percent,systematic_limit_percent,cv_percent,cv_limit_percent,result,verdict\n"

pub table header(kind: Kind) -> Str {
  :fixed    => fixed_header
  :variable => variable_header
}

// Returns the cells of the line for one test volume.
fn cells(check: Check, at: Size, now: Moment) -> List<Text> {
  require at < check.assessments.size

  // Whatever this volume's own result, the last column is the whole pipette's verdict.
  claim result.size == if check.setup.kind() == :variable { 20 } else { 16 }
  claim result[result.size - 1] == check.verdict().word

  setup = check.setup
  assessment = check.assessments[at]
  accuracy = assessment.accuracy
  is_variable = setup.kind() == :variable

  var row: List<Text> = [
    time.Timestamp.of(now).format_fixed(0),
    setup.pipette,
    short(setup.nominal),
  ]
  if is_variable {
    row.append(["{at + 1}", "{check.assessments.size}", short(assessment.target.volume)])
  }

  row.append([
    short(setup.conditions.temperature),
    short(setup.conditions.pressure),
    short(setup.conditions.humidity),
    "{assessment.volumes.size}",
    "{assessment.weighings.withdrawals}",
    "{assessment.z}",
    "{assessment.evaporation}",
    "{accuracy.mean}",
    "{accuracy.systematic}",
    short(accuracy.limits.systematic),
    "{accuracy.random}",
    short(accuracy.limits.random),
  ])
  if is_variable { row.push(standing(assessment.is_within_limits())) }
  row.push(check.verdict().word)
  row
}

pub fn lines(check: Check, now: Moment) -> Text {
  var text = ""
  for at in 0..check.assessments.size { text.add("{cells(check, at, now).join(",")}\n") }
  text
}
