// A certificate, as a line of CSV for each test volume. Each kind of check has its own columns.
import time
import ./assessment { Check, Kind }
import ./report { short, standing }

// Each column's name is its heading. The verdict has to stay last, so that a line that a crash cut
// short has none.
table Column               | only_for: Kind? {
  time                     | none
  pipette                  | none
  nominal_ul               | none
  test                     | :variable
  tests                    | :variable
  test_ul                  | :variable
  temperature_c            | none
  pressure_hpa             | none
  humidity_percent         | none
  readings                 | none
  withdrawn                | none
  z_factor                 | none
  evaporation_mg           | none
  mean_ul                  | none
  systematic_percent       | none
  systematic_limit_percent | none
  cv_percent               | none
  cv_limit_percent         | none
  result                   | :variable
  verdict                  | none
}

fn columns(kind: Kind) -> List<Column> {
  Column.all.filter(column => column.only_for is none or column.only_for == kind)
}

pub fn header(kind: Kind) -> Text { "{columns(kind).map(column => column.name).join(",")}\n" }

fn cell(column: Column, check: Check, at: Size, now: Moment) -> Text {
  require at < check.assessments.size

  setup = check.setup
  assessment = check.assessments[at]
  accuracy = assessment.accuracy
  match column {
    :time => time.Timestamp.of(now).format_fixed(0)
    :pipette => setup.pipette
    :nominal_ul => short(setup.nominal)
    :test => "{at + 1}"
    :tests => "{check.assessments.size}"
    :test_ul => short(assessment.target.volume)
    :temperature_c => short(setup.conditions.temperature)
    :pressure_hpa => short(setup.conditions.pressure)
    :humidity_percent => short(setup.conditions.humidity)
    :readings => "{assessment.volumes.size}"
    :withdrawn => "{assessment.weighings.withdrawals}"
    :z_factor => "{assessment.z}"
    :evaporation_mg => "{assessment.evaporation}"
    :mean_ul => "{accuracy.mean}"
    :systematic_percent => "{accuracy.systematic}"
    :systematic_limit_percent => short(accuracy.limits.systematic)
    :cv_percent => "{accuracy.random}"
    :cv_limit_percent => short(accuracy.limits.random)
    :result => standing(assessment.is_within_limits())
    :verdict => check.verdict().word
  }
}

// Returns the cells of the line for one test volume.
fn cells(check: Check, at: Size, now: Moment) -> List<Text> {
  require at < check.assessments.size

  // Whatever this volume's own result, the last column is the whole pipette's verdict.
  claim result.size == if check.setup.kind() == :variable { 20 } else { 16 }
  claim result[result.size - 1] == check.verdict().word

  columns(check.setup.kind()).map(column => cell(column, check, at, now))
}

pub fn lines(check: Check, now: Moment) -> Text {
  var text = ""
  for at in 0..check.assessments.size { text.add("{cells(check, at, now).join(",")}\n") }
  text
}
