// Reads what a check printed and saved, and says what to expect there.
import server/scenarios { CommandResult, read_file }
import ../assessment { Kind }
import ../report
import ../samples { assess }
import ./lab { passing }

// What was printed.

pub fn good_report() -> Text {
  "\n{report.results(assess([99.6, 99.8, 99.7, 99.9], 0.02))}\n"
}

// Returns a fixed check's report as it would be after this many withdrawals.
pub fn with_withdrawals(printed: Str, count: Int) -> Text {
  printed.replace("0 weighings", if count == 1 { "1 weighing" } else { "{count} weighings" })
}

// Returns the words that follow a label in a report, without the signs around their numbers.
pub fn shown(printed: Str, label: Str) -> List<Text> {
  line = printed.lines().first_where(line => line.starts_with(label)) else panic("no {label}")
  line.trim_prefix(label)
    .words()
    .map(word => Text(word.trim_chars(ascii_set("+%,")).trim_prefix("±")))
}

// Returns the words of each row in a report's table of volumes.
pub fn shown_rows(printed: Str) -> List<List<Text>> {
  printed.lines()
    .filter(line => line.starts_with(" "))
    .map(line => line.words().map(word => Text(word)))
}

pub fn number(word: Str) -> F64 { word.to_float() else panic("{word} isn't a number") }

// Returns each mass that the technician was told was taken.
pub fn taken(result: CommandResult) -> List<Text> {
  result.stderr.split_text("Taken as ").list()[1..].map(rest => Text(rest.cut_text(" mg.\n").0))
}

// Returns each weighing that the technician was told is withdrawn, as in "Blank 2: -0.9".
pub fn withdrawn(result: CommandResult) -> List<Text> {
  result.stderr.lines().filter_map(line => {
    words = (try line.strip_suffix(" mg is withdrawn.")).words().list()
    words.last_items(3).join(" ")
  })
}

// What was saved.

pub const variable_file = "variable-certificates.csv"

pub const header = "time,pipette,nominal_ul,temperature_c,pressure_hpa,humidity_percent,readings,"
  + "withdrawn,z_factor,evaporation_mg,mean_ul,systematic_percent,systematic_limit_percent,"
  + "cv_percent,cv_limit_percent,verdict"

pub const variable_header = "time,pipette,nominal_ul,test,tests,test_ul,temperature_c,pressure_hpa,"
  + "humidity_percent,readings,withdrawn,z_factor,evaporation_mg,mean_ul,systematic_percent,"
  + "systematic_limit_percent,cv_percent,cv_limit_percent,result,verdict"

pub table header_of(kind: Kind) -> Str {
  :fixed    => header
  :variable => variable_header
}

// Returns each line's pipette and verdict, starting with the header's.
pub fn certified(file: Str = "certificates.csv") -> List<Text> {
  (read_file(file) else "").lines().map(line => {
    cells = line.split(',').list()
    "{cells.get(1) else ""} {cells.get(15) else ""}"
  })
}

// Returns the cells of each line in the variable checks' file, apart from its header.
pub fn variable_rows() -> List<List<Text>> {
  saved = read_file(variable_file) else return []
  saved.lines()[1..].map(line => line.split(',').map(cell => Text(cell)))
}

// Returns each line's pipette, test volume, result and verdict.
pub fn variable_certified() -> List<Text> {
  variable_rows().map(cells => "{cells[1]} {cells[5]} {cells[18]} {cells[19]}")
}

// Returns the last certificate's cells as name=value, apart from its time.
pub fn last_certificate() -> List<Text> {
  rows = (read_file("certificates.csv") else "").lines().map(line => line.split(',').list())
  [names, .., cells] = rows else panic("there's no certificate")
  expect cells.size == names.size
  List.filled_by(names.size - 1, at => "{names[at + 1]}={cells[at + 1]}")
}

// Returns the same, as a reader would copy it from the printed report.
pub fn certificate_for(printed: Str) -> List<Text> {
  heading = shown(printed, "Pipette")
  systematic = shown(printed, "Systematic error")
  random = shown(printed, "Random error (CV)")
  [
    "pipette={heading[0]}",
    "nominal_ul={heading[1]}",
    "temperature_c={heading[4]}",
    "pressure_hpa={heading[6]}",
    "humidity_percent={heading[9]}",
    "readings={shown_rows(printed).size}",
    "withdrawn={shown(printed, "Withdrawn")[0]}",
    "z_factor={shown(printed, "Z factor")[0]}",
    "evaporation_mg={shown(printed, "Evaporation")[0]}",
    "mean_ul={shown(printed, "Mean volume")[0]}",
    "systematic_percent={systematic[0]}",
    "systematic_limit_percent={systematic[5]}",
    "cv_percent={random[0]}",
    "cv_limit_percent={random[5]}",
    "verdict={shown(printed, "Verdict")[0]}",
  ]
}

// A check that was stopped.

// Expects that a check of either kind was stopped by this line of its input, and saved nothing.
pub fn expect_stop_at(line_number: Int, result: CommandResult) {
  expect certified().is_empty() and read_file(variable_file) is none and result.exit_code == 3
  expect result.stderr.contains("line {line_number} ")
}

pub const wrong_header = "its first line isn't the certificates' header"

// Expects that a check stops before its first question, and names the file and the reason.
pub fn expect_refusal(file: Str, reason: Str) {
  before = scenarios.main_host().edit_disk(disk => copy disk.files)
  check = if file == "certificates.csv" { passing(:fixed) } else { passing(:fixed).saved_in(file) }
  result = check.run()
  expect scenarios.main_host().edit_disk(disk => copy disk.files) == before
  expect result.exit_code == 3 and result.stdout == ""
  expect not result.stderr.contains("Pipette ID")
  expect result.stderr.contains(file) and result.stderr.contains(reason)
}
