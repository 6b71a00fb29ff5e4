// A file of certificates, which is a CSV with a line for each test volume of each confirmed check.
// Each kind of check has a file of its own.
import file_details
import io
import system { FsError }
import time
import unix { FileInfo }
import ./assessment { Check, Kind }
import ./report { short, standing }

// The verdict has to stay last, so that a line that a crash cut short has none.
const fixed_header = "time,pipette,nominal_ul,temperature_c,pressure_hpa,humidity_percent,"
  + "readings,withdrawn,z_factor,evaporation_mg,mean_ul,"
  + "systematic_percent,systematic_limit_percent,cv_percent,cv_limit_percent,verdict\n"

const variable_header = "time,pipette,nominal_ul,test,tests,test_ul,"
  + "temperature_c,pressure_hpa,humidity_percent,"
  + "readings,withdrawn,z_factor,evaporation_mg,mean_ul,"
  + "systematic_percent,systematic_limit_percent,cv_percent,cv_limit_percent,result,verdict\n"

table header(kind: Kind) -> Str {
  :fixed    => fixed_header
  :variable => variable_header
}

const byte_order_mark = "\u{feff}"

// Returns the cells of the line for one test volume.
fn cells(check: Check, at: Size, now: Moment) -> List<Text> {
  require at < check.assessments.size

  // Whatever this volume's own result, the last column is the whole pipette's verdict.
  claim result.size == if check.setup.kind() == :variable { 20 } else { 16 }
  claim result[result.size - 1] == check.verdict().word

  setup = check.setup
  assessment = check.assessments[at]
  accuracy = assessment.accuracy
  is_variable = setup.kind() == :variable

  var row: List<Text> = [
    time.Timestamp.of(now).format_fixed(0),
    setup.pipette,
    short(setup.nominal),
  ]
  if is_variable {
    row.append(["{at + 1}", "{check.assessments.size}", short(assessment.target.volume)])
  }

  row.append([
    short(setup.conditions.temperature),
    short(setup.conditions.pressure),
    short(setup.conditions.humidity),
    "{assessment.volumes.size}",
    "{assessment.weighings.withdrawals}",
    "{assessment.z}",
    "{assessment.evaporation}",
    "{accuracy.mean}",
    "{accuracy.systematic}",
    short(accuracy.limits.systematic),
    "{accuracy.random}",
    short(accuracy.limits.random),
  ])
  if is_variable { row.push(standing(assessment.is_within_limits())) }
  row.push(check.verdict().word)
  row
}

pub fn lines(check: Check, now: Moment) -> Text {
  var text = ""
  for at in 0..check.assessments.size { text.add("{cells(check, at, now).join(",")}\n") }
  text
}

pub type Unusable = no_folder(file: Text, reason: FsError) | wrong_header(file: Text)

pub Unusable is Shown {
  fn text(self) -> LogLine {
    match self {
      :no_folder(file, reason) => "{file}: its folder can't be opened: {reason}"
      :wrong_header(file) => "{file}: its first line isn't the certificates' header"
    }
  }
}

// Fails unless the file is one that this kind's certificates belong in, or can become one.
pub fn check_file(file: Path, kind: Kind) {
  claim never uses files except [files.read]

  if file.display().ends_with("/") { fail io.error(file, :is_folder) }

  found = io.stat(file) else return check_folder(file)
  match found.kind {
    :folder => fail io.error(file, :is_folder)
    :file => check_header(file, kind)
    else => {}  // Reading a device or a named pipe could wait, or take another program's data.
  }
}

// The file is missing, but its name may be a link, and a save would create it where that leads.
fn check_folder(file: Path) {
  target = file_details.resolve_link(file) catch e {
    fail Unusable.no_folder(file.display(), e.reason)
  }

  // Unlike a stat of the folder, this is within limits that list only the file.
  if FileInfo.open_parent(target, :read) is :failed(reason) {
    fail Unusable.no_folder(file.display(), reason)
  }
}

fn check_header(file: Path, kind: Kind) {
  var buffer = List.filled(byte_order_mark.size + header(kind).size + 1, u8(0))
  size = io.open(file).read_at(0, edit buffer)
  if size > 0 and not starts_with_header(buffer[..size], kind) {
    fail Unusable.wrong_header(file.display())
  }
}

// Spreadsheets and editors may add a byte order mark, and change or drop the line's end.
fn starts_with_header(start: [u8], kind: Kind) -> Bool {
  text = start.strip_prefix(byte_order_mark) else start
  rest = text.strip_prefix(header(kind).trim_end()) else return false
  rest.is_empty() or rest.starts_with("\n") or rest.starts_with("\r\n")
}

// All of the lines go in under one lock, so that no other run's come between them.
pub fn save(file: Path, kind: Kind, certificate: Str) {
  // The file is only ever added to, and gets just this certificate.
  claim never uses files except [io.append_lines]
  claim before io.append_lines(path, lines, _, _) { path == file and lines == certificate.bytes }
  claim if succeeds {
    io.append_lines.calls.size == 1 and io.append_lines returned _
  }

  io.append_lines(file, certificate, header(kind), wait: 10s)
}
