// The file of certificates, which is a CSV with a line for each confirmed check.
import file_details
import io
import system { FsError }
import time
import unix { FileInfo }
import ./assessment { Check }
import ./report { short }

// The verdict has to stay last, so that a line that a crash cut short has none.
const header = "time,pipette,nominal_ul,temperature_c,pressure_hpa,humidity_percent,"
  + "readings,withdrawn,z_factor,evaporation_mg,mean_ul,"
  + "systematic_percent,systematic_limit_percent,cv_percent,cv_limit_percent,verdict\n"

const byte_order_mark = "\u{feff}"

pub fn line(check: Check, now: Moment) -> Text {
  setup = check.setup
  assessment = check.assessments[0]
  accuracy = assessment.accuracy
  cells: List<Text> = [
    time.Timestamp.of(now).format_fixed(0),
    setup.pipette,
    short(setup.nominal),
    short(setup.conditions.temperature),
    short(setup.conditions.pressure),
    short(setup.conditions.humidity),
    "{assessment.volumes.size}",
    "{assessment.weighings.withdrawals}",
    "{assessment.z}",
    "{assessment.evaporation}",
    "{accuracy.mean}",
    "{accuracy.systematic}",
    short(accuracy.limits.systematic),
    "{accuracy.random}",
    short(accuracy.limits.random),
    check.verdict().word,
  ]

  cells.join(",") + "\n"
}

pub type Unusable = no_folder(file: Text, reason: FsError) | wrong_header(file: Text)

pub Unusable is Shown {
  fn text(self) -> LogLine {
    match self {
      :no_folder(file, reason) => "{file}: its folder can't be opened: {reason}"
      :wrong_header(file) => "{file}: its first line isn't the certificates' header"
    }
  }
}

// Fails unless the file is one that certificates belong in, or can become one.
pub fn check_file(file: Path) {
  claim never uses files except [files.read]

  if file.display().ends_with("/") { fail io.error(file, :is_folder) }

  found = io.stat(file) else return check_folder(file)
  match found.kind {
    :folder => fail io.error(file, :is_folder)
    :file => check_header(file)
    else => {}  // Reading a device or a named pipe could wait, or take another program's data.
  }
}

// The file is missing, but its name may be a link, and a save would create it where that leads.
fn check_folder(file: Path) {
  target = file_details.resolve_link(file) catch e {
    fail Unusable.no_folder(file.display(), e.reason)
  }

  // Unlike a stat of the folder, this is within limits that list only the file.
  if FileInfo.open_parent(target, :read) is :failed(reason) {
    fail Unusable.no_folder(file.display(), reason)
  }
}

fn check_header(file: Path) {
  var buffer = List.filled(byte_order_mark.size + header.size + 1, u8(0))
  size = io.open(file).read_at(0, edit buffer)
  if size > 0 and not starts_with_header(buffer[..size]) {
    fail Unusable.wrong_header(file.display())
  }
}

// Spreadsheets and editors may add a byte order mark, and change or drop the line's end.
fn starts_with_header(start: [u8]) -> Bool {
  text = start.strip_prefix(byte_order_mark) else start
  rest = text.strip_prefix(header.trim_end()) else return false
  rest.is_empty() or rest.starts_with("\n") or rest.starts_with("\r\n")
}

pub fn save(file: Path, certificate: Str) {
  // The file is only ever added to, and gets just this certificate.
  claim never uses files except [io.append_lines]
  claim before io.append_lines(path, lines, _, _) { path == file and lines == certificate.bytes }
  claim if succeeds {
    io.append_lines.calls.size == 1 and io.append_lines returned _
  }

  io.append_lines(file, certificate, header, wait: 10s)
}
