// Checks, locks and adds to a file of certificates. Each kind of check has a file of its own.
import file_details
import io
import system { FsError }
import unix { FileInfo, Process }
import ./assessment { Kind }
import ./certificate { header }

const byte_order_mark = "\u{feff}"
const lock_wait = 10s  // How long a save waits for another run to finish with the file.

pub type Unusable = no_folder(file: Text, reason: FsError) | wrong_header(file: Text)

pub Unusable is Shown {
  fn text(self) -> LogLine {
    match self {
      :no_folder(file, reason) => "{file}: its folder can't be opened: {reason}"
      :wrong_header(file) => "{file}: its first line isn't the certificates' header"
    }
  }
}

// Fails unless the file is one that this kind's certificates belong in, or can become one.
pub fn check(file: Path, kind: Kind) {
  claim never uses files except [files.read]

  if file.display().ends_with("/") { fail io.error(file, :is_folder) }

  found = io.stat(file) else return check_folder(file)
  match found.kind {
    :folder => fail io.error(file, :is_folder)
    :file => check_header(io.open(file), kind)
    else => {}  // Reading a device or a named pipe could wait, or take another program's data.
  }
}

// The file is missing, but its name may be a link, and a save would create it where that leads.
fn check_folder(file: Path) {
  target = file_details.resolve_link(file) catch e {
    // A link into a missing folder is reported as denied too, whatever the permissions are.
    is_missing = e.reason is :denied and not is_link_really_denied(file)
    fail Unusable.no_folder(file.display(), if is_missing { :missing } else { e.reason })
  }

  // Unlike a stat of the folder, this is within limits that list only the file.
  if FileInfo.open_parent(target, :read) is :failed(reason) {
    fail Unusable.no_folder(file.display(), reason)
  }
}

// Whether the system would refuse to follow this link, wherever it leads. It does if the link's own
// folder is closed to us, or if another user put it in a folder such as /tmp.
fn is_link_really_denied(link: Path) -> Bool {
  :ok(folder) = FileInfo.open_parent(link, :read) else return true
  is_shared_folder(file_details.metadata_of(folder).mode)
    and file_details.metadata(link, follow: false)?.user != Process.user()
}

fn is_shared_folder(mode: Int) -> Bool {
  sticky_and_open_to_all = 0o1002
  (mode & sticky_and_open_to_all) == sticky_and_open_to_all
}

fn check_header(file: io.File, kind: Kind) {
  claim if succeeds {
    last io.File.read_at returned 0 or last starts_with_header(_, kind) returned true
  }

  var buffer = List.filled(byte_order_mark.size + header(kind).size + 1, u8(0))
  size = file.read_at(0, edit buffer)
  if size > 0 and not starts_with_header(buffer[..size], kind) {
    fail Unusable.wrong_header(file.name)
  }
}

// Spreadsheets and editors may add a byte order mark, and change or drop the line's end.
fn starts_with_header(start: [u8], kind: Kind) -> Bool {
  text = start.strip_prefix(byte_order_mark) else start
  rest = text.strip_prefix(header(kind).trim_end()) else return false
  rest.is_empty() or rest.starts_with("\n") or rest.starts_with("\r\n")
}

// Returns what has to come before a certificate: the header in an empty file, and a line end after
// a line that has none.
fn lead_in(log: io.Appender, kind: Kind) -> Text {
  if log.size == 0 { return header(kind) }

  last = log.file.read_exact(log.size - 1, 1) else fail log.file.error(:changed)
  if last == "\n".bytes { "" } else { "\n" }
}

// `log` holds the file's lock, so no other run comes between the check of the header and the lines.
fn add_to_file(edit log: io.Appender, kind: Kind, certificate: Str) {
  // The file is only ever added to, and gets just this certificate, under its own kind's header.
  claim never uses files except [files.read, io.Appender.add, io.Appender.sync]
  claim before io.Appender.add(_, added) {
    last check_header(checked, kind) returned _
      and checked.name == (old log).file.name
      and last lead_in(_, kind) returned lead
      and added == lead.bytes + certificate.bytes
  }

  claim if succeeds {
    io.Appender.add.calls.size == 1 and log.synced_size == log.size
  }

  check_header(log.file, kind)
  log.add(concat([lead_in(log, kind), certificate]))
  log.sync()
}

// A stream such as /dev/stdout has no first line to check, and gets the header each time.
fn add_to_stream(stream: Path, kind: Kind, certificate: Str) {
  io.append_lines(stream, certificate, header(kind), wait: lock_wait)
}

// Opens the file and takes its lock. Returns none if it turns out to be a stream in /dev.
fn lock_unless_stream(file: Path) -> io.Appender? {
  some(io.open_appender(file, wait: lock_wait)) catch e {
    if e.reason is :not_file and file.display().starts_with("/dev/") { none } else { fail e }
  }
}

pub fn save(file: Path, kind: Kind, certificate: Str) {
  // Just this certificate is saved, once, and in no other file.
  claim never uses files except [io.open_appender, add_to_file, io.append_lines]
  claim before io.open_appender(path, _, _, _) { path == file }
  claim before add_to_file(_, its_kind, lines) { its_kind == kind and lines == certificate }
  claim before io.append_lines(path, lines, first, _) {
    io.open_appender failed io.Error { reason: :not_file, .. }
      and file.display().starts_with("/dev/")
      and path == file
      and lines == certificate.bytes
      and first == header(kind).bytes
  }

  claim add_to_file.calls.size + io.append_lines.calls.size <= 1
  claim if succeeds { add_to_file returned _ or io.append_lines returned _ }

  var log = lock_unless_stream(file) else return add_to_stream(file, kind, certificate)
  add_to_file(edit log, kind, certificate)
}
