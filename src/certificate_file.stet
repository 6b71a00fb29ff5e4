// Checks, locks and adds to a file of certificates. Each kind of check has a file of its own.
import file_details
import io
import system { FsError }
import unix { FileInfo, Process }
import ./assessment { Kind }
import ./certificate { header }

const byte_order_mark = "\u{feff}"
const open_to_all = 0o1002  // The mode of a folder that's sticky, and that anyone can write.

pub type Unusable = no_folder(file: Text, reason: FsError) | wrong_header(file: Text)

pub Unusable is Shown {
  fn text(self) -> LogLine {
    match self {
      :no_folder(file, reason) => "{file}: its folder can't be opened: {reason}"
      :wrong_header(file) => "{file}: its first line isn't the certificates' header"
    }
  }
}

// Fails unless the file is one that this kind's certificates belong in, or can become one.
pub fn check(file: Path, kind: Kind) {
  claim never uses files except [files.read]

  if file.display().ends_with("/") { fail io.error(file, :is_folder) }

  found = io.stat(file) else return check_folder(file)
  match found.kind {
    :folder => fail io.error(file, :is_folder)
    :file => check_header(io.open(file), kind)
    else => {}  // Reading a device or a named pipe could wait, or take another program's data.
  }
}

// The file is missing, but its name may be a link, and a save would create it where that leads.
fn check_folder(file: Path) {
  target = file_details.resolve_link(file) catch e {
    // A link into a missing folder is reported as denied too, whatever the permissions are.
    is_missing = e.reason is :denied and not may_be_planted(file)
    fail Unusable.no_folder(file.display(), if is_missing { :missing } else { e.reason })
  }

  // Unlike a stat of the folder, this is within limits that list only the file.
  if FileInfo.open_parent(target, :read) is :failed(reason) {
    fail Unusable.no_folder(file.display(), reason)
  }
}

// A save really is denied another user's link in a folder such as /tmp.
fn may_be_planted(link: Path) -> Bool {
  :ok(folder) = FileInfo.open_parent(link, :read) else return true
  (file_details.metadata_of(folder).mode & open_to_all) == open_to_all
    and file_details.metadata(link, follow: false)?.user != Process.user()
}

fn check_header(file: io.File, kind: Kind) {
  claim if succeeds {
    last io.File.read_at returned 0 or last starts_with_header(_, kind) returned true
  }

  var buffer = List.filled(byte_order_mark.size + header(kind).size + 1, u8(0))
  size = file.read_at(0, edit buffer)
  if size > 0 and not starts_with_header(buffer[..size], kind) {
    fail Unusable.wrong_header(file.name)
  }
}

// Spreadsheets and editors may add a byte order mark, and change or drop the line's end.
fn starts_with_header(start: [u8], kind: Kind) -> Bool {
  text = start.strip_prefix(byte_order_mark) else start
  rest = text.strip_prefix(header(kind).trim_end()) else return false
  rest.is_empty() or rest.starts_with("\n") or rest.starts_with("\r\n")
}

// Returns what has to come before a certificate: the header in an empty file, and a line end after
// a line that has none.
fn lead_in(log: io.Appender, kind: Kind) -> Text {
  if log.size == 0 { return header(kind) }

  last = log.file.read_exact(log.size - 1, 1) else fail log.file.error(:changed)
  if last == "\n".bytes { "" } else { "\n" }
}

// `log` holds the file's lock, so no other run comes between the check of the header and the lines.
fn add_to_file(edit log: io.Appender, kind: Kind, certificate: Str) {
  // The file is only ever added to, and gets just this certificate, under its own kind's header.
  claim never uses files except [files.read, io.Appender.add, io.Appender.sync]
  claim before io.Appender.add(_, added) {
    last check_header(checked, kind) returned _
      and checked.name == (old log).file.name
      and last lead_in(_, kind) returned lead
      and added == lead.bytes + certificate.bytes
  }

  claim if succeeds {
    io.Appender.add.calls.size == 1 and log.synced_size == log.size
  }

  check_header(log.file, kind)
  log.add(concat([lead_in(log, kind), certificate]))
  log.sync()
}

pub fn save(file: Path, kind: Kind, certificate: Str) {
  // Just this certificate is saved, once, and in no other file.
  claim never uses files except [io.open_appender, add_to_file, io.append_lines]
  claim before io.open_appender(path, _, _, _) { path == file }
  claim before add_to_file(_, its_kind, lines) { its_kind == kind and lines == certificate }
  claim before io.append_lines(path, lines, first, _) {
    io.open_appender failed io.Error { reason: :not_file, .. }
      and file.display().starts_with("/dev/")
      and path == file
      and lines == certificate.bytes
      and first == header(kind).bytes
  }

  claim add_to_file.calls.size + io.append_lines.calls.size <= 1
  claim if succeeds { add_to_file returned _ or io.append_lines returned _ }

  var log = io.open_appender(file, wait: 10s) catch e {
    // A stream such as /dev/stdout has no first line to check, and gets the header each time.
    if e.reason is not :not_file or not file.display().starts_with("/dev/") { fail e }
    return io.append_lines(file, certificate, header(kind), wait: 10s)
  }

  add_to_file(edit log, kind, certificate)
}
