// Which files can take a certificate, both before the first question and at each save.
import file_details
import io
import sim
import server/scenarios { HostProcess, becomes_true, read_file, run_command }
import ../assessment { Kind }
import ../main { in_lab }
import ./lab { at_10, at_100, at_50, check_variable, failing, lines, passing, setup }
import ./outcome {
  certified, expect_refusal, header, header_of, variable_file, variable_header, wrong_header,
}

test "a certificate isn't added to some other file" with scenarios {
  in_lab(() => {
    scenarios.write_file("stock.csv", "item,count\ntips,960\n")
    expect_refusal("stock.csv", wrong_header)
  })
}

test "each kind of check refuses the other kind's file" with scenarios {
  in_lab(() => {
    expect passing(:fixed).saved_in("bench-2.csv").run().exit_code == 0
    before = read_file("bench-2.csv")
    result = check_variable("100 50 10", "{at_100} {at_50} {at_10} y", "--certificates bench-2.csv")
    expect result.exit_code == 3 and result.stdout == "" and read_file("bench-2.csv") == before
    expect result.stderr.contains("\"bench-2.csv\": {wrong_header}")
    expect not result.stderr.contains("Pipette ID")

    expect failing(:variable).run().exit_code == 1
    expect_refusal(variable_file, wrong_header)
  })
}

test "a spreadsheet's file is added to" with scenarios {
  before = "\u{feff}{header}\r\n"
    + "2027-01-05T09:30:00Z,P-17,100,21.5,1013,50,4,0,1.003169,0.0200,100.0862,0.087,0.8,0.130,0.3,"
    + "PASS\r\n"
  in_lab(() => {
    scenarios.write_file("certificates.csv", before)
    expect failing(:fixed).run().exit_code == 1
    expect certified() == ["pipette verdict", "P-17 PASS", "P-17 FAIL"]
  })
}

test "a variable check adds to the file that's named, as a spreadsheet left it" with scenarios {
  before = each("", variable_header, "\u{feff}{variable_header}\r\n")
  in_lab(() => {
    scenarios.write_file("lab.csv", before)
    expect failing(:variable).saved_in("lab.csv").run().exit_code == 1
    saved = (read_file("lab.csv") else "").trim_prefix("\u{feff}").lines().map(line => Text(line))
    expect saved.size == 4 and saved[0] == variable_header and read_file(variable_file) is none
  })
}

// What may have happened to a file's header.
type Damage = intact | cut(u8) | changed(at: u8, to: u8) | longer(u8) | utf16 | replaced(List<u8>)

fn Damage.header(self, intact: Str = header) -> List<u8> {
  var bytes = copy intact.bytes
  match self {
    :intact => {}
    :cut(size) => bytes.truncate(size)
    :changed(at, to) => bytes[Int(at) % bytes.size] = to
    :longer(byte) => bytes.push(byte)
    :utf16 => bytes = concat([[0xff, 0xfe], intact.bytes.flat_map(byte => [byte, 0])])
    :replaced(other) => bytes = other
  }

  bytes
}

test "a file takes a certificate just if it's empty or its first line is the header" (
  damage: Damage,
  has_mark: Bool,
  rest: List<u8>,
) with scenarios {
  mark = if has_mark { "\u{feff}" } else { "" }
  ending = each([], concat(["\n", rest]), concat(["\r\n", rest]), concat(["\r", rest]))
  before = concat([mark, damage.header(), ending])
  first_line = before.utf8_lossy().lines().first() else ""
  in_lab(() => {
    scenarios.write_file("certificates.csv", before)
    if not before.is_empty() and first_line.trim_prefix("\u{feff}") != header {
      return expect_refusal("certificates.csv", wrong_header)
    }

    expect passing(:fixed).run().exit_code == 0
    after = scenarios.read_file_bytes("certificates.csv") else panic("it was just saved")
    expect after.starts_with(before)
    rows = after.utf8_lossy().lines()
    expect rows[0].trim_prefix("\u{feff}") == header
    expect rows[rows.size - 1].split(',').count() == 16 and after.ends_with(",PASS\n")
  })
}

test "a wrong folder is noticed before the first question" with scenarios {
  in_lab(() => expect_refusal("missing/bench-2.csv", "its folder can't be opened"))
}

test "a name that can't be a file of certificates is refused" with scenarios {
  (file, reason) = each(
    ("lab", "it's a folder"),
    ("lab/", "it's a folder"),
    ("missing/", "it's a folder"),
    ("lab/missing/a.csv", "its folder can't be opened"),
    ("lab/notes.txt/a.csv", "its folder can't be opened"),
    ("share.csv", "its folder can't be opened: no such file or folder"),
    ("open/mine.csv", "its folder can't be opened: no such file or folder"),
    ("lab/private.csv", "denied"),
    ("lab/private-empty.csv", "denied"),
  )
  in_lab(() => {
    scenarios.write_file("lab/notes.txt", "")
    scenarios.write_file("lab/private.csv", "{header}\n")
    scenarios.write_file("lab/private-empty.csv", "")
    scenarios.main_host().run_function(() => {
      file_details.chmod("lab/private.csv", 0o200)
      file_details.chmod("lab/private-empty.csv", 0o200)
      file_details.make_symlink("unmounted/a.csv", "share.csv")
      io.make_folders("open")
      file_details.chmod("open", 0o1777)
      file_details.make_symlink("unmounted/a.csv", "open/mine.csv")
    })

    expect_refusal(file, reason)
  })
}

test "a missing file is made only by a save, and a link leads to it" with scenarios {
  file = each("lab/new.csv", "link.csv")
  check = passing(:fixed).saved_in(file)
  in_lab(() => {
    scenarios.write_file("lab/notes.txt", "")
    scenarios.main_host().run_function(() => file_details.make_symlink("lab/new.csv", "link.csv"))
    expect run_command(check.options, input: lines(setup)).stderr.contains("Reading 1 of 4")
    expect read_file("lab/new.csv") is none

    expect check.run().exit_code == 0
    expect certified("lab/new.csv") == ["pipette verdict", "P-17 PASS"]
  })
}

// A file that changes during a check.

// Expects that each of two tries is refused, with the reason and the lines, and changes nothing.
fn expect_refused_saves(process: HostProcess) {
  before = scenarios.read_file_bytes("lab.csv")
  process.type_text("y\ny\n")
  expect becomes_true(5s, () => process.stderr().count("Try again?") == 2)
  expect process.stderr().count("couldn't be saved: \"lab.csv\": {wrong_header}\n2") == 2
  expect scenarios.read_file_bytes("lab.csv") == before
}

test "if both kinds of check start on one new file, the second to save is refused" with scenarios {
  (first_kind, second_kind): (Kind, Kind) = each((:fixed, :variable), (:variable, :fixed))
  in_lab(() => {
    first = failing(first_kind).saved_in("lab.csv").start_until_verdict()
    second = failing(second_kind).saved_in("lab.csv").start_until_verdict()
    first.type_text("y\n")
    expect first.wait_for_exit(5s) == 1

    expect_refused_saves(second)
    second.type_text("n\n")
    expect second.wait_for_exit(5s) == 3
  })
}

test "a file that's replaced during a check is refused until it's put right" with scenarios {
  in_lab(() => {
    process = failing(:fixed).saved_in("lab.csv").start_until_verdict()
    scenarios.write_file("lab.csv", "item,count\ntips,960\n")
    expect_refused_saves(process)

    scenarios.write_file("lab.csv", "{header}\n")
    process.type_text("y\n")
    expect process.wait_for_exit(5s) == 1
    expect certified("lab.csv") == ["pipette verdict", "P-17 FAIL"]
  })
}

test "a save refuses just the files that would be refused at the start" (
  kind: Kind,
  found: Kind,
  damage: Damage,
  has_mark: Bool,
) with scenarios {
  mark = if has_mark { "\u{feff}" } else { "" }
  contents = concat([mark, damage.header(header_of(found)), each("", "\n", "\r\nP-1,")])
  in_lab(() => {
    process = failing(kind).saved_in("lab.csv").start_until_verdict()
    scenarios.write_file("lab.csv", contents)
    if failing(kind).saved_in("lab.csv").run().exit_code == 3 {
      return expect_refused_saves(process)
    }

    expected = read_file("lab.csv") else panic("it was just saved")
    scenarios.write_file("lab.csv", contents)
    process.type_text("y\n")
    expect process.wait_for_exit(5s) == 1
    expect read_file("lab.csv")?.lines().size == expected.lines().size
  })
}

// Expects that the file has nothing but whole certificates of one kind, under their own header.
fn expect_only(kind: Kind) {
  saved = read_file("lab.csv") else panic("it was just saved")
  rows = saved.lines()
  expect rows[0] == header_of(kind) and rows.size == if kind == :fixed { 2 } else { 4 }
  expect rows[1..].all(row => row.count(",") == rows[0].count(",") and row.ends_with(",FAIL"))
}

const last_file_operation = 40

test "whenever the other kind saves, only one of the two gets the file" with scenarios {
  (kind, other): (Kind, Kind) = each((:fixed, :variable), (:variable, :fixed))
  operation = each(1..=last_file_operation)
  in_lab(() => {
    (first, second) = sim.pause_at_file_operation(
      operation,
      1m,
      () => failing(kind).saved_in("lab.csv").run(),
      _ => failing(other).saved_in("lab.csv").run(),
    )
    if operation == last_file_operation { expect second is none }

    other_code = second?.exit_code else 3
    expect (first.exit_code, other_code) is (1, 3) | (3, 1)
    expect_only(if first.exit_code == 1 { kind } else { other })
  })
}

test "whenever another CSV takes the file's place, it's left untouched" with scenarios {
  stock = "item,count\ntips,960\n"
  is_new = each(true, false)
  operation = each(1..=last_file_operation)
  in_lab(() => {
    scenarios.write_file("stock.csv", stock)
    if not is_new {
      expect failing(:fixed).saved_in("lab.csv").run().exit_code == 1
    }

    (_, replaced) = sim.pause_at_file_operation(
      operation,
      1m,
      () => failing(:fixed).saved_in("lab.csv").run(),
      _ => scenarios.main_host().run_function(() => io.rename("stock.csv", "lab.csv")),
    )
    if operation == last_file_operation { expect replaced is none }
    if replaced is not none { expect read_file("lab.csv") == stock }
  })
}
