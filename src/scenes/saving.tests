// Confirming a verdict and saving its certificate.
import io
import time
import server/scenarios { becomes_true, read_file, set_disk_fault, start_command }
import ../main { in_lab }
import ./lab { at_10, at_100, check_four, check_variable, failing, lines, passing, setup }
import ./outcome {
  certificate_for, certified, expect_refusal, expect_stop_at, good_report, header, last_certificate,
  variable_certified, variable_file, variable_header, variable_rows, wrong_header,
}

test "each confirmed verdict adds a certificate" with scenarios {
  in_lab(() => {
    expect passing(:fixed).run().exit_code == 0
    expect failing(:fixed, "P-18").run().exit_code == 1
    expect failing(:fixed).saved_in("other.csv").run().exit_code == 1

    expect certified() == ["pipette verdict", "P-17 PASS", "P-18 FAIL"]
    expect certified("other.csv") == ["pipette verdict", "P-17 FAIL"]
  })
}

test "a certificate's time is when its verdict was confirmed" with scenarios {
  in_lab(() => {
    process = passing(:fixed).start_until_verdict()
    scenarios.wait(1h)
    confirmed = Clock.now()
    process.type_text("y\n")
    expect process.wait_for_exit(5s) == 0

    saved = (read_file("certificates.csv") else "").lines()[1]
    stamp = time.parse(saved.cut(',').0) else panic("it starts with a time")
    expect confirmed - 1s <= stamp <= confirmed + 1s
  })
}

test "a verdict that isn't confirmed isn't saved" with scenarios {
  (answer, message) =
    each(("n", "stopped without saving"), ("", "line 14 was refused"), ("w", "line 14 was refused"))
  in_lab(() => {
    result = check_four("{setup} {at_100} {answer}")
    expect result.exit_code == 3 and result.stdout == good_report()
    expect result.stderr.contains(message)
    expect read_file("certificates.csv") is none
  })
}

test "a variable verdict that isn't confirmed isn't saved" with scenarios {
  in_lab(() => {
    result = check_variable("100 10", "{at_100} {at_10} n")
    expect result.exit_code == 3 and read_file(variable_file) is none
  })
}

test "if the report can't be printed, its verdict isn't offered or saved" with scenarios {
  in_lab(() => {
    process = start_command("--readings 4", has_piped_output: true)
    process.close_output()
    process.type_text(lines("{setup} {at_100} y"))
    expect process.wait_for_exit(5s) == 3
    expect not process.stderr().contains("Confirm the verdict")
    expect read_file("certificates.csv") is none
  })
}

// A save that fails.

test "a save that fails shows the certificate, and can be given up" with scenarios {
  in_lab(() => {
    set_disk_fault(:full)
    result = check_four("{setup} {at_100} y n")
    expect result.exit_code == 3 and result.stderr.contains(",0.130,0.3,PASS")
    expect certified().is_empty()
  })
}

test "a piped answer that's refused after a failed save ends the tries" with scenarios {
  in_lab(() => {
    set_disk_fault(:full)
    result = check_four("{setup} {at_100} y oops y")
    expect_stop_at(15, result)
    expect result.stderr.count("couldn't be saved") == 1
  })
}

test "a save that fails can be tried again" with scenarios {
  in_lab(() => {
    set_disk_fault(:full)
    process = passing(:fixed).start_until_verdict()
    process.type_text("y\n")
    expect becomes_true(5s, () => process.stderr().contains("couldn't be saved"))

    set_disk_fault(:ok)
    process.type_text("y\n")
    expect process.wait_for_exit(5s) == 0
    expect certified() == ["pipette verdict", "P-17 PASS"]
  })
}

const failing_lines: List<Text> = [
  "P-17 100 within FAIL",
  "P-17 30 OVER FAIL",
  "P-17 10 within FAIL",
]

test "a variable save that fails shows every line, and a second try saves just those"
    with scenarios {
  in_lab(() => {
    set_disk_fault(:full)
    process = failing(:variable).start_until_verdict()
    process.type_text("y\n")
    expect becomes_true(5s, () => process.stderr().contains("Try again?"))
    offered = process.stderr().lines().filter_map(line => {
      if line.contains(",P-17,") { "{line}\n" } else { none }
    })

    scenarios.wait(1m)
    set_disk_fault(:ok)
    process.type_text("y\n")
    expect process.wait_for_exit(5s) == 1
    expect read_file(variable_file) == "{variable_header}\n{offered.join("")}"
    expect variable_certified() == failing_lines
  })
}

// A file that other checks use too.

// Holds the file's lock, as another run does while it saves.
fn while_locked<R: Owned>(scene: fn() -> R) -> R {
  scenarios.main_host().run_function(() => {
    _lock = io.lock("certificates.csv")
    scene()
  })
}

test "a file that's locked for ten seconds shows the line, and a second try saves it"
    with scenarios {
  in_lab(() => {
    expect failing(:fixed, "P-1").run().exit_code == 1
    before = read_file("certificates.csv") else panic("it was just saved")

    process = passing(:fixed).start_until_verdict()
    while_locked(() => {
      process.type_text("y\n")
      scenarios.wait(9.9s)
      expect not process.stderr().contains("couldn't be saved")
      scenarios.wait(200ms)
      expect process.stderr().contains("couldn't be saved") and process.stderr().contains("busy")
      expect process.stderr().contains("Try again?")
    })

    // Nothing is saved until the technician asks again, even once the file is free.
    expect process.wait_for_exit(1m) is none
    expect read_file("certificates.csv") == before

    process.type_text("y\n")
    expect process.wait_for_exit(5s) == 0
    line = process.stderr().lines().first_where(line => line.contains(",P-17,")) else ""
    expect read_file("certificates.csv") == "{before}{line}\n"
    expect last_certificate() == certificate_for(process.stdout())
  })
}

test "a file that's locked for less than ten seconds is waited for" with scenarios {
  in_lab(() => {
    process = passing(:fixed).start_until_verdict()
    while_locked(() => {
      process.type_text("y\n")
      expect process.wait_for_exit(9.5s) is none
    })

    expect process.wait_for_exit(5s) == 0
    expect not process.stderr().contains("couldn't be saved")
    expect certified() == ["pipette verdict", "P-17 PASS"]
  })
}

test "a file that stays locked can be tried again and again, and then given up" with scenarios {
  in_lab(() => {
    process = passing(:fixed).start_until_verdict()
    while_locked(() => {
      process.type_text("y\ny\ny\nn\n")
      expect process.wait_for_exit(1m) == 3
    })

    expect process.stderr().count(",0.130,0.3,PASS\n") == 3
    expect certified().is_empty()
  })
}

test "two benches can share a file" with scenarios {
  in_lab(
    () => scenarios.check_concurrent(
      "--readings 4",
      "--readings 4",
      busy: ["busy"],  // A save gives up if the file stays locked for ten seconds.
      first_input: passing(:fixed, "P-1").input(),
      second_input: passing(:fixed, "P-2").input(),
    )
  )
}

test "no other bench's lines come between those of a variable check" with scenarios {
  in_lab(
    () => scenarios.check_concurrent(
      "--variable --readings 4",
      "--variable --readings 4",
      busy: ["busy"],
      first_input: failing(:variable, "P-1").input(),
      second_input: passing(:variable).input(),
    )
  )
}

// A save that is cut short.

test "a crash or a failing disk harms no other certificate" with scenarios {
  in_lab(() => {
    expect failing(:fixed, "P-1").run().exit_code == 1
    before = read_file("certificates.csv") else panic("it was just saved")

    var exit_code: Int? = none
    simulate(() => { exit_code = passing(:fixed).run().exit_code })
    scenarios.power_loss()
    expect failing(:fixed, "P-3").run().exit_code == 1

    expect scenarios.read_file_bytes("certificates.csv")?.starts_with(before) == true
    expect certified().last() == "P-3 FAIL"
    if exit_code == 0 { expect certified().has("P-17 PASS") }
  })
}

test "a crash or a failing disk leaves no PASS for a variable pipette that failed" with scenarios {
  in_lab(() => {
    expect failing(:variable, "P-1").run().exit_code == 1
    before = read_file(variable_file) else panic("it was just saved")

    var exit_code: Int? = none
    simulate(() => { exit_code = failing(:variable).run().exit_code })
    scenarios.power_loss()

    after = scenarios.read_file_bytes(variable_file) else panic("it was saved before")
    expect after.starts_with(before) and not after.contains("PASS")
    if exit_code == 1 { expect variable_certified()[3..] == failing_lines }
  })
}

// The ID ends as a verdict does, and a cut can fall inside one of its characters.
test "a cut header is refused, and a cut line has no verdict and doesn't spoil the next"
    with scenarios {
  in_lab(() => {
    expect failing(:fixed, "Größe-BYPASS").run().exit_code == 1
    whole = scenarios.read_file_bytes("certificates.csv") else panic("it was just saved")

    for size in 1..whole.size - 1 {
      scenarios.write_file("certificates.csv", whole[..size])
      if size < header.size {
        expect_refusal("certificates.csv", wrong_header)
        continue
      }

      expect passing(:fixed).run().exit_code == 0

      after = scenarios.read_file_bytes("certificates.csv") else panic("it was just saved")
      expect after.starts_with(whole[..size])
      rows = after.utf8_lossy().lines().map(line => line.split(',').map(cell => Text(cell)))
      certificates = rows.filter(cells => cells.get(15) is some(last) and last is "PASS" | "FAIL")
      expect certificates.map(cells => (cells.size, cells[1])) == [(16, "P-17")]
    }
  })
}

// The pipette's first and last volumes are within their limits.
test "wherever a failed pipette's lines are cut, none says PASS or spoils the next" with scenarios {
  in_lab(() => {
    expect failing(:variable).run().exit_code == 1
    whole = read_file(variable_file) else panic("it was just saved")

    for size in variable_header.size..whole.size {
      scenarios.write_file(variable_file, whole[..size])
      expect passing(:variable, "P-2").run().exit_code == 0

      expect read_file(variable_file)?.starts_with(whole[..size]) == true
      passes = variable_rows().filter(cells => cells.any(cell => cell.contains("PASS")))
      expect passes.map(cells => "{cells.size} {cells[1]}") == ["20 P-2", "20 P-2"]
    }
  })
}
