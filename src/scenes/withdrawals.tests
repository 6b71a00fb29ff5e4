// Withdrawing a weighing and its copies.
import extra/tui
import server/scenarios { HostProcess, becomes_true, read_file, run_command }
import ../main { in_lab }
import ./lab {
  at_10, at_100, check_four, check_row, check_variable, code_at, good_row, keystrokes, lines,
  mistyped_at, name_at, press, screen, setup, start_on_terminal, type_plainly,
}
import ./outcome {
  certified, expect_stop_at, good_report, last_certificate, number, shown_rows, variable_certified,
  variable_file, variable_header, variable_rows, with_withdrawals, withdrawn,
}

test "a withdrawn weighing changes nothing but the count of withdrawals" with scenarios {
  mistyped = each(
    "996 w r1 99.6 -0.02 99.8 -0.02 99.7 -0.02 99.9 y y",
    "99.6 -0.02 9.8 -0.02 99.7 W R2 99.8 -0.02 99.9 y y",
    "99.6 -0.2 99.8 withdraw b1 -0.02 -0.02 99.7 -0.02 99.9 y y",
    "99.6 -0.02 99.8 -0.02 99.7 -0.02 999 n r4 99.9 y y",
  )
  in_lab(() => {
    result = check_four("{setup} {mistyped}")
    expect result.exit_code == 0
    expect result.stdout == with_withdrawals(good_report(), 1)
  })
}

test "w withdraws a weighing after the last reading too" with scenarios {
  in_lab(() => {
    result = check_four("{setup} 99.6 -0.02 99.8 -0.02 99.7 -0.02 99.9 w r4 97.9 y y")
    expect certified() == ["pipette verdict", "P-17 FAIL"] and result.exit_code == 1
    expect shown_rows(result.stdout).map(row => number(row[1])) == [99.6, 99.8, 99.7, 97.9]
  })
}

test "a withdrawal changes only its own series, in a file that has a certificate" with scenarios {
  start = "2027-01-05T09:30:00Z,P-17,100"
  before = """
    {variable_header}
    {start},1,3,100,21.5,1013,50,4,0,1.003169,0.0200,100.0862,0.087,0.8,0.130,0.3,within,PASS
    {start},2,3,50,21.5,1013,50,4,0,1.003169,0.0233,50.5254,1.051,1.6,0.122,0.6,within,PASS
    {start},3,3,10,21.5,1013,50,4,0,1.003169,0.0167,10.4046,4.046,8,1.185,3,within,PASS

    """
  typed = "20 1000 45 1.96 -0.05 1.95 -0.03 1.97 -0.04 1.94 y "
    + "1.7 -0.05 0.18 w r1 0.17 -0.04 0.16 -0.03 0.19 y y"
  in_lab(() => {
    scenarios.write_file(variable_file, before)
    result = run_command("--variable --readings 4", input: "P-2\n2\n2  0.2\n{lines(typed)}")
    expect result.exit_code == 0 and read_file(variable_file)?.starts_with(before) == true
    expect variable_certified()[3..] == ["P-2 2 within PASS", "P-2 0.2 within PASS"]
    expect result.stdout == """

      Pipette P-2, 2 µL, at 20 °C, 1000 hPa and 45% humidity

      Test volume 1 of 2: 2 µL

      Reading  Mass (mg)  Volume (µL)  Blank (mg)
            1     1.9600       2.0057     -0.0500
            2     1.9500       1.9956     -0.0300
            3     1.9700       2.0157     -0.0400
            4     1.9400       1.9856

      Z factor           1.002838 µL/mg
      Evaporation        0.0400 mg per reading
      Withdrawn          0 weighings
      Mean volume        2.0007 µL
      Systematic error   +0.033%, within the limit of ±2.5%
      Random error (CV)  0.648%, within the limit of 2%

      Test volume 2 of 2: 0.2 µL

      Reading  Mass (mg)  Volume (µL)  Blank (mg)
            1     0.1700       0.2106     -0.0500
            2     0.1800       0.2206     -0.0400
            3     0.1600       0.2006     -0.0300
            4     0.1900       0.2307

      Z factor           1.002838 µL/mg
      Evaporation        0.0400 mg per reading
      Withdrawn          1 weighing
      Mean volume        0.2156 µL
      Systematic error   +7.813%, within the limit of ±25%
      Random error (CV)  6.006%, within the limit of 20%

      Test (µL)  Mean (µL)  Systematic (%)  CV (%)  Result
              2     2.0007          +0.033   0.648  within
            0.2     0.2156          +7.813   6.006  within

      Verdict  PASS


      """
  })
}

test "nothing can be withdrawn from a closed series" with scenarios {
  (answers, line_number, hint) = each(
    ("w r4 99.9 {at_10}", 15, "There's nothing to withdraw yet."),
    (
      "10.35 w r4 99.9 -0.02 10.2 -0.01 10.5 -0.02 10.37 y",
      17,
      ":   r1   Reading 1: 10.35 mg\nWith",
    ),
  )
  in_lab(() => {
    result = check_variable("100 10", "{at_100} {answers} y")
    expect_stop_at(line_number, result)
    expect result.stdout == ""
    expect result.stderr.contains(hint)
  })
}

// A weighing that s has copied.

test "a withdrawn slip doesn't pass a pipette through its copy" with scenarios {
  in_lab(() => {
    result = check_four("{setup} 98.6 -0.9 s s w b1 -0.09 s s s s y y")
    expect result.exit_code == 1 and withdrawn(result) == ["Blank 1: -0.9", "Blank 2: -0.9"]
    expect last_certificate().has("withdrawn=2")
    expect result.stdout == """

      Pipette P-17, 100 µL, at 21.5 °C, 1013 hPa and 50% humidity

      Reading  Mass (mg)  Volume (µL)  Blank (mg)
            1    98.6000      99.0027     -0.0900
            2    98.6000      99.0027     -0.0900
            3    98.6000      99.0027     -0.0900
            4    98.6000      99.0027

      Z factor           1.003169 µL/mg
      Evaporation        0.0900 mg per reading
      Withdrawn          2 weighings
      Mean volume        99.0027 µL
      Systematic error   -0.998%, OVER the limit of ±0.8%
      Random error (CV)  0.000%, within the limit of 0.3%
      Verdict            FAIL


      """
  })
}

test "s can't bring a withdrawn slip back from its copy" with scenarios {
  in_lab(() => {
    result = check_four("{setup} 98.6 -0.9 s s w b1 s s s s y y")
    expect_stop_at(12, result)
    expect result.stdout == "" and result.stderr.contains("There's nothing to repeat.")
  })
}

test "a withdrawal takes the copies and their copies, and nothing else" with scenarios {
  (answers, gone, in_full) = each(
    // Reading 3 is a copy of a copy.
    (
      "99.9 -0.02 s s s s 99.7 w r1 99.6 99.8 s",
      "Reading 1: 99.9, Reading 2: 99.9, Reading 3: 99.9",
      "99.6 -0.02 99.8 -0.02 99.8 -0.02 99.7",
    ),
    // Reading 2's source stays, and so does the same mass that was typed.
    (
      "99.6 -0.02 s s s s 99.6 w r2 99.8 99.7",
      "Reading 2: 99.6, Reading 3: 99.6",
      "99.6 -0.02 99.8 -0.02 99.7 -0.02 99.6",
    ),
    // The copies are of other weighings with the same masses.
    (
      "99.6 -0.02 99.6 -0.02 s s 99.9 w r1 99.7 w b1 -0.03",
      "Reading 1: 99.6, Blank 1: -0.02",
      "99.7 -0.03 99.6 -0.02 99.6 -0.02 99.9",
    ),
    // Reading 1 becomes a copy of a later reading.
    (
      "9.96 -0.02 99.8 s 97.9 w r1 s w r3 99.6 99.7 s 99.9",
      "Reading 1: 9.96, Reading 1: 97.9, Reading 3: 97.9",
      "99.6 -0.02 99.8 -0.02 99.7 -0.02 99.9",
    ),
    // Reading 2 was a copy, but has been typed since.
    (
      "99.6 -0.02 s w r2 99.6 w r1 99.7 s 99.8 s 99.9",
      "Reading 2: 99.6, Reading 1: 99.6",
      "99.7 -0.02 99.6 -0.02 99.8 -0.02 99.9",
    ),
  )
  in_lab(() => {
    result = check_row(4, answers)
    expect result.exit_code == 0 and withdrawn(result).join(", ") == gone
    expect result.stdout == with_withdrawals(check_row(4, in_full).stdout, gone.count(":"))
  })
}

test "a withdrawn slip doesn't pass a variable pipette through its copies" with scenarios {
  in_lab(() => {
    first = "99.6 -0.03 99.8 s 99.7 s 99.9 y"
    result = check_variable("100 10", "{first} 9.1 -0.1 s s 9.12 s 9.08 n b1 -0.01 s s y y")
    expect result.exit_code == 1
    expect withdrawn(result) == ["Blank 1: -0.1", "Blank 2: -0.1", "Blank 3: -0.1"]
    expect variable_rows().map(cells => (cells[10], cells[14])) == [("0", "0.097"), ("3", "-8.612")]

    typed = check_variable("100 10", "{first} 9.1 -0.01 9.1 -0.01 9.12 -0.01 9.08 y y")
    expect result.stdout.replace("3 weighings", "0 weighings") == typed.stdout
  })
}

// The plain menu.

test "the menu offers only what was weighed, and can be left" with scenarios {
  in_lab(() => {
    result = type_plainly(lines("{setup} w 99.6 -0.02 w r2  99.8 -0.02 99.7 -0.02 99.9  n  y y"))
    expect result.stdout == good_report()
    expect result.stderr.contains("There's nothing to withdraw yet.")
    expect result.stderr.contains("  r1   Reading 1: 99.6 mg\n  b1   Blank 1: -0.02 mg\nWithdraw")
    expect result.stderr.contains("Enter one of the codes on the left.")
  })
}

test "each code withdraws its own weighing, though r1 begins r10 and r100" with scenarios {
  readings = each(10, 100)
  position = if readings == 10 { each(0..19) } else { each(0, 1, 18, 19, 20, 197, 198) }
  row = good_row(readings)
  mistyped = mistyped_at(row, position).join(" ")
  in_lab(() => {
    expect check_row(readings, mistyped).exit_code == 1

    result = check_row(readings, "{mistyped} n {code_at(position)} {row[position]}")
    expect result.exit_code == 0
    expect result.stdout == with_withdrawals(check_row(readings, row.join(" ")).stdout, 1)
  })
}

test "a code that's only nearly right withdraws nothing" with scenarios {
  row = good_row(10).join(" ")
  code = each("r", "1", "r0", "r01", "r11", "r100", "b10", "r1:")
  in_lab(() => {
    expect_stop_at(26, check_row(10, "{row} n {code} "))

    result = type_plainly(lines("{setup} {row} n {code}  y y"), 10)
    expect result.stderr.contains("Enter one of the codes on the left.")
    expect result.exit_code == 0 and result.stdout == check_row(10, row).stdout
  })
}

// The menu that has a cursor.

test "on a terminal, a weighing is withdrawn from a menu" with scenarios {
  request = each("w", "n")
  in_lab(() => {
    process = start_on_terminal()
    press(process, keystrokes(setup), "Reading 1 of 4")
    press(process, "996\r-2\r", "Enter 0 or a loss of up to 1 mg")
    press(process, "-0.02\rw\r", "Withdraw which weighing?")
    press(process, "\u{1b}[A\ry\r", "Reading 1: 996 mg is withdrawn.")
    press(process, "99.6\r99.8\r-0.02\r99.7\r-0.02\r9.9\r", "Close the series?")
    press(process, "\r", "Enter y to close the series")
    press(process, "{request}\r", "Reading 4: 9.9 mg")
    press(process, "\ry\r", "Reading 4: 9.9 mg is withdrawn.")
    press(process, "99.9\ry\r", "Confirm the verdict PASS")
    expect screen(process).contains("100.0862 µL")

    press(process, "\r", "Confirm the verdict PASS")
    expect process.wait_for_exit(1s) is none
    press(process, "y\r", "The certificate is saved")
    expect process.wait_for_exit(5s) == 0
    expect certified() == ["pipette verdict", "P-17 PASS"]
  })
}

fn name_at_cursor(process: HostProcess, rows: tui.Dimension) -> Text? {
  line = try screen(process, rows).lines().first_where(line => line.starts_with("> "))
  Text(line.trim_prefix("> ").trim_suffix("┃").trim())
}

test "the masses of ten readings and their blanks are all in view above the menu" with scenarios {
  row = good_row(10)
  in_lab(() => {
    process = start_on_terminal("")
    press(process, keystrokes("{setup} {row.join(" ")} w"), "> Reading 10")
    for position, mass in row {
      expect screen(process).contains("{name_at(position)}: {mass} mg")
    }
  })
}

// The menu has 19 lines, and shows at most ten. It starts on the last, and wraps at its ends.
test "a menu that's taller than the terminal withdraws the line at its cursor" with scenarios {
  rows = each(5, 24)
  (position, keys) = each(
    (18, ""),
    (17, "\u{1b}[A"),
    (8, "\u{1b}[A".repeat(10)),
    (0, "\u{1b}[A".repeat(18)),
    (1, "\u{1b}[B\u{1b}[B"),
    (0, "Reading 1"),
    (18, "r10"),
  )
  row = good_row(10)
  mistyped = mistyped_at(row, position)
  name = name_at(position)
  in_lab(() => {
    process = start_on_terminal("", has_piped_output: true, rows: rows)
    press(process, keystrokes("{setup} {mistyped.join(" ")} n"), "Withdraw which", rows)
    process.type_text(keys)
    expect becomes_true(5s, () => name_at_cursor(process, rows) == name)
    press(process, "\r", "Withdraw {name}: {mistyped[position]} mg?", rows)
    press(process, "y\r", "{name}: {mistyped[position]} mg is withdrawn.", rows)
    press(process, "{row[position]}\ry\r", "Confirm the verdict PASS", rows)
    process.type_text("y\r")

    expect process.wait_for_exit(5s) == 0
    expect process.stdout() == with_withdrawals(check_row(10, row.join(" ")).stdout, 1)
  })
}

test "typing a reading's name in the menu doesn't pick one whose mass has that number"
    with scenarios {
  in_lab(() => {
    process = start_on_terminal("")
    press(process, keystrokes("{setup} {"99.7 0 ".repeat(8)}99.07 w"), "Withdraw which")
    press(process, "reading 9\ry\r", "is withdrawn.")
    expect screen(process).contains("Reading 9: 99.07 mg is withdrawn.")
  })
}

// This is the worst case for a search, since every other weighing's mass is the number that's
// typed, and is shorter than the right one's.
test "typing any weighing's name or code withdraws it, whatever the masses look like"
    with scenarios {
  readings = each(10, 100)
  position = if readings == 10 { each(0..19) } else { each(0, 19, 198) }
  name = name_at(position)
  keys = each(name.lower_ascii(), code_at(position))
  row = List.filled_by(
    2 * readings - 1,
    at => "{["", "-"][at % 2]}{if at == position { "77.7777" } else { "{position / 2 + 1}" }}",
  )
  in_lab(() => {
    process = start_on_terminal("--readings {readings}")
    press(process, "P-17\r20000\r21.5\r1013\r50\r", "Reading 1 of")  // It allows such blanks.
    press(process, keystrokes("{row.join(" ")} w"), "Withdraw which")
    press(process, "{keys}\ry\r", "is withdrawn.")
    expect screen(process).contains("{name}: {row[position]} mg is withdrawn.")
  })
}

test "the menu's closest match isn't withdrawn unless it's the one that was meant" with scenarios {
  row = good_row(10)
  (keys, question) =
    each(("r1", "Withdraw Reading 10: {row[18]} mg?"), ("n", "Withdraw Blank 1: {row[1]} mg?"))
  in_lab(() => {
    process = start_on_terminal("")
    press(process, keystrokes("{setup} {row.join(" ")}"), "Close the series?")
    press(process, "w\rr1\r", "Withdraw Reading 1: {row[0]} mg?")
    press(process, "y\r", "Reading 1: {row[0]} mg is withdrawn.")
    press(process, "w\r{keys}\r", question)
    press(process, "n\r{row[0]}\ry\ry\r", "The certificate is saved")
    expect process.terminal_output().count("is withdrawn.") == 1
    expect last_certificate().has("withdrawn=1")
  })
}

test "the question names the copies that would go, and Enter doesn't answer it" with scenarios {
  (code, question, count) = each(
    ("b1", "Withdraw Blank 1: -0.02 mg, and its copies Blank 2, Blank 3?", 3),
    ("b2", "Withdraw Blank 2: -0.02 mg, and its copy Blank 3?", 2),
    ("r1", "Withdraw Reading 1: 99.6 mg?", 1),
  )
  in_lab(() => {
    process = start_on_terminal()
    press(process, keystrokes(setup), "Reading 1 of 4")
    press(process, "99.6\r-0.02\r99.6\rs\rs\rs\rw\r{code}\r", question)
    process.type_text("\r")
    scenarios.wait(1s)
    expect not screen(process).contains("is withdrawn.")

    press(process, "y\r", "is withdrawn.")
    expect screen(process).count("is withdrawn.") == count
  })
}

test "Esc leaves the menu with nothing withdrawn" with scenarios {
  in_lab(() => {
    process = start_on_terminal()
    press(process, keystrokes(setup), "Reading 1 of 4")
    press(process, "99.6\rw\r", "Withdraw which weighing?")
    press(process, "\u{1b}", "")
    scenarios.wait(1s)
    press(process, "-0.02\r", "Reading 2 of 4")
    expect not screen(process).contains("is withdrawn")
  })
}
