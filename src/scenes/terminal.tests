// How questions are asked on a terminal. Its menu is in withdrawals.tests.
import server/scenarios { read_file, start_command }
import ../main { in_lab }
import ./lab { at_100, keystrokes, lines, press, setup, start_on_terminal }
import ./outcome { certified, good_report, last_certificate }

test "Ctrl-C and Ctrl-D stop without a certificate" with scenarios {
  key = each("\u{3}", "\u{4}")
  (keys, question) = each(
    ("99.6\r", "Blank 1 of 3"),
    ("99.6\rw\r", "Withdraw which"),
    ("99.6\rw\rr1\r", "Withdraw Reading 1"),
    ("99.6\r0\r99.6\r0\r99.6\r0\r99.6\ry\r", "Confirm the verdict"),
  )
  in_lab(() => {
    process = start_on_terminal()
    press(process, keystrokes(setup), "Reading 1 of 4")
    press(process, keys, question)
    press(process, key, "stopped without saving a certificate")
    expect process.wait_for_exit(5s) == 3
    expect read_file("certificates.csv") is none
  })
}

test "a dumb terminal gets plain lines" with scenarios {
  in_lab(() => {
    process = start_on_terminal("TERM=dumb --readings 4")
    press(process, keystrokes(setup), "Reading 1 of 4")
    press(process, "99.6\rw\r", "r1   Reading 1: 99.6 mg")
    process.close_input()
    expect process.wait_for_exit(5s) == 3
  })
}

test "piped answers are used even where there's a terminal" with scenarios {
  in_lab(() => {
    slip = lines("{setup} oops {at_100} y")
    refused = start_command("--readings 4", piped_input: slip.bytes, has_terminal: true)
    expect refused.wait_for_exit(5s) == 3 and certified().is_empty()

    answers = lines("{setup} {at_100} y")
    process = start_command("--readings 4", piped_input: answers.bytes, has_terminal: true)
    expect process.wait_for_exit(5s) == 0
  })
}

test "on a terminal, the verdict of a piped report takes a plain line" with scenarios {
  (keys, exit_code) = each(("\ry\r", 0), ("n\r", 3))
  is_typed_ahead = each(false, true)
  in_lab(() => {
    process = start_on_terminal(has_piped_output: true)
    answers = keystrokes("{setup} {at_100}")
    press(process, if is_typed_ahead { answers + keys } else { answers }, "Confirm the verdict")
    if not is_typed_ahead { process.type_text(keys) }

    expect process.wait_for_exit(5s) == exit_code and process.stdout() == good_report()
    expect process.terminal_output().cut_text("Confirm").1?.contains("\u{1b}") == false
  })
}

// A terminal that doesn't send UTF-8.

const not_utf8 = "That isn't UTF-8 text."

fn pasted(bytes: [u8]) -> List<u8> { concat(["\u{1b}[200~", bytes, "\u{1b}[201~"]) }

test "on a terminal, an ID or a reading in Latin-1 is refused and asked for again" with scenarios {
  is_pasted = each(false, true)
  id = concat(["P-", [0xc4], "1"])
  reading = concat(["99", [0xb7], "6"])
  in_lab(() => {
    process = start_on_terminal()
    process.type_bytes(if is_pasted { pasted(id) } else { id })
    press(process, "\r", not_utf8)
    press(process, "P-Ä1\r100\r21.5\r1013\r50\r", "Reading 1 of 4")
    process.type_bytes(if is_pasted { pasted(reading) } else { reading })
    press(process, "\r" + keystrokes("{at_100} y"), "The certificate is saved")
    expect process.wait_for_exit(5s) == 0 and process.terminal_output().count(not_utf8) == 2
    expect certified() == ["pipette verdict", "P-Ä1 PASS"]
  })
}

// The answers to every kind of question that the line editor asks.
const every_typed_question = "{setup} 9.6 w r1 y {at_100} y"

type HighByte = u8 where it >= 0x80
type HighBytes = List<HighByte> where 1 <= it.size <= 4

// Types a whole check. Before one of its answers comes a slip, which is that answer with some bytes
// in it or in its place.
fn expect_slip_refused(question: Size, bytes: [u8], at: Size?, is_pasted: Bool) {
  answers = every_typed_question.split(' ').list()
  answer = answers[question].bytes
  cut = at.map(position => position % (answer.size + 1))
  slip = if cut is some(i) { concat([answer[..i], bytes, answer[i..]]) } else { copy bytes }
  in_lab(() => {
    process = start_on_terminal(types_ahead: true)
    for before in answers[..question] { process.type_text("{before}\r") }
    scenarios.wait(1s)
    process.type_bytes(if is_pasted { pasted(slip) } else { slip })
    press(process, "\r", not_utf8)
    for after in answers[question..] { process.type_text("{after}\r") }

    expect process.wait_for_exit(5s) == 0 and process.terminal_output().count(not_utf8) == 1
    expect certified() == ["pipette verdict", "P-17 PASS"]
    expect last_certificate().has("mean_ul=100.0862") and last_certificate().has("withdrawn=1")
  })
}

test "every question on a terminal refuses a byte that isn't UTF-8" with scenarios {
  question = each(0..every_typed_question.split(' ').count())
  expect_slip_refused(question, [0xe4], each(0, 1, none), each(false, true))
}

test "any bytes that aren't UTF-8 are refused, wherever they are in a line" (
  question: u8,
  high: HighBytes,
  at: u8?,
  is_pasted: Bool,
) with scenarios {
  bytes = high.map(byte => u8(byte))
  if bytes.utf8() is not none { return }

  count = every_typed_question.split(' ').count()
  expect_slip_refused(Int(question) % count, bytes, at.map(i => Size(i)), is_pasted)
}

test "an ID in UTF-8 is certified as it was sent, even a byte at a time" with scenarios {
  id = each("P-Ä1", "移液器-7", "P-🧪", "P-\u{fffd}")
  is_pasted = each(false, true)
  in_lab(() => {
    process = start_on_terminal(types_ahead: true)
    for byte in if is_pasted { pasted(id) } else { copy id.bytes } {
      process.type_bytes([byte])
      scenarios.wait(20ms)
    }

    press(process, keystrokes("{setup.trim_prefix("P-17")} {at_100} y"), "is saved")
    expect certified() == ["pipette verdict", "{id} PASS"]
  })
}

// These two are İ in UTF-8, but the editor gives up on the first before the second comes.
test "two Latin-1 letters aren't lost because together they look like UTF-8" with scenarios {
  in_lab(() => {
    process = start_on_terminal(types_ahead: true)
    process.type_bytes(concat(["P-", [0xc4]]))
    scenarios.wait(2s)
    process.type_bytes([0xb0])
    press(process, "1\r", not_utf8)
  })
}

test "a paste of several lines that isn't UTF-8 is refused once, and answers nothing"
    with scenarios {
  padding = "P".repeat(each(0..6))
  in_lab(() => {
    process = start_on_terminal(types_ahead: true)
    process.type_bytes(pasted(concat([padding, [0xc4], "\rP-1\r100\r"])))
    press(process, "\r" + keystrokes("{setup} {at_100} y"), "The certificate is saved")
    expect process.terminal_output().count(not_utf8) == 1
    expect certified() == ["pipette verdict", "P-17 PASS"]
  })
}

test "Esc and Ctrl-C still work after a byte that isn't UTF-8" with scenarios {
  in_lab(() => {
    process = start_on_terminal()
    press(process, keystrokes(setup), "Reading 1 of 4")
    press(process, "99.6\rw\r", "Withdraw which weighing?")
    process.type_bytes([0xb7, 0x1b])
    scenarios.wait(1s)
    press(process, "-0.02\r", "Reading 2 of 4")
    process.type_bytes([0xb7, 3])
    expect process.wait_for_exit(5s) == 3 and not process.terminal_output().contains(not_utf8)
  })
}
