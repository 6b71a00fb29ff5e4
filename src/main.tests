// These tests run the real main on a simulated machine.
import server/scenarios { CommandResult, run_command }
import ./report
import ./samples { assess }

fn in_lab(scene: fn()) { scenarios.run(main, autostart: false, scene) }

const setup = "P-17 100 21.5 1013 50"
const good_series = "99.6 -0.02 99.8 -0.02 99.7 -0.02 99.9"
const low_series = "98 0 98 0 98 0 98"

// Puts each word on a line of its own.
fn lines(answers: Str) -> Text { answers.replace(" ", "\n") + "\n" }

fn check_four(answers: Str) -> CommandResult { run_command("--readings 4", input: lines(answers)) }

fn good_report() -> Text {
  "\n{report.results(assess([99.6, 99.8, 99.7, 99.9], 0.02))}\n"
}

test "a good pipette passes, and a bad one fails" with scenarios {
  in_lab(() => {
    good = check_four("{setup} {good_series}")
    expect good.exit_code == 0 and good.stdout == good_report()

    low = check_four("{setup} {low_series}")
    expect low.exit_code == 1 and low.stdout.contains("FAIL")
  })
}

test "ten readings are required unless the command says otherwise" with scenarios {
  in_lab(() => {
    nine = "{setup}{" 99.7 0".repeat(9)}"
    expect run_command("", input: lines(nine)).exit_code == 3
    expect run_command("", input: lines("{nine} 99.7")).exit_code == 0
    expect run_command("--readings {each(3, 101)}").exit_code == 2
  })
}

test "a refused answer is asked for again, and doesn't count" with scenarios {
  in_lab(() => {
    result = check_four(
      " P-17 0 100 70 21.5 101.3 1013 x 50 99,6 -1 99.6 0.02 -0.02 99.8 -0.02 99.7 -0.02  99.9"
    )
    expect result.exit_code == 0 and result.stdout == good_report()
    expect result.stderr.count("Enter ") == 9
  })
}

test "spaces, CR LF and bytes that aren't text do no harm" with scenarios {
  in_lab(() => {
    padded = lines("{setup} {good_series}").replace("\n", " \r\n\t")
    result = run_command("--readings 4", input: concat([[0xff, '\n'], padded]))
    expect result.exit_code == 0 and result.stdout == good_report()
  })
}

test "there's no verdict if the input ends early" with scenarios {
  answers = "{setup} {good_series}".words().list()
  given = answers[..each(0..12)].join(" ")
  in_lab(() => {
    result = check_four(given)
    expect result.exit_code == 3 and result.stdout == ""
  })
}
