// The command line, the saving of a confirmed verdict, and the exit codes.
must only panic explicitly

import cli
import io
import screen_io { Interrupted }
import system
import terminal
import ./accuracy { Verdict }
import ./assessment { Check, Kind }
import ./certificate
import ./certificate_file
import ./dialog
import ./keyboard
import ./refusals
import ./report
import ./series { ReadingCount }
import ./session

// No file is changed unless the technician has confirmed a verdict.
claim before certificate_file.save(_, _, _) { last confirm_verdict returned true }
claim never uses files except [certificate_file.check, certificate_file.save]

// Nothing is asked until the file has passed its check, and no other file is saved to.
claim before dialog.ask(_) { certificate_file.check returned _ }
claim before certificate_file.save(file, kind, _) { certificate_file.check(file, kind) returned _ }

// What's saved is the certificate of the check that they confirmed, and it's saved only once.
claim before certificate_file.save(_, kind, saved) {
  last confirm_verdict(confirmed) returned true
    and last certificate.lines(certified, _) returned lines
    and certified == confirmed
    and saved == lines
    and kind == confirmed.setup.kind()
}

claim before certificate_file.save(_, _, _) { certificate_file.save never returned _ }

// Unless a person types at a terminal, nothing is saved once an answer has been refused.
claim before certificate_file.save(_, _, _) { refusals.no_piped_answer_was_bad() }

// They're only asked once that check's report has been printed.
claim before confirm_verdict(check) { last show_report(shown) returned _ and shown == check }

// A report is only printed for the kind of check that the command line asks for, with as many
// readings as it requires at every test volume.
claim before show_report(check) {
  last session.check_pipette returned checked
    and checked == check
    and any cli.read<Options>(_, _, _, _, _) returned options {
      (check.setup.kind() == :variable) == options.variable
        and every assessment in check.assessments { assessment.volumes.size == options.readings }
    }
}

claim never uses report.results except [show_report]

// A program such as tee may pass the report on at any time, so the terminal is then never made raw.
claim before dialog.on_terminal(_) {
  io.write_stdout never called or Terminal.is_terminal(:output) returned true
}

claim never uses terminal.prompt except [dialog.on_terminal]

// Checks a pipette by weighing the water that it dispenses.
data Options {
  readings: ReadingCount = 10,  // how many valid readings a verdict needs
  variable: Bool,               // check an adjustable pipette at several volumes
  // the file to add the certificate to (default certificates.csv, or variable-certificates.csv)
  certificates: cli.File?,
}

Options is cli.Cli {
  readings as "--readings N", variable as "--variable", certificates as "--certificates FILE"
}

// The technician chose not to save the certificate.
data Declined {}

fn show_report(check: Check) {
  claim if succeeds { io.printed() == "\n{report.results(check)}\n".bytes }

  io.write_stdout("\n{report.results(check)}\n")
}

fn confirm_verdict(check: Check) -> Bool {
  claim if succeeds {
    last dialog.confirm_after_output returned answer and result == answer
  }

  dialog.confirm_after_output(
    "Confirm the verdict {check.verdict().word}, and save its certificate?"
  )
}

// A full disk or a locked file shouldn't cost the technician a whole series, so they can try again.
fn save_with_retries(file: Path, kind: Kind, lines: Str) {
  claim if succeeds { certificate_file.save returned _ }

  loop {
    // The answer to "Try again?" can be refused too, and then a piped check makes no further try.
    invariant dialog.no_piped_answer_was_refused()

    {
      certificate_file.save(file, kind, lines)
      return dialog.say("The certificate is saved in {file.text()}.")
    } catch e {
      dialog.say("This certificate couldn't be saved: {e}\n{lines}")
    }

    if not dialog.confirm_after_output("Try again?") { fail Declined {} }
  }
}

fn default_file(kind: Kind) -> Path {
  match kind {
    :fixed => "certificates.csv"
    :variable => "variable-certificates.csv"
  }
}

fn run(options: Options) -> Verdict {
  claim if succeeds { certificate_file.save returned _ }
  claim if succeeds {
    last confirm_verdict(confirmed) returned true and result == confirmed.verdict()
  }

  kind: Kind = if options.variable { :variable } else { :fixed }
  file = options.certificates?.path() else default_file(kind)
  certificate_file.check(file, kind)

  check = session.check_pipette(options.readings, kind)
  show_report(check)
  if not confirm_verdict(check) { fail Declined {} }

  save_with_retries(file, kind, certificate.lines(check, Clock.now()))
  check.verdict()
}

fn main() -> u8 {
  claim every run returned verdict {
    result == if verdict == :pass { 0 } else { 1 }
  }

  claim if run failed { result == 3 }
  claim run called or cli.read<Options> failed

  options = cli.read<Options>("pipette-check") catch e { return cli.report(e) }
  verdict = with dialog.InputLines = dialog.LineCounter {},
      keyboard.Typed = keyboard.TypedBytes {} {
    run(options)
  } catch e {
    return match e {
      Declined(_) | Interrupted(_) =>
        io.report(3, "pipette-check: stopped without saving a certificate")
      dialog.Refused(refused) => io.report(
        3,
        "pipette-check: line {refused.line_number} was refused, so no certificate was saved",
      )
      certificate_file.Unusable(problem) =>
        io.report(3, "pipette-check: no certificate was saved: {problem}")
      io.Error(error) => io.report(3, "pipette-check: no certificate was saved: {error}")
      system.FsError(error) => io.report(3, "pipette-check: the terminal failed: {error}")
    }
  }

  match verdict {
    :pass => 0
    :fail => 1
  }
}
