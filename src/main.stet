// The command line, the saving of a confirmed verdict, and the exit codes.
import cli
import io
import screen_io { Interrupted }
import system
import ./accuracy { Verdict }
import ./assessment { Assessment }
import ./certificate
import ./dialog
import ./report
import ./series { ReadingCount }
import ./session

// No file is touched unless the technician has confirmed a verdict.
claim before certificate.save(_, _) { last confirm_verdict returned true }
claim never uses files except [certificate.save]

// Checks a pipette by weighing the water that it dispenses.
data Options {
  readings: ReadingCount = 10,  // how many valid readings a verdict needs
  certificates: cli.File?,      // the file to add the certificate to (default certificates.csv)
}

Options is cli.Cli {
  readings as "--readings N", certificates as "--certificates FILE"
}

// The technician chose not to save the certificate.
data Declined {}

fn confirm_verdict(assessment: Assessment) -> Bool {
  claim if succeeds and result { dialog.confirm returned true }

  dialog.confirm("Confirm the verdict {assessment.verdict().word}, and save its certificate?")
}

// A full disk or a locked file shouldn't cost the technician a whole series, so they can try again.
fn save_with_retries(file: Path, line: Str) {
  claim if succeeds { certificate.save returned _ }

  loop {
    {
      certificate.save(file, line)
      return dialog.say("The certificate is saved in {file.text()}.")
    } catch e {
      dialog.say("This certificate couldn't be saved: {e}\n{line}")
    }

    if not dialog.confirm("Try again?") { fail Declined {} }
  }
}

fn run(options: Options) -> Verdict {
  claim if succeeds { certificate.save returned _ }

  file: Path = options.certificates?.path() else "certificates.csv"
  assessment = session.check_pipette(options.readings)
  io.write_stdout("\n{report.results(assessment)}\n")
  if not confirm_verdict(assessment) { fail Declined {} }

  save_with_retries(file, certificate.line(assessment, Clock.now()))
  assessment.verdict()
}

fn main() -> u8 {
  options = cli.read<Options>("pipette-check") catch e { return cli.report(e) }
  verdict = run(options) catch e {
    return match e {
      Declined(_) | Interrupted(_) =>
        io.report(3, "pipette-check: stopped without saving a certificate")
      io.Error(error) => io.report(3, "pipette-check: no certificate was saved: {error}")
      system.FsError(error) => io.report(3, "pipette-check: the terminal failed: {error}")
    }
  }

  match verdict {
    :pass => 0
    :fail => 1
  }
}
