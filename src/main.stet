// The command line and the exit codes.
import cli
import io
import ./accuracy { Verdict }
import ./dialog { Abandoned }
import ./report
import ./series { ReadingCount }
import ./session

// Checks a pipette by weighing the water that it dispenses.
data Options {
  readings: ReadingCount = 10,  // how many valid readings a verdict needs
}

Options is cli.Cli { readings as "--readings N" }

fn run(options: Options) -> Verdict {
  assessment = session.check_pipette(options.readings)
  io.write_stdout("\n{report.results(assessment)}\n")
  assessment.verdict()
}

fn main() -> u8 {
  options = cli.read<Options>("pipette-check") catch e { return cli.report(e) }
  verdict = run(options) catch e {
    return match e {
      Abandoned(_) => io.report(3, "pipette-check: the check was abandoned")
      io.Error(error) => io.report(3, "pipette-check: {error}")
    }
  }

  match verdict {
    :pass => 0
    :fail => 1
  }
}
