// The file of certificates, which is a CSV with a line for each confirmed check.
import io
import time
import ./assessment { Assessment }
import ./report { short }

// The verdict has to stay last, so that a line that a crash cut short has none.
const header = "time,pipette,nominal_ul,temperature_c,pressure_hpa,humidity_percent,"
  + "readings,withdrawn,z_factor,evaporation_mg,mean_ul,"
  + "systematic_percent,systematic_limit_percent,cv_percent,cv_limit_percent,verdict\n"

pub fn line(assessment: Assessment, now: Moment) -> Text {
  setup = assessment.setup
  accuracy = assessment.accuracy
  cells: List<Text> = [
    time.Timestamp.of(now).format_fixed(0),
    setup.pipette,
    short(setup.nominal),
    short(setup.conditions.temperature),
    short(setup.conditions.pressure),
    short(setup.conditions.humidity),
    "{assessment.volumes.size}",
    "{assessment.weighings.withdrawals}",
    "{assessment.z}",
    "{assessment.evaporation}",
    "{accuracy.mean}",
    "{accuracy.systematic}",
    short(accuracy.limits.systematic),
    "{accuracy.random}",
    short(accuracy.limits.random),
    assessment.verdict().word,
  ]

  cells.join(",") + "\n"
}

pub fn save(file: Path, certificate: Str) {
  // The file is only ever added to, and gets just this certificate.
  claim never uses files except [io.append_lines]
  claim before io.append_lines(path, lines, _, _) { path == file and lines == certificate.bytes }
  claim if succeeds {
    io.append_lines.calls.size == 1 and io.append_lines returned _
  }

  io.append_lines(file, certificate, header, wait: 10s)
}
