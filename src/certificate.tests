import csv
import ./assessment { PipetteId }
import ./samples { assess }

const noon = Moment.from_seconds(1_799_323_200)

test "a certificate has the report's figures, under the right headings" {
  certificate = line(assess([99.6, 99.8, 99.7, 99.9], 0.02), noon + 250ms)
  [names, cells] = csv.rows(header + certificate, ',') else panic("there are two rows")
  expect names.size == cells.size
  expect List.filled_by(names.size, at => "{names[at]}={cells[at]}").join(" ")
    == "time=2027-01-07T12:00:00Z pipette=P-17 nominal_ul=100 temperature_c=21.5 "
      + "pressure_hpa=1013 humidity_percent=50 readings=4 withdrawn=0 z_factor=1.003169 "
      + "evaporation_mg=0.0200 mean_ul=100.0862 systematic_percent=0.087 "
      + "systematic_limit_percent=0.8 cv_percent=0.130 cv_limit_percent=0.3 verdict=PASS"
}

test "a failure is certified as one" {
  expect line(assess([98, 98, 98, 98], 0), noon).ends_with(",-1.690,0.8,0.000,0.3,FAIL\n")
}

test "any ID reads back as it was" (id: PipetteId) {
  [cells] = csv.rows(line(assess([98, 98, 98, 98], 0, id), noon), ',') else panic("it's one row")
  expect cells.size == 16 and cells[1] == id and cells[15] == "FAIL"
}
