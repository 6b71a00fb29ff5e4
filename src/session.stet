// Leads the technician through one check.
import ./answers
import ./assessment { Assessment, Setup }
import ./conversion { Conditions }
import ./dialog
import ./series { Closed, ReadingCount, Series, Slot }

fn ask_until_valid<T: Owned>(question: Str, hint: Str, parse: fn(Str) -> T?) -> T {
  loop {
    if parse(dialog.ask(question)) is some(value) { return value }
    dialog.say(hint)
  }
}

fn ask_setup() -> Setup {
  pipette = ask_until_valid(
    "Pipette ID",
    "Enter the serial number or name that the certificate should have, on one line.",
    answers.pipette,
  )
  nominal = ask_until_valid(
    "Nominal volume (µL)",
    "Enter a number from 1 to 20000, with at most 4 decimal places.",
    answers.nominal,
  )
  temperature = ask_until_valid(
    "Water temperature (°C)",
    "Enter a number from 0 to 40, with at most 2 decimal places.",
    answers.temperature,
  )
  pressure = ask_until_valid(
    "Air pressure (hPa)",
    "Enter a number from 600 to 1100, with at most 2 decimal places.",
    answers.pressure,
  )
  humidity = ask_until_valid(
    "Relative humidity (%)",
    "Enter a number from 0 to 100, with at most 2 decimal places.",
    answers.humidity,
  )

  Setup { pipette, nominal, conditions: Conditions { temperature, pressure, humidity } }
}

const instructions = """

  Tare the balance before each weighing, and enter what it then shows.
  For a blank, dispense nothing and wait as long as a delivery takes.

  """

// Asks once for a slot's mass, and leaves the slot empty if the answer is refused.
fn weigh(edit series: Series, slot: Slot) {
  match slot {
    :reading(at) => {
      answer = dialog.ask("Reading {at + 1} of {series.readings.size} (mg)")
      mass = answers.reading(answer)
        else return dialog.say("Enter a mass from 0 to 100000, with at most 4 decimal places.")

      series.record_reading(at, mass)
    }
    :blank(at) => {
      answer = dialog.ask("  Blank {at + 1} of {series.blanks.size} (mg)")
      loss = answers.blank(answer)
        else return dialog.say("Enter 0 or a loss such as -0.02, with at most 4 decimal places.")

      series.record_blank(at, loss)
    }
  }
}

fn weigh_series(required: ReadingCount) -> Closed {
  claim if succeeds { result.readings.size == required }

  dialog.say(instructions)
  var series = Series.new(required)
  while series.next_slot() is some(slot) { weigh(edit series, slot) }
  series.close() else panic("no slot is empty")
}

pub fn check_pipette(required: ReadingCount) -> Assessment {
  claim if succeeds { result.weighings.readings.size == required }

  setup = ask_setup()
  Assessment.of(setup, weigh_series(required))
}
