// Leads the technician through one check.
import ./answers
import ./assessment { Assessment, Setup }
import ./conversion { Conditions }
import ./dialog { Choice }
import ./report { short }
import ./series { Closed, ReadingCount, Series, Slot }

fn ask_until_valid<T: Owned>(question: Str, hint: Str, parse: fn(Str) -> T?) -> T {
  loop {
    if parse(dialog.ask(question)) is some(value) { return value }
    dialog.say(hint)
  }
}

fn ask_setup() -> Setup {
  pipette = ask_until_valid(
    "Pipette ID",
    "Enter a serial number or a name, without , ; or \" and not starting with = + - or @.",
    answers.pipette,
  )
  nominal = ask_until_valid(
    "Nominal volume (µL)",
    "Enter a number from 1 to 20000, with at most 4 decimal places.",
    answers.nominal,
  )
  temperature = ask_until_valid(
    "Water temperature (°C)",
    "Enter a number from 0 to 40, with at most 2 decimal places.",
    answers.temperature,
  )
  pressure = ask_until_valid(
    "Air pressure (hPa)",
    "Enter a number from 600 to 1100, with at most 2 decimal places.",
    answers.pressure,
  )
  humidity = ask_until_valid(
    "Relative humidity (%)",
    "Enter a number from 0 to 100, with at most 2 decimal places.",
    answers.humidity,
  )

  Setup { pipette, nominal, conditions: Conditions { temperature, pressure, humidity } }
}

const instructions = """

  Tare the balance before each weighing, and enter what it then shows.
  For a blank, dispense nothing and wait as long as a delivery takes.
  Enter w to withdraw a mistyped weighing.

  """

const reading_hint = "Enter a mass from 0 to 100000, with at most 4 decimal places."
const blank_hint = "Enter 0 or a loss such as -0.02, with at most 4 decimal places."

// Returns the weighings so far, in the order of their slots, each with its line in the menu.
fn withdrawable(series: Series) -> List<(Slot, Choice)> {
  var entries = List<(Slot, Choice)>()
  for at, reading in series.readings {
    number = at + 1
    if reading is some(mass) {
      label = "Reading {number}: {short(mass)} mg"
      entries.push((:reading(at), Choice { key: "r{number}", label }))
    }

    if at < series.blanks.size and series.blanks[at] is some(loss) {
      label = "Blank {number}: {short(-loss)} mg"
      entries.push((:blank(at), Choice { key: "b{number}", label }))
    }
  }

  entries
}

fn offer_withdrawal(edit series: Series) {
  claim series.readings.size == old series.readings.size

  entries = withdrawable(series)
  if entries.is_empty() { return dialog.say("There's nothing to withdraw yet.") }

  chosen = dialog.choose("Withdraw which weighing?", entries.map(entry => entry.1)) else return
  (slot, choice) = entries[chosen]
  series.withdraw(slot)
  dialog.say("{choice.label} is withdrawn.")
}

// Asks once for a slot's mass. The slot stays empty if the answer is anything else.
fn weigh(edit series: Series, slot: Slot) {
  claim series.readings.size == old series.readings.size

  answer = dialog.ask(match slot {
    :reading(at) => "Reading {at + 1} of {series.readings.size} (mg)"
    :blank(at) => "  Blank {at + 1} of {series.blanks.size} (mg)"
  })

  if answers.is_withdrawal(answer) { return offer_withdrawal(edit series) }

  match slot {
    :reading(at) => {
      mass = answers.reading(answer) else return dialog.say(reading_hint)
      series.record_reading(at, mass)
    }
    :blank(at) => {
      loss = answers.blank(answer) else return dialog.say(blank_hint)
      series.record_blank(at, loss)
    }
  }
}

// The series closes before any result is shown, so the verdict can't guide a withdrawal.
fn weigh_series(required: ReadingCount) -> Closed {
  claim if succeeds { result.readings.size == required }

  dialog.say(instructions)
  var series = Series.new(required)
  loop {
    if series.next_slot() is some(slot) {
      weigh(edit series, slot)
    } else if dialog.confirm("Close the series? Answer n to withdraw a weighing.") {
      return series.close() else panic("no slot is empty")
    } else {
      offer_withdrawal(edit series)
    }
  }
}

pub fn check_pipette(required: ReadingCount) -> Assessment {
  claim if succeeds { result.weighings.readings.size == required }

  setup = ask_setup()
  Assessment.of(setup, weigh_series(required))
}
