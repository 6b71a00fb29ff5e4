// Asks for the pipette, its test volumes and the conditions, before the first weighing.
import ./accuracy { Nominal, TestVolume }
import ./answers
import ./assessment { Kind, Setup }
import ./conversion { Conditions }
import ./dialog
import ./report { short }

fn ask_until_valid<T: Owned>(question: Str, hint: Str, parse: fn(Str) -> T?) -> T {
  loop {
    invariant dialog.no_piped_answer_was_refused()

    if parse(dialog.ask(question)) is some(value) { return value }
    dialog.refuse(hint)
  }
}

spec fn is_latest_answer(question: Str, answer: Str) -> Bool {
  last dialog.ask(asked) returned typed and asked == question and typed == answer
}

fn test_volumes_hint(nominal: Nominal) -> Text {
  "Enter 2 to 5 different volumes from {short(nominal.div(10, :up))} to {short(nominal)}, "
    + "including {short(nominal)}, separated by spaces and with at most 4 decimal places."
}

pub fn ask_setup(kind: Kind) -> Setup {
  claim dialog.refuse called or answers.pipette never returned none
  claim dialog.refuse called or answers.nominal never returned none
  claim dialog.refuse called or answers.test_volumes never returned none
  claim dialog.refuse called or answers.temperature never returned none
  claim dialog.refuse called or answers.pressure never returned none
  claim dialog.refuse called or answers.humidity never returned none
  claim if succeeds { dialog.no_piped_answer_was_refused() }

  // Each field is the answer to its own question, although several have the same type of number.
  claim before answers.pipette(answer) { is_latest_answer("Pipette ID", answer) }
  claim before answers.nominal(answer) { is_latest_answer("Nominal volume (µL)", answer) }
  claim before answers.test_volumes(answer, _) { is_latest_answer("Test volumes (µL)", answer) }
  claim before answers.temperature(answer) { is_latest_answer("Water temperature (°C)", answer) }
  claim before answers.pressure(answer) { is_latest_answer("Air pressure (hPa)", answer) }
  claim before answers.humidity(answer) { is_latest_answer("Relative humidity (%)", answer) }
  claim if succeeds {
    last answers.pipette returned some(pipette)
      and pipette == result.pipette
      and last answers.nominal returned some(nominal)
      and nominal == result.nominal
      and last answers.temperature returned some(t)
      and t == result.conditions.temperature
      and last answers.pressure returned some(p)
      and p == result.conditions.pressure
      and last answers.humidity returned some(h)
      and h == result.conditions.humidity
  }

  claim if succeeds { result.kind() == kind }
  claim if succeeds and kind == :variable {
    last answers.test_volumes returned some(volumes) and volumes == result.test_volumes
  }

  pipette = ask_until_valid(
    "Pipette ID",
    "Enter a serial number or a name, without , ; or \" and not starting with = + - or @.",
    answers.pipette,
  )
  nominal = ask_until_valid(
    "Nominal volume (µL)",
    "Enter a number from 1 to 20000, with at most 4 decimal places.",
    answers.nominal,
  )
  test_volumes: List<TestVolume> = match kind {
    :fixed => [nominal]
    :variable => ask_until_valid(
      "Test volumes (µL)",
      test_volumes_hint(nominal),
      answer => answers.test_volumes(answer, nominal),
    )
  }

  temperature = ask_until_valid(
    "Water temperature (°C)",
    "Enter a number from 0 to 40, with at most 2 decimal places.",
    answers.temperature,
  )
  pressure = ask_until_valid(
    "Air pressure (hPa)",
    "Enter a number from 600 to 1100, with at most 2 decimal places.",
    answers.pressure,
  )
  humidity = ask_until_valid(
    "Relative humidity (%)",
    "Enter a number from 0 to 100, with at most 2 decimal places.",
    answers.humidity,
  )

  conditions = Conditions { temperature, pressure, humidity }
  Setup { pipette, nominal, test_volumes, conditions }
}
