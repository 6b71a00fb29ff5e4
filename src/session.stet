// Leads the technician through one check.
import ./accuracy { Nominal, TestVolume }
import ./answers
import ./assessment { Assessment, Check, Kind, Setup }
import ./conversion { Conditions, Loss, Milligrams }
import ./dialog { Choice }
import ./report { short }
import ./series { Closed, ReadingCount, Series, Slot, Weighing }

// Every answer so far has been accepted, or else `dialog.refuse` has been called.
pub spec fn has_reported_refusals() -> Bool {
  dialog.refuse called
    or (dialog.yes_or_no never returned none
      and answers.pipette never returned none
      and answers.nominal never returned none
      and answers.test_volumes never returned none
      and answers.temperature never returned none
      and answers.pressure never returned none
      and answers.humidity never returned none
      and answers.reading never returned none
      and answers.blank never returned none
      and Series.repeat never returned none)
}

fn ask_until_valid<T: Owned>(question: Str, hint: Str, parse: fn(Str) -> T?) -> T {
  loop {
    invariant dialog.has_skipped_no_line()

    if parse(dialog.ask(question)) is some(value) { return value }
    dialog.refuse(hint)
  }
}

spec fn is_latest_answer(question: Str, answer: Str) -> Bool {
  last dialog.ask(asked) returned typed and asked == question and typed == answer
}

fn test_volumes_hint(nominal: Nominal) -> Text {
  "Enter 2 to 5 different volumes from {short(nominal.div(10, :up))} to {short(nominal)}, "
    + "including {short(nominal)}, separated by spaces and with at most 4 decimal places."
}

fn ask_setup(kind: Kind) -> Setup {
  claim dialog.refuse called or answers.pipette never returned none
  claim dialog.refuse called or answers.nominal never returned none
  claim dialog.refuse called or answers.test_volumes never returned none
  claim dialog.refuse called or answers.temperature never returned none
  claim dialog.refuse called or answers.pressure never returned none
  claim dialog.refuse called or answers.humidity never returned none
  claim if succeeds { dialog.has_skipped_no_line() }

  // Each field is the answer to its own question, although several have the same type of number.
  claim before answers.pipette(answer) { is_latest_answer("Pipette ID", answer) }
  claim before answers.nominal(answer) { is_latest_answer("Nominal volume (µL)", answer) }
  claim before answers.test_volumes(answer, _) { is_latest_answer("Test volumes (µL)", answer) }
  claim before answers.temperature(answer) { is_latest_answer("Water temperature (°C)", answer) }
  claim before answers.pressure(answer) { is_latest_answer("Air pressure (hPa)", answer) }
  claim before answers.humidity(answer) { is_latest_answer("Relative humidity (%)", answer) }
  claim if succeeds {
    last answers.pipette returned some(pipette)
      and pipette == result.pipette
      and last answers.nominal returned some(nominal)
      and nominal == result.nominal
      and last answers.temperature returned some(t)
      and t == result.conditions.temperature
      and last answers.pressure returned some(p)
      and p == result.conditions.pressure
      and last answers.humidity returned some(h)
      and h == result.conditions.humidity
  }

  claim if succeeds { result.kind() == kind }
  claim if succeeds and kind == :variable {
    last answers.test_volumes returned some(volumes) and volumes == result.test_volumes
  }

  pipette = ask_until_valid(
    "Pipette ID",
    "Enter a serial number or a name, without , ; or \" and not starting with = + - or @.",
    answers.pipette,
  )
  nominal = ask_until_valid(
    "Nominal volume (µL)",
    "Enter a number from 1 to 20000, with at most 4 decimal places.",
    answers.nominal,
  )
  test_volumes: List<TestVolume> = match kind {
    :fixed => [nominal]
    :variable => ask_until_valid(
      "Test volumes (µL)",
      test_volumes_hint(nominal),
      answer => answers.test_volumes(answer, nominal),
    )
  }

  temperature = ask_until_valid(
    "Water temperature (°C)",
    "Enter a number from 0 to 40, with at most 2 decimal places.",
    answers.temperature,
  )
  pressure = ask_until_valid(
    "Air pressure (hPa)",
    "Enter a number from 600 to 1100, with at most 2 decimal places.",
    answers.pressure,
  )
  humidity = ask_until_valid(
    "Relative humidity (%)",
    "Enter a number from 0 to 100, with at most 2 decimal places.",
    answers.humidity,
  )

  conditions = Conditions { temperature, pressure, humidity }
  Setup { pipette, nominal, test_volumes, conditions }
}

const instructions = """

  Tare the balance before each weighing, and enter what it then shows.
  For a blank, dispense nothing and wait as long as a delivery takes.
  To repeat your last reading, or at a blank your last blank, enter s.
  Enter w to withdraw a mistyped weighing.

  """

const closing_question = "Close the series? (y, or w to withdraw a weighing)"
const reading_hint = "Enter a mass from 0 to 100000, with at most 4 decimal places."
const repeat_hint = "There's nothing to repeat."

fn blank_hint(max_loss: Loss) -> Text {
  "Enter 0 or a loss of up to {short(max_loss)} mg, such as -0.02, with at most 4 decimal places."
}

fn menu_line(weighing: Weighing) -> Choice {
  mass = weighing.mass
  match weighing.slot {
    :reading(at) => Choice {
      key: "r{at + 1}",
      name: "Reading {at + 1}",
      detail: "{short(mass)} mg",
    }
    :blank(at) => Choice { key: "b{at + 1}", name: "Blank {at + 1}", detail: "{short(-mass)} mg" }
  }
}

fn withdrawal_question(series: Series, chosen: Weighing) -> Text {
  copies = series.with_copies(chosen.slot).filter(each => each.slot != chosen.slot)
  names = copies.map(each => menu_line(each).name).join(", ")
  and_copies = match copies.size {
    0 => ""
    1 => ", and its copy {names}"
    else => ", and its copies {names}"
  }

  "Withdraw {menu_line(chosen).label()}{and_copies}?"
}

fn announce_withdrawal(gone: Weighing) { dialog.say("{menu_line(gone).label()} is withdrawn.") }

// Each weighing that was announced as withdrawn has gone and is counted, and no other has gone.
spec fn has_withdrawn_as_announced(before: Series, after: Series) -> Bool {
  after.withdrawals == before.withdrawals + announce_withdrawal.calls.size
    and (every announce_withdrawal(gone) returned _ { after.mass(gone.slot) is none })
    and (every slot: Slot {
      after.mass(slot) == before.mass(slot)
        or any announce_withdrawal(gone) returned _ { gone.slot == slot }
    })
}

// Withdraws a weighing and its copies.
fn withdraw(edit series: Series, chosen: Slot) {
  proved require series.is_weighed(chosen)

  claim has_withdrawn_as_announced(old series, series)
  claim before announce_withdrawal(gone) { (old series).mass(gone.slot) == gone.mass }

  going = series.withdraw(chosen)
  for at, weighing in going {
    invariant every i in 0..at { announce_withdrawal(going[i]) returned _ }

    announce_withdrawal(weighing)
  }
}

fn offer_withdrawal(edit series: Series) {
  claim series.readings.size == old series.readings.size
  claim if succeeds { has_withdrawn_as_announced(old series, series) }
  claim if succeeds { has_reported_refusals() and dialog.has_skipped_no_line() }
  claim every i in 0..series.blanks.size {
    series.blanks[i] is none or series.blanks[i] == (old series).blanks[i]
  }

  // The weighing that's chosen is the one on the line that was picked.
  claim before Series.withdraw(_, slot) {
    (old series).mass(slot) is some(mass)
      and last dialog.choose(_, lines) returned some(pick)
      and pick.at < lines.size
      and lines[pick.at] == menu_line(Weighing { slot, mass })
  }

  // The technician has typed its exact code, or else said yes to a question that names it.
  claim before Series.withdraw(_, slot) {
    dialog.choose_plainly returned some(_)
      or (last withdrawal_question(_, named) returned question
        and named.slot == slot
        and last dialog.confirm(question) returned true)
  }

  // Unless they say no, a pick withdraws that weighing and its copies. No other weighing changes.
  claim if succeeds {
    Series.withdraw.calls.size
      == if dialog.choose returned some(_) and dialog.confirm never returned false { 1 } else { 0 }
  }

  claim if succeeds {
    every slot: Slot {
      if any Series.withdraw(_, chosen) returned _ {
        slot == chosen or (old series).is_copy_of(slot, chosen)
      } {
        series.mass(slot) is none
      } else {
        series.mass(slot) == (old series).mass(slot)
      }
    }
  }

  weighings = series.weighings()
  if weighings.is_empty() { return dialog.refuse("There's nothing to withdraw yet.") }

  pick = dialog.choose("Withdraw which weighing?", weighings.map(menu_line)) else return
  chosen = weighings[pick.at]
  if pick.is_exact or dialog.confirm(withdrawal_question(series, chosen)) {
    withdraw(edit series, chosen.slot)
  }
}

fn question_for(series: Series, slot: Slot, kind: Kind, volume: TestVolume) -> Text {
  at_volume = if kind == :variable { " at {short(volume)} µL" } else { "" }
  match slot {
    :reading(at) => "Reading {at + 1} of {series.readings.size}{at_volume} (mg)"
    :blank(at) => "  Blank {at + 1} of {series.blanks.size} (mg)"
  }
}

// Fills a slot with the last mass of its kind. Only the weighings that stand in this series can be
// repeated, so neither a withdrawn mass nor another test volume's can get into a result.
fn repeat_last(edit series: Series, slot: Slot) {
  proved require series.next_slot() == slot

  mass = series.repeat(slot) else return dialog.refuse(repeat_hint)
  dialog.say("Taken as {menu_line(Weighing { slot, mass }).detail}.")
}

// Asks once for a slot's mass. The slot stays empty if the answer is anything else.
fn weigh(edit series: Series, slot: Slot, kind: Kind, volume: TestVolume) {
  proved require series.next_slot() == slot

  claim series.readings.size == old series.readings.size
  claim if succeeds { has_reported_refusals() and dialog.has_skipped_no_line() }
  claim if succeeds
      and every blank in (old series).blanks { (blank else 0) <= assessment.max_loss(volume) } {
    every blank in series.blanks { (blank else 0) <= assessment.max_loss(volume) }
  }

  // A weighing only changes by being recorded or withdrawn.
  claim if succeeds {
    series.withdrawals == old series.withdrawals + announce_withdrawal.calls.size
      and every announce_withdrawal(gone) returned _ { series.mass(gone.slot) is none }
  }

  claim if succeeds {
    every other: Slot {
      series.mass(other) == (old series).mass(other)
        or is_empty_or_recorded(other, series.mass(other))
    }
  }

  // An s fills the slot whenever there's a mass to repeat, and otherwise leaves it empty.
  claim if succeeds {
    every dialog.ask(_) returned answer {
      if answers.is_repeat(answer) {
        series.mass(slot) == match slot {
          :reading(_) => (old series).last_reading()
          :blank(_) => (old series).last_blank()
        }
      }
    }
  }

  // It makes a copy of the last such weighing, and a mass that's typed is a copy of nothing.
  claim if succeeds {
    every dialog.ask(_) returned answer {
      if answers.is_repeat(answer) {
        (old series).last_like(slot) is not some(source) or series.is_copy_of(slot, source)
      } else {
        not series.sources.has(slot)
      }
    }
  }

  answer = dialog.ask(question_for(series, slot, kind, volume))
  if answers.is_withdrawal(answer) { return offer_withdrawal(edit series) }
  if answers.is_repeat(answer) { return repeat_last(edit series, slot) }

  match slot {
    :reading(at) => {
      mass = answers.reading(answer) else return dialog.refuse(reading_hint)
      series.record_reading(at, mass)
    }
    :blank(at) => {
      max_loss = assessment.max_loss(volume)
      loss = answers.blank(answer, max_loss) else return dialog.refuse(blank_hint(max_loss))
      series.record_blank(at, loss)
    }
  }
}

spec fn is_empty_or_recorded(slot: Slot, mass: Milligrams?) -> Bool {
  mass is none or match slot {
    :reading(at) => any Series.record_reading(_, i, recorded) returned _ {
      i == at and mass == recorded
    }
    :blank(at) => any Series.record_blank(_, i, recorded) returned _ {
      i == at and mass == recorded
    }
  }
}

// The mass was recorded in that slot, and after every withdrawal from it.
spec fn stands(slot: Slot, mass: Milligrams) -> Bool {
  is_empty_or_recorded(slot, mass) and after announce_withdrawal(gone) returned _ {
    gone.slot != slot or is_empty_or_recorded(slot, mass)
  }
}

// The series closes before any result is shown, so the verdict can't guide a withdrawal.
fn weigh_series(required: ReadingCount, kind: Kind, volume: TestVolume) -> Closed {
  claim if succeeds { result.readings.size == required }
  claim if succeeds {
    every loss in result.blanks { assessment.is_allowed_loss(loss, volume) }
  }

  claim if succeeds { has_reported_refusals() }
  claim if succeeds { dialog.has_skipped_no_line() }
  claim if succeeds { result.withdrawals == announce_withdrawal.calls.size }
  claim if succeeds {
    last dialog.ask(asked) returned answer
      and asked == closing_question
      and dialog.yes_or_no(answer) == true
  }

  // Whatever the question, w leads to the menu, and no answer is read in any other way.
  claim after dialog.ask(_) returned answer {
    if answers.is_withdrawal(answer) { offer_withdrawal called }
  }

  claim never uses dialog.confirm except [offer_withdrawal]
  claim never uses Series.withdraw except [offer_withdrawal]
  claim never uses Stdin except [dialog.ask, dialog.choose, dialog.confirm]
  claim never uses Terminal except [dialog.ask, dialog.choose, dialog.confirm, Terminal.is_terminal]

  // Each mass in the result was recorded in its slot, and after every withdrawal from that slot.
  claim if succeeds {
    every slot: Slot { is_empty_or_recorded(slot, result.mass(slot)) }
  }

  claim if succeeds {
    after announce_withdrawal(gone) returned _ {
      is_empty_or_recorded(gone.slot, result.mass(gone.slot))
    }
  }

  // What's recorded is the latest answer, and the question was about that slot and this volume.
  // Blanks are held to this volume's own limit, and to no tighter one. An s stands for the last
  // mass of the same kind.
  claim before Series.record_reading(series, at, mass) {
    last dialog.ask(asked) returned answer
      and asked == question_for(series, :reading(at), kind, volume)
      and if answers.is_repeat(answer) {
        series.last_reading() == mass
      } else {
        answers.reading(answer) == mass
      }
  }

  claim before Series.record_blank(series, at, loss) {
    last dialog.ask(asked) returned answer
      and asked == question_for(series, :blank(at), kind, volume)
      and if answers.is_repeat(answer) {
        series.last_blank() == loss
      } else {
        answers.blank(answer, assessment.max_loss(volume)) == loss
      }
  }

  // An s never takes a mass of the other kind, another series' mass or a withdrawn one.
  claim before Series.record_reading(series, _, mass) {
    last dialog.ask(_) returned answer
      and (not answers.is_repeat(answer)
        or (series.reading_order.last() is some(at) and stands(:reading(at), mass)))
  }

  claim before Series.record_blank(series, _, loss) {
    last dialog.ask(_) returned answer
      and (not answers.is_repeat(answer)
        or (series.blank_order.last() is some(at) and stands(:blank(at), loss)))
  }

  var series = Series.new(required)
  loop {
    invariant every blank in series.blanks { (blank else 0) <= assessment.max_loss(volume) }
    invariant has_reported_refusals()
    invariant dialog.has_skipped_no_line()
    invariant series.withdrawals == announce_withdrawal.calls.size
    invariant every slot: Slot { is_empty_or_recorded(slot, series.mass(slot)) }
    invariant after announce_withdrawal(gone) returned _ {
      is_empty_or_recorded(gone.slot, series.mass(gone.slot))
    }

    if series.next_slot() is some(slot) {
      prove if series.reading_order.last() is some(at) {
        series.mass(:reading(at)) is some(mass) and stands(:reading(at), mass)
      }

      prove if series.blank_order.last() is some(at) {
        series.mass(:blank(at)) is some(loss) and stands(:blank(at), loss)
      }

      weigh(edit series, slot, kind, volume)
      continue
    }

    answer = dialog.ask(closing_question)
    closes = if answers.is_withdrawal(answer) { false } else { dialog.yes_or_no(answer) }
    match closes {
      some(true) => return series.close() else panic("no slot is empty")
      some(false) => offer_withdrawal(edit series)
      none => dialog.refuse("Enter y to close the series, or w to withdraw a weighing.")
    }
  }
}

fn assess_volume(setup: Setup, at: Size, required: ReadingCount) -> Assessment {
  proved require at < setup.test_volumes.size

  claim if succeeds {
    result.target == setup.target(at) and result.conditions == setup.conditions
  }

  claim if succeeds { result.weighings.readings.size == required }

  // Its weighings are those that were entered for this volume.
  claim if succeeds {
    last weigh_series(_, kind, volume) returned weighings
      and kind == setup.kind()
      and volume == result.target.volume
      and weighings == result.weighings
  }

  target = setup.target(at)
  if setup.kind() == :variable {
    count = setup.test_volumes.size
    dialog.say("Series {at + 1} of {count}: set the pipette to {short(target.volume)} µL.")
  }

  weighings = weigh_series(required, setup.kind(), target.volume)
  Assessment.of(target, setup.conditions, weighings)
}

pub fn check_pipette(required: ReadingCount, kind: Kind) -> Check {
  claim if succeeds { has_reported_refusals() }
  claim if succeeds { dialog.has_skipped_no_line() }
  claim if succeeds {
    every done in result.assessments { done.weighings.readings.size == required }
  }

  claim if succeeds { result.setup.kind() == kind }
  claim if succeeds { last ask_setup returned entered and result.setup == entered }
  claim if succeeds {
    every at in 0..result.assessments.size {
      any assess_volume(_, i, _) returned done { i == at and done == result.assessments[at] }
    }
  }

  setup = ask_setup(kind)
  dialog.say(instructions)
  var assessments = List<Assessment>()
  for at in 0..setup.test_volumes.size {
    invariant every done in assessments { done.weighings.readings.size == required }

    assessments.push(assess_volume(setup, at, required))
  }

  Check.of(setup, assessments)
}
