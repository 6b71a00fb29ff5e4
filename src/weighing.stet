// Asks for the readings and blanks of one series, until the technician closes it.
import ./accuracy { TestVolume }
import ./answers
import ./assessment { Kind }
import ./conversion { Loss }
import ./dialog
import ./refusals { no_piped_answer_was_bad }
import ./report { short }
import ./series { Closed, Mass, ReadingCount, Series, Slot, Weighing }
import ./withdrawal { announce_withdrawal, has_withdrawn_each_announced, offer_withdrawal }
import ./wording

const closing_question = "Close the series? (y, or w to withdraw a weighing)"
const reading_hint = "Enter a mass from 0 to 100000, with at most 4 decimal places."
const repeat_hint = "There's nothing to repeat."

fn blank_hint(max_loss: Loss) -> Text {
  "Enter 0 or a loss of up to {short(max_loss)} mg, such as -0.02, with at most 4 decimal places."
}

fn question_for(series: Series, slot: Slot, kind: Kind, volume: TestVolume) -> Text {
  at_volume = if kind == :variable { " at {short(volume)} µL" } else { "" }
  match slot {
    :reading(at) => "Reading {at + 1} of {series.required}{at_volume} (mg)"
    :blank(at) => "  Blank {at + 1} of {series.required - 1} (mg)"
  }
}

// Fills a slot with the last mass of its kind. Only the weighings that stand in this series can be
// repeated, so neither a withdrawn mass nor another test volume's can get into a result.
fn repeat_last(edit series: Series, slot: Slot) {
  proved require series.next_slot() == slot

  claim if succeeds { no_piped_answer_was_bad() }

  mass = series.repeat(slot) else return dialog.refuse(repeat_hint)
  dialog.say("Taken as {wording.mass(Weighing { slot, mass })}.")
}

// Asks once for a slot's mass. The slot stays empty if the answer is anything else.
fn weigh(edit series: Series, slot: Slot, kind: Kind, volume: TestVolume) {
  proved require series.next_slot() == slot

  claim series.required == old series.required
  claim if succeeds { no_piped_answer_was_bad() }
  claim if succeeds and has_allowed_blanks(old series, volume) {
    has_allowed_blanks(series, volume)
  }

  // A weighing only changes by being recorded or withdrawn.
  claim if succeeds { has_withdrawn_each_announced(old series, series) }
  claim if succeeds {
    every other: Slot {
      series.mass(other) == (old series).mass(other)
        or is_empty_or_recorded(other, series.mass(other))
    }
  }

  // An s fills the slot whenever there's a mass to repeat, and otherwise leaves it empty.
  claim if succeeds {
    every dialog.ask(_) returned answer {
      if answers.is_repeat(answer) { series.mass(slot) == mass_to_repeat(old series, slot) }
    }
  }

  // It makes a copy of the last such weighing, and a mass that's typed is a copy of nothing.
  claim if succeeds {
    every dialog.ask(_) returned answer {
      if answers.is_repeat(answer) {
        (old series).expected_source(slot) is not some(source) or series.is_copy_of(slot, source)
      } else {
        not series.sources.has(slot)
      }
    }
  }

  answer = dialog.ask(question_for(series, slot, kind, volume))
  if answers.is_withdrawal(answer) { return offer_withdrawal(edit series) }
  if answers.is_repeat(answer) { return repeat_last(edit series, slot) }

  mass = match slot {
    :reading(_) => answers.reading(answer) else return dialog.refuse(reading_hint)
    :blank(_) => {
      max_loss = assessment.max_loss(volume)
      answers.blank(answer, max_loss) else return dialog.refuse(blank_hint(max_loss))
    }
  }

  series.record(slot, mass)
}

// The series closes before any result is shown, so the verdict can't guide a withdrawal.
pub fn weigh_series(required: ReadingCount, kind: Kind, volume: TestVolume) -> Closed {
  // The series is complete, and the technician said yes to closing it.
  claim if succeeds { result.readings.size == required and was_closed_with_yes() }

  // Nothing got through that should have been refused.
  claim if succeeds { no_piped_answer_was_bad() }
  claim if succeeds {
    every loss in result.blanks { assessment.is_allowed_loss(loss, volume) }
  }

  // Only an answer is recorded, and an s can't bring in a mass that doesn't belong.
  claim before Series.record(series, slot, mass) {
    was_just_entered(series, slot, mass, kind, volume)
  }

  claim before Series.record(series, slot, mass) { repeats_only_what_stands(series, slot, mass) }

  // The result has only what was recorded and not withdrawn, and it counts each withdrawal.
  claim if succeeds {
    every slot: Slot { stands(slot, result.mass(slot)) }
  }

  claim if succeeds { result.withdrawals == announce_withdrawal.calls.size }

  // Whatever the question, w leads to the menu, and only the menu withdraws.
  claim after dialog.ask(_) returned answer {
    if answers.is_withdrawal(answer) { offer_withdrawal called }
  }

  claim never uses Series.withdraw except [offer_withdrawal]

  // No answer is read in a way that the claims above would miss.
  claim never uses dialog.confirm except [offer_withdrawal]
  claim never uses Stdin except [dialog.ask, dialog.choose, dialog.confirm]
  claim never uses Terminal except [dialog.ask, dialog.choose, dialog.confirm, Terminal.is_terminal]

  var series = Series.new(required)
  loop {
    invariant has_allowed_blanks(series, volume)
    invariant no_piped_answer_was_bad()
    invariant series.withdrawals == announce_withdrawal.calls.size
    invariant every slot: Slot { is_empty_or_recorded(slot, series.mass(slot)) }
    invariant after announce_withdrawal(gone) returned _ {
      is_empty_or_recorded(gone.slot, series.mass(gone.slot))
    }

    if series.next_slot() is some(slot) {
      prove if series.expected_source(slot) is some(source) {
        series.mass(source) is some(mass) and stands(source, mass)
      }

      weigh(edit series, slot, kind, volume)
      continue
    }

    answer = dialog.ask(closing_question)
    closes = if answers.is_withdrawal(answer) { false } else { dialog.yes_or_no(answer) }
    match closes {
      some(true) => return series.close() else panic("no slot is empty")
      some(false) => offer_withdrawal(edit series)
      none => dialog.refuse("Enter y to close the series, or w to withdraw a weighing.")
    }
  }
}

// The rest of this file defines the terms of the claims above.

spec fn was_closed_with_yes() -> Bool {
  last dialog.ask(asked) returned answer
    and asked == closing_question
    and dialog.yes_or_no(answer) == true
}

spec fn has_allowed_blanks(series: Series, volume: TestVolume) -> Bool {
  every at: Size {
    (series.mass(:blank(at)) else 0) <= assessment.max_loss(volume)
  }
}

spec fn mass_to_repeat(series: Series, slot: Slot) -> Mass? {
  if series.expected_source(slot) is some(source) { series.mass(source) } else { none }
}

// The mass is the latest answer, and the question was about that slot and this volume. Blanks are
// held to this volume's own limit, and to no tighter one.
spec fn was_just_entered(
  series: Series,
  slot: Slot,
  mass: Mass,
  kind: Kind,
  volume: TestVolume,
) -> Bool {
  last dialog.ask(asked) returned answer
    and asked == question_for(series, slot, kind, volume)
    and if answers.is_repeat(answer) {
      mass_to_repeat(series, slot) == mass
    } else {
      match slot {
        :reading(_) => answers.reading(answer) == mass
        :blank(_) => answers.blank(answer, assessment.max_loss(volume)) == mass
      }
    }
}

// If the latest answer is s, its mass isn't of the other kind, from another series or withdrawn.
spec fn repeats_only_what_stands(series: Series, slot: Slot, mass: Mass) -> Bool {
  last dialog.ask(_) returned answer
    and (not answers.is_repeat(answer)
      or (series.expected_source(slot) is some(source)
        and (source is :reading(_)) == (slot is :reading(_))
        and stands(source, mass)))
}

spec fn is_empty_or_recorded(slot: Slot, mass: Mass?) -> Bool {
  mass is none
    or any Series.record(_, filled, recorded) returned _ { filled == slot and mass == recorded }
}

// Unless the slot is empty, its mass was recorded there, and after every withdrawal from it.
spec fn stands(slot: Slot, mass: Mass?) -> Bool {
  is_empty_or_recorded(slot, mass) and after announce_withdrawal(gone) returned _ {
    gone.slot != slot or is_empty_or_recorded(slot, mass)
  }
}
