// The menu from which the technician withdraws a weighing and its copies.
import ./dialog { Choice }
import ./refusals { no_piped_answer_was_bad }
import ./series { Series, Slot, Weighing }
import ./wording

fn menu_line(weighing: Weighing) -> Choice {
  key = match weighing.slot {
    :reading(at) => "r{at + 1}"
    :blank(at) => "b{at + 1}"
  }

  Choice { key, name: wording.name(weighing.slot), detail: wording.mass(weighing) }
}

fn withdrawal_question(series: Series, chosen: Weighing) -> Text {
  copies = series.with_copies(chosen.slot).filter(each => each.slot != chosen.slot)
  names = copies.map(each => wording.name(each.slot)).join(", ")
  and_copies = match copies.size {
    0 => ""
    1 => ", and its copy {names}"
    else => ", and its copies {names}"
  }

  "Withdraw {wording.name_and_mass(chosen)}{and_copies}?"
}

pub fn announce_withdrawal(gone: Weighing) {
  dialog.say("{wording.name_and_mass(gone)} is withdrawn.")
}

// Each weighing that was announced as withdrawn has gone, and the count is of just those.
pub spec fn has_withdrawn_each_announced(before: Series, after: Series) -> Bool {
  after.withdrawals == before.withdrawals + announce_withdrawal.calls.size
    and every announce_withdrawal(gone) returned _ { after.mass(gone.slot) is none }
}

// That holds, and no other slot has changed.
spec fn has_withdrawn_as_announced(before: Series, after: Series) -> Bool {
  has_withdrawn_each_announced(before, after) and every slot: Slot {
    after.mass(slot) == before.mass(slot)
      or any announce_withdrawal(gone) returned _ { gone.slot == slot }
  }
}

// Withdraws a weighing and its copies.
fn withdraw(edit series: Series, chosen: Slot) {
  proved require series.is_weighed(chosen)

  claim has_withdrawn_as_announced(old series, series)
  claim before announce_withdrawal(gone) { (old series).mass(gone.slot) == gone.mass }

  going = series.withdraw(chosen)
  for at, weighing in going {
    invariant every i in 0..at { announce_withdrawal(going[i]) returned _ }

    announce_withdrawal(weighing)
  }
}

pub fn offer_withdrawal(edit series: Series) {
  claim series.required == old series.required
  claim if succeeds { has_withdrawn_as_announced(old series, series) }
  claim if succeeds { no_piped_answer_was_bad() }
  claim every slot: Slot {
    series.mass(slot) is none or series.mass(slot) == (old series).mass(slot)
  }

  // The weighing that's chosen is the one on the line that was picked.
  claim before Series.withdraw(_, slot) {
    (old series).mass(slot) is some(mass)
      and last dialog.choose(_, lines) returned some(pick)
      and pick.at < lines.size
      and lines[pick.at] == menu_line(Weighing { slot, mass })
  }

  // The technician has typed its exact code, or else said yes to a question that names it.
  claim before Series.withdraw(_, slot) {
    dialog.choose_plainly returned some(_)
      or (last withdrawal_question(_, named) returned question
        and named.slot == slot
        and last dialog.confirm(question) returned true)
  }

  // Unless they say no, a pick withdraws that weighing and its copies. No other weighing changes.
  claim if succeeds {
    Series.withdraw.calls.size
      == if dialog.choose returned some(_) and dialog.confirm never returned false { 1 } else { 0 }
  }

  claim if succeeds {
    every slot: Slot {
      if any Series.withdraw(_, chosen) returned _ {
        slot == chosen or (old series).is_copy_of(slot, chosen)
      } {
        series.mass(slot) is none
      } else {
        series.mass(slot) == (old series).mass(slot)
      }
    }
  }

  weighings = series.weighings()
  if weighings.is_empty() { return dialog.refuse("There's nothing to withdraw yet.") }

  pick = dialog.choose("Withdraw which weighing?", weighings.map(menu_line)) else return
  chosen = weighings[pick.at]
  if pick.is_exact or dialog.confirm(withdrawal_question(series, chosen)) {
    withdraw(edit series, chosen.slot)
  }
}
