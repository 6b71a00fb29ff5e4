// How a weighing is put to the technician, in the menu and in messages.
import ./report { short }
import ./series { Slot, Weighing }

pub fn name(slot: Slot) -> Text {
  match slot {
    :reading(at) => "Reading {at + 1}"
    :blank(at) => "Blank {at + 1}"
  }
}

// A blank's loss is negative, as it was typed.
pub fn mass(weighing: Weighing) -> Text {
  match weighing.slot {
    :reading(_) => "{short(weighing.mass)} mg"
    :blank(_) => "{short(-weighing.mass)} mg"
  }
}

pub fn name_and_mass(weighing: Weighing) -> Text { "{name(weighing.slot)}: {mass(weighing)}" }
