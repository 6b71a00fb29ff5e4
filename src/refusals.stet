// The rule that a bad answer stops a piped check, in the terms that claims use.
import ./answers
import ./dialog
import ./series { Series }

// Every answer so far has been accepted, or else `dialog.refuse` has been called.
pub spec fn has_reported_refusals() -> Bool {
  dialog.refuse called
    or (dialog.yes_or_no never returned none
      and answers.pipette never returned none
      and answers.nominal never returned none
      and answers.test_volumes never returned none
      and answers.temperature never returned none
      and answers.pressure never returned none
      and answers.humidity never returned none
      and answers.reading never returned none
      and answers.blank never returned none
      and Series.repeat never returned none)
}
