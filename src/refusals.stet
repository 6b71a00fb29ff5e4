// The rule that a bad answer stops a piped check, in the terms that claims use.
import ./answers
import ./dialog
import ./series { Series }

// The rule has two halves: a bad answer is always refused, and nothing goes on after a piped answer
// has been refused.
pub spec fn no_piped_answer_was_bad() -> Bool {
  every_bad_answer_was_refused() and dialog.no_piped_answer_was_refused()
}

// No answer so far was bad, or else `dialog.refuse` has been called. One call is enough, since in a
// pipe the first is also the last.
spec fn every_bad_answer_was_refused() -> Bool {
  dialog.refuse called
    or (dialog.yes_or_no never returned none
      and answers.pipette never returned none
      and answers.nominal never returned none
      and answers.test_volumes never returned none
      and answers.temperature never returned none
      and answers.pressure never returned none
      and answers.humidity never returned none
      and answers.reading never returned none
      and answers.blank never returned none
      and Series.repeat never returned none)
}
