// Leads the technician through one check.
import ./assessment { Assessment, Check, Kind, Setup }
import ./dialog
import ./refusals { no_piped_answer_was_bad }
import ./report { short }
import ./series { ReadingCount }
import ./setup_questions { ask_setup }
import ./weighing { weigh_series }

const instructions = """

  Tare the balance before each weighing, and enter what it then shows.
  For a blank, dispense nothing and wait as long as a delivery takes.
  To repeat your last reading, or at a blank your last blank, enter s.
  Enter w to withdraw a mistyped weighing.

  """

fn assess_volume(setup: Setup, at: Size, required: ReadingCount) -> Assessment {
  proved require at < setup.test_volumes.size

  claim if succeeds {
    result.target == setup.target(at) and result.conditions == setup.conditions
  }

  claim if succeeds { result.weighings.readings.size == required }

  // Its weighings are those that were entered for this volume.
  claim if succeeds {
    last weigh_series(_, kind, volume) returned weighings
      and kind == setup.kind()
      and volume == result.target.volume
      and weighings == result.weighings
  }

  target = setup.target(at)
  if setup.kind() == :variable {
    count = setup.test_volumes.size
    dialog.say("Series {at + 1} of {count}: set the pipette to {short(target.volume)} µL.")
  }

  weighings = weigh_series(required, setup.kind(), target.volume)
  Assessment.of(target, setup.conditions, weighings)
}

pub fn check_pipette(required: ReadingCount, kind: Kind) -> Check {
  claim if succeeds { no_piped_answer_was_bad() }
  claim if succeeds {
    every done in result.assessments { done.weighings.readings.size == required }
  }

  claim if succeeds { result.setup.kind() == kind }
  claim if succeeds { last ask_setup returned entered and result.setup == entered }
  claim if succeeds {
    every at in 0..result.assessments.size {
      any assess_volume(_, i, _) returned done { i == at and done == result.assessments[at] }
    }
  }

  setup = ask_setup(kind)
  dialog.say(instructions)
  var assessments = List<Assessment>()
  for at in 0..setup.test_volumes.size {
    invariant every done in assessments { done.weighings.readings.size == required }

    assessments.push(assess_volume(setup, at, required))
  }

  Check.of(setup, assessments)
}
