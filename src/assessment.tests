import ./samples { Sample, assess_each, good_at_10, good_at_100, high_at_30 }

test "a pipette passes if it's within its limits at every test volume" {
  expect assess_each([good_at_100(), good_at_10()]).verdict() == :pass
}

test "either error at any one test volume fails the pipette" {
  bad = each(high_at_30(), Sample { volume: 50, readings: [49.5, 50.2, 49.5, 50.2] })
  var samples: List<Sample> = [good_at_100(), good_at_10()]
  at = each(0..=2)
  samples.insert(at, bad)

  check = assess_each(samples)
  expect check.verdict() == :fail
  for i, assessment in check.assessments { expect assessment.is_within_limits() == (i != at) }
}

test "a blank's limit follows the test volume" {
  expect max_loss(each(0.1, 5.0099)) == 0.05
  expect max_loss(10) == 0.1 and max_loss(100) == 1
}
