fn verdict_at_100(volumes: Volumes) -> Verdict { Accuracy.of(volumes, Target.full(100)).verdict() }

test "the figures of a worked example" {
  // The mean is 100.2, and the standard deviation is the square root of 0.2 / 3.
  accuracy = Accuracy.of([99.9, 100.1, 100.3, 100.5], Target.full(100))
  expect accuracy.mean == 100.2
  expect accuracy.systematic == 0.2
  expect accuracy.random == 0.258
}

test "a systematic error at its limit passes, and any more fails" {
  expect verdict_at_100([100.8, 100.8, 100.8]) == :pass
  expect verdict_at_100([100.8, 100.8, 100.8001]) == :fail
  expect verdict_at_100([99.2, 99.2, 99.2]) == :pass
  expect verdict_at_100([99.2, 99.2, 99.1999]) == :fail
}

test "a random error at its limit passes, and any more fails" {
  expect verdict_at_100([99.7, 100, 100.3]) == :pass
  expect verdict_at_100([99.6999, 100, 100.3001]) == :fail
}

test "a pipette that gives nothing fails" {
  accuracy = Accuracy.of([0, 0, 0, 0], Target.full(1))
  expect accuracy.systematic == -100 and accuracy.random == 0
  expect accuracy.verdict() == :fail
}

test "each band of limits includes its upper end" {
  expect limits_for(each(1, 3)) == Limits { systematic: 2.5, random: 2 }
  expect limits_for(each(3.0001, 5)) == Limits { systematic: 2.5, random: 1.5 }
  expect limits_for(each(5.0001, 10)) == Limits { systematic: 1.2, random: 0.8 }
  expect limits_for(each(10.0001, 50)) == Limits { systematic: 1, random: 0.5 }
  expect limits_for(each(50.0001, 5000)) == Limits { systematic: 0.8, random: 0.3 }
  expect limits_for(each(5000.0001, 20_000)) == Limits { systematic: 0.6, random: 0.3 }
}

fn limits_of_100_at(volume: TestVolume) -> Limits { limits_at(Target { volume, nominal: 100 }) }

test "the limits are scaled to the test volume, and rounded down" {
  expect limits_of_100_at(100) == Limits { systematic: 0.8, random: 0.3 }
  expect limits_of_100_at(99.9999) == Limits { systematic: 0.8, random: 0.3 }
  expect limits_of_100_at(70) == Limits { systematic: 1.142, random: 0.428 }
  expect limits_of_100_at(30) == Limits { systematic: 2.666, random: 1 }
  expect limits_of_100_at(10) == Limits { systematic: 8, random: 3 }
  expect limits_at(Target { volume: 0.1, nominal: 1 }) == Limits { systematic: 25, random: 20 }
}

// Each of these that fails is within the unrounded limit.
test "a test volume is judged by its rounded limits" {
  at_30 = Target { volume: 30, nominal: 100 }
  expect Accuracy.of(List.filled(2, each(Volume(30.7998), 29.2002)), at_30).verdict() == :pass
  expect Accuracy.of(List.filled(2, each(Volume(30.7999), 29.2001)), at_30).verdict() == :fail

  at_70 = Target { volume: 70, nominal: 100 }
  expect Accuracy.of([69.7004, 70, 70.2996], at_70).verdict() == :pass
  expect Accuracy.of([69.7003, 70, 70.2997], at_70).verdict() == :fail
}

test "the most and the largest volumes don't overflow" {
  large = each(1, 50, 100)
  volumes: Volumes = List.filled_by(100, at => if at < large { Volume(202_000) } else { Volume(0) })
  target = each(Target { volume: 0.1, nominal: 1 }, Target.full(1), Target.full(20_000))
  expect Accuracy.of(volumes, target).verdict() == :fail
}

test "the errors match the textbook formulas" (volumes: Volumes, target: Target) {
  values = volumes.map(volume => F64(volume))
  mean = values.sum() / F64(values.size)
  deviation = (values.sum(value => (value - mean).powi(2)) / F64(values.size - 1)).sqrt()
  systematic = 100.0 * (mean - F64(target.volume)) / F64(target.volume)
  random = if mean == 0.0 { 0.0 } else { 100.0 * deviation / mean }

  accuracy = Accuracy.of(volumes, target)
  expect F64(accuracy.mean).is_near(mean, 0.000051)
  expect F64(accuracy.systematic).is_near(systematic, 0.001001)
  expect F64(accuracy.random).is_near(random + 0.0005, 0.000501)
}
