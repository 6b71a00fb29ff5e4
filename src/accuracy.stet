// The errors of a set of volumes, and the verdict on them. The arithmetic is exact, and each error
// is rounded away from zero. So it's within a limit just when the unrounded error is.
import ./conversion { Microliters, Volume }

pub type Percent = Decimal(3)

// A ratio of 1, in the units of a Percent.
const whole = 100_000

// The table of limits covers these volumes.
pub type Nominal = Microliters where 1 <= it <= 20_000

pub type TestVolume = Microliters where 0.1 <= it <= 20_000

// A pipette is tested at volumes from a tenth of its nominal volume to all of it.
pub fn is_in_range(volume: TestVolume, nominal: Nominal) -> Bool {
  nominal <= volume * 10 and volume <= nominal
}

// The volume that a pipette is set to deliver, and the pipette's nominal volume.
pub data Target { volume: TestVolume, nominal: Nominal } where is_in_range(volume, nominal)

pub fn Target.full(nominal: Nominal) -> Target { Target { volume: nominal, nominal } }

pub type Volumes = List<Volume> where 2 <= it.size <= 100

pub data Limits { systematic: Percent, random: Percent }

pub table Verdict | word: Str {
  pass            | "PASS"
  fail            | "FAIL"
}

pub data Accuracy { mean: Microliters, systematic: Percent, random: Percent, limits: Limits }

// From ISO 8655-2:2022, for a single-channel air-displacement pipette at its nominal volume.
pub fn limits_for(nominal: Nominal) -> Limits {
  if nominal <= 3 { return Limits { systematic: 2.5, random: 2.0 } }
  if nominal <= 5 { return Limits { systematic: 2.5, random: 1.5 } }
  if nominal <= 10 { return Limits { systematic: 1.2, random: 0.8 } }
  if nominal <= 50 { return Limits { systematic: 1.0, random: 0.5 } }
  if nominal <= 5000 { return Limits { systematic: 0.8, random: 0.3 } }
  Limits { systematic: 0.6, random: 0.3 }
}

// limit × nominal / test volume, rounded down to 0.001%.
pub spec fn is_scaled_limit(scaled: Percent, limit: Percent, target: Target) -> Bool {
  scaled.units * target.volume.units
    <= limit.units * target.nominal.units
    < (scaled.units + 1) * target.volume.units
}

pub fn limits_at(target: Target) -> Limits {
  claim is_scaled_limit(result.systematic, limits_for(target.nominal).systematic, target)
  claim is_scaled_limit(result.random, limits_for(target.nominal).random, target)
  claim if target.volume == target.nominal { result == limits_for(target.nominal) }

  limits = limits_for(target.nominal)
  Limits { systematic: scale(limits.systematic, target), random: scale(limits.random, target) }
}

fn scale(limit: Percent, target: Target) -> Percent {
  require 0 <= limit <= 100

  Percent.units(limit.units * target.nominal.units / target.volume.units)
}

spec fn total(volumes: [Volume]) -> Int { volumes.sum(volume => volume.units) }

// The sum of the squared deviations from the mean, times n² so that it's a whole number.
spec fn scatter(volumes: [Volume]) -> Int {
  volumes.sum(volume => square(volumes.size * volume.units - total(volumes)))
}

spec fn square(n: Int) -> Int { n * n }

// |mean - test volume| / test volume <= limit, with the divisions multiplied out.
pub spec fn is_true_within(volumes: [Volume], test_volume: TestVolume, limit: Percent) -> Bool {
  expected = volumes.size * test_volume.units
  -limit.units * expected <= (total(volumes) - expected) * 100_000 <= limit.units * expected
}

// standard deviation / mean <= limit, squared and with the divisions multiplied out.
pub spec fn is_precise_within(volumes: [Volume], limit: Percent) -> Bool {
  scatter(volumes) * square(100_000)
    <= square(limit.units) * ((volumes.size - 1) * square(total(volumes)))
}

// The mean, to the nearest 0.0001 µL. A tie goes up.
pub spec fn is_mean(mean: Microliters, volumes: [Volume]) -> Bool {
  -volumes.size < (mean.units * volumes.size - total(volumes)) * 2 <= volumes.size
}

// (mean - test volume) / test volume, with its sign, rounded away from zero to 0.001%.
pub spec fn is_systematic_error(
  error: Percent,
  volumes: [Volume],
  test_volume: TestVolume,
) -> Bool {
  expected = volumes.size * test_volume.units
  excess = (total(volumes) - expected) * 100_000
  if excess >= 0 {
    (error.units - 1) * expected < excess <= error.units * expected
  } else {
    error.units * expected <= excess < (error.units + 1) * expected
  }
}

// The tightest limit that the volumes meet, which is their random error rounded up to 0.001%.
pub spec fn is_random_error(error: Percent, volumes: [Volume]) -> Bool {
  error >= 0
    and is_precise_within(volumes, error)
    and (error == 0 or not is_precise_within(volumes, Percent.units(error.units - 1)))
}

// Returns how far the mean is from the test volume. It's negative if the pipette gives too little.
fn systematic_error(volumes: Volumes, test_volume: TestVolume) -> Percent {
  claim every limit: Percent {
    (result.abs() <= limit) == is_true_within(volumes, test_volume, limit)
  }

  claim is_systematic_error(result, volumes, test_volume)

  expected = volumes.size * test_volume.units
  excess = volumes.sum(volume => volume.units) - expected
  Percent.units(excess.mul_div(whole, expected, :up) else panic("the volumes are bounded"))
}

// Returns the coefficient of variation, from the sample standard deviation.
fn random_error(volumes: Volumes) -> Percent {
  claim every limit: Percent {
    if limit >= 0 { (result <= limit) == is_precise_within(volumes, limit) }
  }

  claim is_random_error(result, volumes)

  sum = volumes.sum(volume => volume.units)
  var squares: i128 = 0
  for at, volume in volumes {
    invariant squares
      == volumes[..at].sum(done => square(volumes.size * done.units - total(volumes)))

    // No volume is more than the sum, which bounds the squares and so the root below.
    invariant 0 <= squares <= at * 10_000 * square(sum)
    invariant squares <= at * square(202_000_000_000)

    deviation = i128(volumes.size * volume.units - sum)
    prove 0 <= volume.units <= sum <= 202_000_000_000
    prove -100 * sum <= deviation <= 100 * sum
    prove square(deviation) <= 10_000 * square(sum)
    prove -202_000_000_000 <= deviation <= 202_000_000_000
    squares += deviation * deviation
  }

  // Equal volumes don't vary, even if they're all 0 and there's no mean to divide by.
  if squares == 0 { return 0 }

  prove 0 <= sum <= 202_000_000_000
  prove squares <= 1_000_000 * square(sum)
  Percent.units(ceiling_root(squares * whole * whole, (volumes.size - 1) * (i128(sum) * sum)))
}

// Returns the square root of a fraction, rounded up.
fn ceiling_root(numerator: i128, denominator: i128) -> Int {
  require numerator > 0, denominator > 0
  proved require numerator <= denominator * Int.max_value()

  claim every bound: Int {
    if bound >= 0 {
      (result <= bound) == (numerator <= square(bound) * denominator)
    }
  }

  Int((numerator - 1) / denominator).isqrt() + 1
}

pub fn Accuracy.of(volumes: Volumes, target: Target) -> Accuracy {
  claim result.limits == limits_at(target)
  claim is_mean(result.mean, volumes)
  claim is_systematic_error(result.systematic, volumes, target.volume)
  claim is_random_error(result.random, volumes)

  // The volumes pass just when both of their unrounded errors are within the target's limits.
  claim (result.verdict() == :pass) == meets_limits(volumes, target)

  Accuracy {
    mean: Microliters.units(volumes.sum(volume => volume.units)).div(volumes.size, :half_up),
    systematic: systematic_error(volumes, target.volume),
    random: random_error(volumes),
    limits: limits_at(target),
  }
}

pub spec fn meets_limits(volumes: [Volume], target: Target) -> Bool {
  is_true_within(volumes, target.volume, limits_at(target).systematic)
    and is_precise_within(volumes, limits_at(target).random)
}

pub fn Accuracy.is_systematic_ok(self) -> Bool { @systematic.abs() <= @limits.systematic }

pub fn Accuracy.is_random_ok(self) -> Bool { @random <= @limits.random }

pub fn Accuracy.verdict(self) -> Verdict {
  if @is_systematic_ok() and @is_random_ok() { :pass } else { :fail }
}

// No row of the table may let a pipette pass if it always gives 3% too little, or 3% too much.
pub proof fn a_pipette_that_is_always_off_fails(volumes: Volumes, nominal: Nominal) {
  require (every volume in volumes { volume.units * 100 <= nominal.units * 97 })
    or (every volume in volumes { volume.units * 100 >= nominal.units * 103 })

  claim not meets_limits(volumes, Target.full(nominal))

  prove total(volumes) * 100 <= volumes.size * nominal.units * 97
    or total(volumes) * 100 >= volumes.size * nominal.units * 103
}

// However far the limits are scaled, they may not let it be 30% off.
pub proof fn a_pipette_that_is_far_off_fails(volumes: Volumes, target: Target) {
  require (every volume in volumes { volume.units * 100 <= target.volume.units * 70 })
    or (every volume in volumes { volume.units * 100 >= target.volume.units * 130 })

  claim not meets_limits(volumes, target)

  spec least = (target.volume.units * 130).ceil_div(100)
  spec most = target.volume.units * 70 / 100
  prove limits_at(target).systematic <= 25
  prove if (every volume in volumes { volume.units <= most }) {
    total(volumes) <= volumes.size * most
  }

  prove if (every volume in volumes { volume.units >= least }) {
    total(volumes) >= volumes.size * least
  }
}

pub proof fn a_perfect_pipette_passes(volumes: Volumes, target: Target) {
  require every volume in volumes { volume == target.volume }

  claim meets_limits(volumes, target)

  prove total(volumes) == volumes.size * target.volume.units
}
