// Converts a mass of water to its volume, by the gravimetric method of ISO 8655-6.

pub type Hundredths = Decimal(2)

// The formulas below hold for these temperatures and pressures.
pub type Celsius = Hundredths where 0 <= it <= 40
pub type Hectopascals = Hundredths where 600 <= it <= 1100
pub type Humidity = Hundredths where 0 <= it <= 100

pub data Conditions { temperature: Celsius, pressure: Hectopascals, humidity: Humidity }

pub type Milligrams = Decimal(4)
pub type Microliters = Decimal(4)

// What the balance shows for one delivery. 100 g is five times what the largest pipette holds.
pub type Reading = Milligrams where 0 <= it <= 100_000

// The mass that evaporates during one weighing.
pub type Loss = Milligrams where 0 <= it <= 100_000

pub type Volume = Microliters where 0 <= it <= 202_000

// The microliters of water for each milligram that the balance shows.
pub type Ratio = Decimal(6)
pub type ZFactor = Ratio where 1 <= it <= 1.01

// Densities are in kg/m³. This one is of the steel weights that a balance is adjusted with.
const weight_density = 8000.0

// Tanaka's formula (2001), for pure water with no air in it.
fn water_density(temperature: Celsius) -> F64 {
  t = F64(temperature)
  999.974950 * (1.0 - (t - 3.983035).powi(2) * (t + 301.797) / (522528.9 * (t + 69.34881)))
}

// The short form of the CIPM formula, from OIML R 111.
fn air_density(conditions: Conditions) -> F64 {
  t = F64(conditions.temperature)
  vapor = 0.009 * F64(conditions.humidity) * (0.061 * t).exp()
  (0.34848 * F64(conditions.pressure) - vapor) / (273.15 + t)
}

// Corrects for the water's density, and for the air's buoyancy on the water and on the weights.
pub fn Conditions.z_factor(self) -> ZFactor {
  air = air_density(self)
  z = 1000.0 * (1.0 - air / weight_density) / (water_density(@temperature) - air)
  rounded = Ratio.from_float(z, :half_even) else panic("the densities are finite")
  ZFactor.of(rounded) else panic("the Z factor is close to 1")
}

// The mean, to the nearest 0.0001 mg. A tie goes up.
pub spec fn is_mean_loss(mean: Loss, blanks: [Loss]) -> Bool {
  -blanks.size < (mean.units * blanks.size - blanks.sum(loss => loss.units)) * 2 <= blanks.size
}

// Returns the correction for evaporation, which is the mean loss of the blanks.
pub fn mean_loss(blanks: [Loss]) -> Loss {
  require 0 < blanks.size < 100

  claim is_mean_loss(result, blanks)

  Milligrams.units(blanks.sum(loss => loss.units)).div(blanks.size, :half_up)
}

pub proof fn larger_losses_never_lower_the_mean(
  less: [Loss],
  more: [Loss],
  mean_of_less: Loss,
  mean_of_more: Loss,
) {
  require less.size == more.size, every i in 0..less.size { less[i] <= more[i] }
  require is_mean_loss(mean_of_less, less), is_mean_loss(mean_of_more, more)

  claim mean_of_less <= mean_of_more

  prove less.sum(loss => loss.units) <= more.sum(loss => loss.units)
}

pub fn volume(reading: Reading, evaporation: Loss, z: ZFactor) -> Volume {
  // It's (reading + evaporation) × Z, to the nearest 0.0001 µL.
  claim (result.units * 1_000_000 - (reading.units + evaporation.units) * z.units).abs() <= 500_000

  // Water is never reported as denser than 1 mg/µL, and nothing that evaporated goes missing.
  claim result.units >= reading.units + evaporation.units

  mass = Microliters.units(reading.units + evaporation.units)
  mass.mul(z, :half_up) else panic("a volume is close to its mass")
}

pub proof fn more_evaporation_never_lowers_a_volume(
  reading: Reading,
  less: Loss,
  more: Loss,
  z: ZFactor,
) {
  require less <= more

  claim volume(reading, less, z) <= volume(reading, more, z)
}
