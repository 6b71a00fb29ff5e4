// A plain model of the method, in floats, for tests to compare the program with. It shares no code
// with the program, and its densities come from other formulas, so one slip can't be in both.

// Kell's formula (1975), in kg/m³. It takes a temperature on the scale of 1968.
pub fn water_density(celsius: F64) -> F64 {
  t = 1.00024 * celsius
  numerator = 999.83952
    + 16.945176 * t
    - 7.9870401e-3 * t.powi(2)
    - 46.170461e-6 * t.powi(3)
    + 105.56302e-9 * t.powi(4)
    - 280.54253e-12 * t.powi(5)
  numerator / (1.0 + 16.879850e-3 * t)
}

// The ideal gas law, with Magnus's formula for the pressure of the water vapor.
pub fn air_density(celsius: F64, hectopascals: F64, humidity: F64) -> F64 {
  vapor = humidity / 100.0 * 6.112 * (17.62 * celsius / (243.12 + celsius)).exp()
  100.0 * (hectopascals - 0.378 * vapor) / (287.05 * (273.15 + celsius))
}

pub fn z_factor(celsius: F64, hectopascals: F64, humidity: F64) -> F64 {
  air = air_density(celsius, hectopascals, humidity)
  1000.0 / (water_density(celsius) - air) * (8000.0 - air) / 8000.0
}

// The two sets of formulas differ by up to 0.0000048 in Z, and the program rounds it to 6 places.
pub const z_tolerance = 0.0000055

pub fn mean(values: [F64]) -> F64 { values.sum() / F64(values.size) }

// The errors are in percent.
pub fn systematic_error(volumes: [F64], test_volume: F64) -> F64 {
  100.0 * (mean(volumes) - test_volume) / test_volume
}

pub fn random_error(volumes: [F64]) -> F64 {
  center = mean(volumes)
  variance = volumes.sum(volume => (volume - center).powi(2)) / F64(volumes.size - 1)
  100.0 * variance.sqrt() / center
}

// Returns the systematic and the random limit, from the table in README.md.
pub fn limits(nominal: F64) -> (F64, F64) {
  rows = [(5000.0, 0.6, 0.3), (50.0, 0.8, 0.3), (10.0, 1.0, 0.5), (5.0, 1.2, 0.8), (3.0, 2.5, 1.5)]
  (_, systematic, random) = rows.first_where(row => nominal > row.0) else return (2.5, 2.0)
  (systematic, random)
}

// Returns those limits times nominal ÷ test volume, rounded down to 0.001%. The nudge makes up for
// a float that's just under a whole number, and is too small to carry any other quotient over one.
pub fn scaled_limits(nominal: F64, test_volume: F64) -> (F64, F64) {
  (systematic, random) = limits(nominal)
  (
    (systematic * nominal / test_volume * 1000.0 + 1e-9).floor() / 1000.0,
    (random * nominal / test_volume * 1000.0 + 1e-9).floor() / 1000.0,
  )
}

// Returns the most that a blank may lose, in mg, by the rule in README.md.
pub fn max_loss(test_volume: F64) -> F64 { max(test_volume / 100.0, 0.05) }
