import ./textbook

fn z_at(temperature: Celsius, pressure: Hectopascals, humidity: Humidity = 50) -> F64 {
  F64(Conditions { temperature, pressure, humidity }.z_factor())
}

test "water has its published densities" {
  expect water_density(4).is_near(999.9749, 0.0001)
  expect water_density(20).is_near(998.2067, 0.0001)
  expect water_density(25).is_near(997.0470, 0.0001)
  expect water_density(40).is_near(992.2152, 0.0001)
}

test "air has its published densities" {
  expect air_density(Conditions { temperature: 20, pressure: 1013.25, humidity: 50 })
    .is_near(1.1993, 0.0003)
  expect air_density(Conditions { temperature: 20, pressure: 1013.25, humidity: 0 })
    .is_near(1.2045, 0.0003)
}

test "the Z factor rounds to the usual four-place table" {
  expect z_at(15, 1013).to_fixed(4) == "1.0020"
  expect z_at(20, 800).to_fixed(4) == "1.0026"
  expect z_at(20, 1013).to_fixed(4) == "1.0029"
  expect z_at(25, 1013).to_fixed(4) == "1.0040"
  expect z_at(30, 1013).to_fixed(4) == "1.0054"
}

test "the densities and the Z factor agree with other formulas" (conditions: Conditions) {
  t = F64(conditions.temperature)
  (pressure, humidity) = (F64(conditions.pressure), F64(conditions.humidity))
  expect water_density(conditions.temperature).is_near(textbook.water_density(t), 0.004)
  expect air_density(conditions).is_near(textbook.air_density(t, pressure, humidity), 0.002)
  expect F64(conditions.z_factor())
    .is_near(textbook.z_factor(t, pressure, humidity), textbook.z_tolerance)
}

// At one temperature, Z rises with the pressure and falls with the humidity, so these are its ends.
test "every temperature has a Z factor, in the thinnest air and the densest" {
  for hundredths in 0..=4000 {
    temperature = Hundredths.units(hundredths)
    expect 1.0004 < z_at(temperature, 600, 100) < z_at(temperature, 1100, 0) < 1.009
  }
}

test "the extreme conditions have a Z factor" {
  expect 1.0006 < z_at(each(0, 3.98, 40), each(600, 1100), each(0, 100)) < 1.009
}

test "denser air never lowers the Z factor" (conditions: Conditions) {
  expect conditions.z_factor() <= Conditions { ..conditions, pressure: 1100 }.z_factor()
  expect conditions.z_factor() <= Conditions { ..conditions, humidity: 0 }.z_factor()
}

test "the evaporation is the mean of the blanks" {
  expect mean_loss([0.01, 0.02, 0.06]) == 0.03
  expect mean_loss([0, 0.0001]) == 0.0001
}

test "what evaporated is added before the mass is converted" {
  expect volume(99.7, 0, 1.0029) == 99.9891
  expect volume(99.7, 0.3, 1.0029) == 100.29
  expect volume(100_000, 100_000, 1.01) == 202_000
}
