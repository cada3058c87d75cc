// The expected values in the first three tests are from the tables in ASHRAE's handbook.

test "saturation pressures match the handbook" {
  expect saturation_pressure(-200).is_near(103.26, 0.05)
  expect saturation_pressure(0).is_near(611.2, 0.1)
  expect saturation_pressure(200).is_near(2338.8, 0.5)
  expect saturation_pressure(500).is_near(12_349.9, 2.0)
}

// The table allows for air not being an ideal gas, which adds about half a percent.
test "saturation is within 0.7% of the handbook" {
  for (temperature, expected) in [(-100, 1606), (0, 3789), (200, 14_758), (400, 49_141)] {
    expect (F64(saturation(temperature, sea_level)) / F64(expected)).is_near(1.0, 0.007)
  }
}

test "the handbook's example, with a dry bulb of 40 °C and a wet bulb of 20 °C" {
  air = Air { temperature: 400, moisture: 6500 }
  expect 199 <= air.wet_bulb(sea_level) <= 202
  expect 74 <= (air.dew_point(sea_level) else 0) <= 77
  expect air.relative_humidity(sea_level) == 142
  expect air.volume(sea_level).is_near(0.896, 0.001)
  expect (F64(air.enthalpy()) * joules_per_heat_unit).is_near(56_700.0, 600.0)
}

test "enthalpy is within 1.3 kJ/kg of the handbook's formula, all over the usual chart" {
  for temperature in -100..=450 by 10 {
    for moisture in 0..=min(25_000, saturation(temperature, sea_level)) by 500 {
      (celsius, grams) = (F64(temperature) / 10.0, F64(moisture) / 1000.0)
      expected = 1006.0 * celsius + grams * (2501.0 + 1.86 * celsius)
      found = F64(Air { temperature, moisture }.enthalpy()) * joules_per_heat_unit
      expect found.is_near(expected, 1300.0)
    }
  }
}

test "warmer air never holds less, and the scale is never full" {
  pressure = each(60_000, sea_level, 110_000)
  for temperature in -600..700 {
    expect saturation(temperature, pressure) <= saturation(temperature + 1, pressure)
  }

  expect saturation(700, pressure) < max_moisture
}

test "thin air holds more water for its weight" { expect saturation(200, 80_000) == 18_730 }

test "saturated air is at its dew point and its wet bulb" (
  temperature: Temperature,
  pressure: Pressure,
) {
  air = saturated(temperature, pressure)
  expect air.relative_humidity(pressure) == 1000
  expect air.dew_point(pressure) == temperature and air.wet_bulb(pressure) == temperature
}

test "a relative humidity reads back" (humidity: RelativeHumidity, pressure: Pressure) {
  air = Air { temperature: 50, moisture: moisture_at(50, humidity, pressure) }
  expect air.relative_humidity(pressure) == humidity
}

expect Air { temperature: 200, moisture: 0 }.dew_point(sea_level) is none

test "the table gives the formula's moisture, to the nearest milligram" (
  pressure: Pressure,
  humidity: RelativeHumidity,
) {
  for temperature in -600..=700 {
    vapor = saturation_pressure(temperature) * F64(humidity) / 1000.0
    expected = 621_945.0 * vapor / (F64(pressure) - vapor)
    expect F64(moisture_at(temperature, humidity, pressure)).is_near(expected, 0.501)
  }
}
