// ASHRAE's moisture for a wet bulb over ice, in milligrams. It's negative if no air is so dry.
fn over_ice(temperature: Temperature, wet_bulb: Temperature, pressure: Pressure) -> F64 {
  (t, b) = (F64(temperature) / 10.0, F64(wet_bulb) / 10.0)
  s = F64(saturation(wet_bulb, pressure)) / 1e6
  1e6 * ((2830.0 - 0.24 * b) * s - 1.006 * (t - b)) / (2830.0 + 1.86 * t - 2.1 * b)
}

fn water_at(temperature: OutdoorTemperature, wet_bulb: Temperature, pressure: Pressure) -> Int {
  Weather { temperature, humidity: :wet_bulb(wet_bulb) }.water(pressure)
}

test "every wet bulb below freezing gives ASHRAE's moisture, to the nearest milligram" (
  temperature: OutdoorTemperature,
  pressure: Pressure,
) {
  for wet_bulb in -600..0 {
    expected = max(0.0, over_ice(temperature, wet_bulb, pressure))
    expect F64(water_at(temperature, wet_bulb, pressure)).is_near(expected, 0.501)
  }
}

test "a wet bulb that's worked out below freezing is ASHRAE's, to the nearest tenth" (
  pressure: Pressure,
) {
  for temperature in -500..=200 by 7 {
    for moisture in 0..=saturation(temperature, pressure) by 97 {
      wet_bulb = Air { temperature, moisture }.wet_bulb(pressure)
      if wet_bulb >= 0 { break }
      [under, found, over] = [-1, 0, 1].map(step => {
        (over_ice(temperature, wet_bulb + step, pressure) - F64(moisture)).abs()
      }) else panic("there are three")

      expect found <= min(under, over) + 1.0
    }
  }
}

test "a wet bulb reads back, unless the same air has a warmer one above freezing" (
  temperature: OutdoorTemperature,
  pressure: Pressure,
) {
  for wet_bulb in -600..=temperature {
    moisture = water_at(temperature, wet_bulb, pressure)
    if moisture == 0 { continue }
    found = Air { temperature, moisture }.wet_bulb(pressure)
    if wet_bulb < 0 and moisture >= water_at(temperature, 0, pressure) { expect found >= 0 }
    if wet_bulb >= 0 or found < 0 {
      expect found == wet_bulb
    } else {
      // Half a tenth of a degree is under 0.05 g/kg here.
      expect (water_at(temperature, found, pressure) - moisture).abs() < 50
    }
  }
}
