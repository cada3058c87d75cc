import ./air { sea_level }

const recommended = Guideline.recommended_2008.limits()

test "each edge of the recommended envelope is where the guideline puts it" {
  // A dew point of 5.5 °C is 5.6 g/kg, one of 15 °C is 10.6, and 60% at 18 °C is 7.7.
  for (temperature, moisture, is_allowed) in [
    (180, 7000, true), (179, 7000, false), (270, 7000, true), (271, 7000, false),
    (250, 5620, true), (250, 5580, false), (250, 10_640, true), (250, 10_660, false),
    (180, 7690, true), (180, 7730, false),
  ] {
    expect recommended.allow(Air { temperature, moisture }, sea_level) == is_allowed
  }
}

test "a lower limit on humidity cuts off the warm, dry corner" {
  // At 32 °C, 8% is 2.3 g/kg, and a dew point of -12 °C is 1.3.
  expect Guideline.a1.limits().allow(Air { temperature: 150, moisture: 2000 }, sea_level)
  expect not Guideline.a1.limits().allow(Air { temperature: 320, moisture: 2000 }, sea_level)
}

test "there's a band for each tenth of a degree, in order" {
  bands = recommended.bands(sea_level)
  expect bands.map(band => Int(band.temperature)) == List.filled_by(91, i => 180 + i)
}

test "limits that contradict each other have no bands" {
  expect Limits { ..recommended, highest_humidity: 100 }.bands(sea_level).is_empty()
}
