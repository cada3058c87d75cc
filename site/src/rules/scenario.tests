test "each dial takes both ends of its range, and nothing past them" {
  dial = each(Dial.all)
  var scenario = Scenario {}
  expect scenario.turn(dial, dial.least) and scenario.turn(dial, dial.most)
  expect not scenario.turn(dial, dial.least - 1) and not scenario.turn(dial, dial.most + 1)
  expect scenario.reading(dial) == dial.most
}

test "a limit pushes its partner along, and otherwise leaves it alone" {
  for (lowest, highest, low, high, gap) in [
    (Dial.lowest_temperature, Dial.highest_temperature, 100, 300, 0),
    (Dial.lowest_dew_point, Dial.highest_dew_point, 0, 200, 0),
    (Dial.lowest_humidity, Dial.highest_humidity, 100, 700, 10),
  ] {
    var scenario = Scenario {}
    expect scenario.turn(lowest, high) and scenario.reading(highest) == high + gap
    expect scenario.turn(highest, low) and scenario.reading(lowest) == low - gap
    expect scenario.turn(highest, high) and scenario.reading(lowest) == low - gap
    expect scenario.turn(lowest, low + 1) and scenario.reading(highest) == high
  }
}

test "a limit on humidity pushes its partner as soon as it's under a point away" {
  var scenario = Scenario {}
  expect scenario.turn(:lowest_humidity, 590) and scenario.reading(:highest_humidity) == 600
  expect scenario.turn(:lowest_humidity, 591) and scenario.reading(:highest_humidity) == 601
  expect scenario.turn(:highest_humidity, 600) and scenario.reading(:lowest_humidity) == 590
}

test "the humidity that was given holds still while the temperature changes" {
  var scenario = Scenario {}
  expect scenario.turn(:relative_humidity, 500) and scenario.turn(:temperature, 250)
  expect scenario.reading(:relative_humidity) == 500 and scenario.reading(:dew_point) == 139

  expect scenario.turn(:dew_point, 139) and scenario.turn(:temperature, 300)
  expect scenario.reading(:dew_point) == 139 and scenario.reading(:relative_humidity) == 374
}

test "in fog, the other measures are those of saturated air" {
  var scenario = Scenario {}
  expect scenario.turn(:temperature, 100) and scenario.turn(:dew_point, 150)
  expect [Dial.relative_humidity, :wet_bulb, :moisture].map(dial => scenario.reading(dial) else 0)
    == [1000, 100, 7630]
}
