test "every input is kept but the weather, the pressure and the prices" {
  dial = each(Dial.all)
  var turned = Scenario {}
  expect turned.turn(dial, dial.most)
  restored = Kept(turned).put_in(Scenario {})
  shared = [
    Dial.temperature, :relative_humidity, :dew_point, :wet_bulb, :moisture, :pressure,
    :electricity_price, :water_price, :demand_price,
  ]

  expect restored == if shared.has(dial) { Scenario {} } else { turned }
  expect dials_that_differ(turned, Scenario {}).has(dial) == not shared.has(dial)
}

test "swapping twice changes nothing" (first: Scenario, second: Scenario) {
  var current = first, kept = Kept(second)
  swap(edit current, edit kept)
  expect dials_that_differ(current, second).is_empty() and current.prices == first.prices
  swap(edit current, edit kept)
  expect current == first and kept == Kept(second)
}
