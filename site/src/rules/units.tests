test "each quantity in both systems" {
  for (quantity, stored, metric, us) in [
    (Quantity.temperature, -400, "−40.0 °C", "−40.0 °F"),
    (Quantity.temperature, 270, "27.0 °C", "80.6 °F"),
    (Quantity.temperature_rise, 120, "12.0 °C", "21.6 °F"),
    (Quantity.percentage, 251, "25.1%", "25.1%"),
    (Quantity.moisture, 10_647, "10.65 g/kg", "74.5 gr/lb"),
    (Quantity.pressure, 101_325, "101.325 kPa", "29.92 inHg"),
    (Quantity.power, 12_500, "12,500 kW", "12,500 kW"),
    (Quantity.enthalpy, 20_000, "50.0 kJ/kg", "29.2 Btu/lb"),
    (Quantity.water_flow, 1000, "1,000 L/h", "264 gal/h"),
    (Quantity.water_volume, 2_000_000, "2,000 m³", "528,344 gal"),
    (Quantity.airflow, 10, "10.0 m³/s", "21,189 cfm"),
  ] {
    expect quantity.unit(:metric).reading(stored) == metric
    expect quantity.unit(:us).reading(stored) == us
  }
}

test "every whole degree Fahrenheit comes back as it was typed" {
  fahrenheit = Quantity.temperature.unit(:us)
  for typed in -58..=140 {
    expect fahrenheit.shortest(fahrenheit.to_stored(F64(typed))) == F64(typed)
  }
}

test "typing a temperature as it's shown doesn't change it" {
  unit = Quantity.temperature.unit(each(System.all))
  for stored in -600..=700 { expect unit.to_stored(unit.shortest(stored)) == stored }
}

test "nor does typing a fan power or a price" {
  (quantity, most) = each(
    (Quantity.fan_power, 500),
    (Quantity.electricity_price, 1_000_000),
    (Quantity.water_price, 10_000_000),
    (Quantity.demand_price, 10_000_000),
  )

  unit = quantity.unit(each(System.all))
  for step in 0..=500 {
    for stored in [step, most - step] { expect unit.to_stored(unit.shortest(stored)) == stored }
  }
}

test "a little is never shown as nothing" {
  expect [0.0, 0.001, 0.04, 2.44, 1234.5].map(amount => format_amount(amount))
    == ["0", "<0.01", "0.04", "2.4", "1,235"]
}

expect format_number(-0.04, 1) == "0.0"
expect format_number(999.96, 1) == "1,000.0"
