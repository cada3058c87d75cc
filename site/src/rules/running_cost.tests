test "the COP runs in a straight line from 10 to 35 °C, and is level beyond" {
  // 6, 6, 5.988, 4.5, 3.012, 3 and 3.
  expect [-500, 100, 101, 225, 349, 350, 600].map(outdoors => Efficiency {}.cop(outdoors))
    == [15_000, 15_000, 14_970, 11_250, 7530, 7500, 7500]
}

test "a chiller may be better in the heat" {
  expect Efficiency { cool_cop: 20, hot_cop: 70 }.chiller_draw(600.0, 150) == 200.0
}

expect Efficiency { fan_power: 150 }.fan_draw(70.0) == 105.0
expect Efficiency { cycles: 25 }.water_bought(900.0) == 1500.0
expect Prices {}.usage_cost(1000.0, 5000.0) == 130.0
expect Prices { demand: 1525 }.demand_charge(200.0) == 3050.0
