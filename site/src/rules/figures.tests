import ./operation { operate }
import ./plant { Plant }
import ./weather { Weather }

fn figures_in(weather: Weather, design: Design = Design {}) -> Figures {
  figures_for(operate(Plant(design), weather), design) else panic("it's reachable")
}

// A megawatt that warms the air by 12 degrees takes 81.3 kg of it a second, or 292.7 t an hour.

test "evaporation's water and the fans' airflow" {
  figures = figures_in(Weather { temperature: 370, humidity: :moisture(5000) })
  expect figures.evaporated.is_near(4.1 * 292.68, 0.1) and figures.condensed == 0.0
  expect figures.airflow.is_near(81.3 * 0.8627, 0.05)
  expect figures.outside_share == 1000 and figures.chiller_load == 0
}

test "twice the heat takes twice the water and air" {
  weather = Weather { temperature: 370, humidity: :moisture(5000) }
  figures = figures_in(weather, Design { heat: 2000 })
  expect figures.evaporated.is_near(2400.0, 0.1) and figures.airflow.is_near(140.3, 0.1)
}

test "the coil's condensate" {
  figures = figures_in(Weather { temperature: 320, humidity: :moisture(18_000) })
  expect figures.condensed.is_near(0.7353 * 292.68, 0.1) and figures.evaporated == 0.0
  expect figures.outside_share == 100 and figures.chiller_load == 1092
}

test "fog drains from just the air that's let in" {
  // Air at 10 °C holds 7.63 g/kg, and 60% of the airflow is from outside.
  figures = figures_in(Weather { temperature: 100, humidity: :moisture(8630) })
  expect figures.outside_share == 600 and figures.fog.is_near(0.6 * 292.68, 0.1)
  expect figures.condensed == 0.0
}

test "from 40 °C to 27 °C is 62% of the way to a wet bulb of 19 °C" {
  plant = Plant(Design {})
  expect evaporator_effectiveness(operate(plant, Weather {
    temperature: 400,
    humidity: :wet_bulb(190),
  })) == 62

  expect evaporator_effectiveness(operate(plant, Weather {
    temperature: 220,
    humidity: :relative(500),
  })) is none
}

// Water would cool this air to -1.3 °C, though its wet bulb over ice is lower.
test "the evaporator is rated against water, even in the cold" {
  var design = Design {}
  design.limits.set_temperatures(50, 50)
  design.limits.set_dew_points(-200, 150)
  weather = Weather { temperature: 70, humidity: :moisture(0) }
  expect evaporator_effectiveness(operate(Plant(design), weather)) == 24
}
