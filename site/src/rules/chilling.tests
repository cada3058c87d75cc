import ./air { saturation }
import ./plant { Design }

const dampest = saturation(150, 101_325)

fn find_for(temperature: Int, moisture: Int, design: Design = Design {}) -> (Setting, Int) {
  outside = Air { temperature, moisture }
  setting = find(Plant(design), outside) else panic("a chiller can do it")
  (setting, setting.chiller_load(design, outside))
}

test "outside air that's a little too hot is wetted, and the chiller does the rest" {
  // Evaporation takes it from 40 °C to 30 °C. Three degrees more is a quarter of the servers' 12.
  (setting, load) = find_for(400, dampest - 4100)
  expect setting.supply == Air { temperature: 270, moisture: dampest }
  expect setting.blend.returned == 0 and load == 250
}

test "air that holds more heat than the return air is kept out" {
  // The 10% that has to come in is 6 degrees hotter than the return air, which adds 5%.
  (setting, load) = find_for(450, dampest)
  expect setting.blend.outside == 100 and load == 1050
}

test "with no outside air at all, the chiller takes just the servers' heat" {
  (setting, load) = find_for(350, 25_000, Design { least_outside_air: 0 })
  expect setting.blend.outside == 0 and load == 1000
}

test "without an evaporator, the chiller takes all of the drop" {
  (setting, load) = find_for(330, 7000, Design { has_evaporator: false })
  expect setting.supply == Air { temperature: 270, moisture: 7000 } and load == 500
}

test "mild, muggy air comes in only as fast as the coil can dry it" {
  // These figures are from a separate search of every damper position and supply temperature.
  (setting, load) = find_for(200, 13_000)
  expect setting.blend.outside == 405 and load == 553
}

test "a coil that's warmer than the dew point limit can't dry the air" {
  muggy = Air { temperature: 250, moisture: 15_000 }
  expect find(Plant(Design { coldest_coil: 150 }), muggy) is none
}
