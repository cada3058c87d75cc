import ./air { saturation }
import ./limits { Guideline }

fn find_for(temperature: Int, moisture: Int, design: Design = Design {}) -> Setting? {
  find(Plant(design), Air { temperature, moisture })
}

fn outside_percent(setting: Setting) -> F64 {
  (100.0 * F64(setting.blend.outside) / F64(setting.blend.total())).round_to(1)
}

test "air that's within the limits is supplied as it is" {
  setting = find_for(223, 8000) else panic("it's within the limits")
  expect setting.supply == Air { temperature: 223, moisture: 8000 }
  expect setting.blend.returned == 0
}

test "cool air is mixed up to the lowest temperature" {
  // 60% at 10 °C and 40% at 30 °C make 18 °C.
  setting = find_for(100, 6000) else panic("mixing is enough")
  expect setting.supply == Air { temperature: 180, moisture: 6000 }
  expect outside_percent(setting) == 60.0
}

test "cool, damp air is warmed further, until its humidity is low enough" {
  // 60% is 9.24 g/kg at 20.9 °C, and 9.30 at 21.0 °C.
  setting = find_for(150, 9270) else panic("mixing is enough")
  expect setting.supply == Air { temperature: 210, moisture: 9270 }
}

test "hot, dry air takes 0.41 g of water for each degree, down to the highest temperature" {
  setting = find_for(370, 5000) else panic("evaporation is enough")
  expect setting.supply == Air { temperature: 270, moisture: 9100 }
  expect setting.blend.returned == 0
}

test "cold, dry air is wetted just to the lowest dew point, and as little comes in as can" {
  // The air needs 27.7 kJ/kg to warm up and 9.0 to be wetted, and the servers give 12.3.
  setting = find_for(0, 2000) else panic("mixing and evaporation are enough")
  expect setting.supply == Air { temperature: 270, moisture: saturation(55, 101_325) }
  expect outside_percent(setting) == 25.1
}

test "a wide minimum opening makes the supply cooler, and then rules it out" {
  setting = find_for(0, 2000, Design { least_outside_air: 300 }) else panic("19.2 °C works")
  expect setting.supply.temperature == 192
  expect find_for(0, 2000, Design { least_outside_air: 320 }) is none
}

test "the last milligram at the warm, damp corner" {
  dampest = saturation(150, 101_325)
  expect find_for(270, dampest) is not none and find_for(270, dampest + 1) is none
  expect find_for(370, dampest - 4100) is not none and find_for(370, dampest - 4099) is none
}

test "without an evaporator, air that's too hot or too dry won't do" {
  dry = Design { has_evaporator: false }
  expect find_for(271, 7000, dry) is none and find_for(200, 5000, dry) is none
  expect find_for(100, 6000, dry) is not none
}

test "under a floor on relative humidity, the supply isn't warmed past where that floor begins" {
  // 8% at 22.4 °C is as much water as a dew point of -12 °C.
  setting = find_for(0, 500, Design { limits: Guideline.a1.limits() }) else panic("it's free")
  expect setting.supply.temperature == 224 and setting.supply.moisture == saturation(-120, 101_325)
}

// Choosing strictly by water made the return damper flutter open and shut along this row.
test "air just under that floor is only wetted" {
  design = Design { limits: Guideline.a2.limits(), pressure: 82_000, rise: 50 }
  for temperature in 240..=280 {
    expect find_for(temperature, 1500, design)?.blend.returned == 0
  }
}
