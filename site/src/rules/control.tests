import ./limits { Guideline, Limits }

fn decide_for(temperature: Int, moisture: Int, design: Design = Design {}) -> Outcome {
  decide(Plant(design), Air { temperature, moisture })
}

test "each kind of weather gets its mode" {
  expect decide_for(220, 8000).mode() == some(:outside_air)
  expect decide_for(100, 6000).mode() == some(:mixing)
  expect decide_for(0, 2000).mode() == some(:mixing_and_evaporation)
  expect decide_for(350, 5000).mode() == some(:evaporation)
  expect decide_for(380, 9000).mode() == some(:evaporation_and_chiller)
  expect decide_for(270, 12_000).mode() == some(:outside_air_and_chiller)
  expect decide_for(320, 18_000).mode() == some(:recirculation)
}

test "a chiller that's just large enough will do, and one a kilowatt smaller won't" {
  // The 10% of outside air brings in 25.3 kJ/kg more than the supply has, and the 90% of return air
  // 12.3. That's 1.1056 times the servers' heat.
  :runs(_, setting) =
    decide_for(320, 18_700, Design { chiller_capacity: 1106 }) else panic("it's large enough")
  expect decide_for(320, 18_700, Design { chiller_capacity: 1105 })
    == :unreachable(:chiller_too_small(1106, setting))
}

test "each obstacle is named" {
  conflicting = Limits { ..Guideline.recommended_2008.limits(), highest_humidity: 100 }
  expect decide_for(220, 8000, Design { limits: conflicting }) == :unreachable(:limits_conflict)
  expect decide_for(-200, 500, Design { least_outside_air: 400 }) == :unreachable(:too_cold)
  expect decide_for(200, 2000, Design { has_evaporator: false }) == :unreachable(:too_dry)
  expect decide_for(250, 15_000, Design { coldest_coil: 160 }) == :unreachable(:too_humid)

  cool_room = Limits { ..Guideline.recommended_2008.limits(), highest_temperature: 190 }
  expect decide_for(350, 7000, Design { limits: cool_room, coldest_coil: 200 })
    == :unreachable(:coil_too_warm)
}

test "a coil that's warmer than any supply is named, where less outside air wouldn't help" {
  cool_room = Limits { ..Guideline.recommended_2008.limits(), highest_temperature: 190 }
  design = Design { limits: cool_room, coldest_coil: 200, has_evaporator: false }
  sealed_room = Design { ..design, least_outside_air: 0 }
  expect decide_for(300, 15_000, design) == :unreachable(:coil_too_warm)
  expect decide_for(300, 15_000, sealed_room) == :unreachable(:coil_too_warm)
  expect decide_for(300, 2000, sealed_room) == :unreachable(:coil_too_warm)
  expect decide_for(300, 2000, design) == :unreachable(:too_dry)
}

test "air that's damper than some of the limits isn't called too dry" {
  // From 44 to 45%, the supply may have 5.6 to 10 g/kg, and has 7.4 only near 22 °C.
  design = Design { limits: narrowest_limits(440), coldest_coil: 160, has_evaporator: false }
  expect decide_for(220, 7400, design).mode() == some(:mixing)

  // Here the coil can't cool to the supply that has this air's moisture, or dry it for any other.
  expect decide_for(300, 6000, Design { ..design, coldest_coil: 200 })
    == :unreachable(:coil_too_warm)
}

fn narrowest_limits(lowest_humidity: Int) -> Limits {
  usual = Guideline.recommended_2008.limits()
  Limits { ..usual, lowest_humidity, highest_humidity: lowest_humidity + 10 }
}

// A tenth of a degree matters most where the air is coolest and dampest.
test "with the narrowest range of humidity, cold air of every moisture within it is just mixed" {
  limits = Limits {
    ..narrowest_limits(each(440, 940)),
    lowest_temperature: 50,
    highest_temperature: 100,
    lowest_dew_point: -200,
  }

  plant = Plant(Design { limits, has_evaporator: false })
  for moisture in plant.bands[0].driest..=plant.bands[50].dampest {
    expect decide(plant, Air { temperature: 49, moisture }).mode() == some(:mixing)
  }
}

test "a coil that can get colder still dries whatever it could before" {
  // For this supply, a coil dries the most for each degree of cooling at about 11 °C.
  design = Design {
    limits: Guideline.a2.limits(),
    least_outside_air: 500,
    chiller_capacity: 2000,
    coldest_coil: each(110, 70, 10),
  }

  expect decide_for(280, 24_000, design).mode() == some(:recirculation)
}

test "a room that can be sealed needs no water, even in dry weather" {
  sealed_room = Design { has_evaporator: false, least_outside_air: 0 }
  expect decide_for(200, 2000, sealed_room).mode() == some(:recirculation)
}

// This runs the room around its loop in plain physical units, and so checks the claims' own picture
// of a steady state.
test "a room that's held at a free setting settles at the promised supply" {
  (temperature, moisture) = each((-150, 500), (20, 3000), (120, 7000), (240, 1500), (420, 3000))
  :runs(_, setting) = decide_for(temperature, moisture) else panic("it's reachable")
  total = F64(setting.blend.total())
  opening = F64(setting.blend.outside) / total
  grams = F64(setting.wetting(Air { temperature, moisture })) / total / 1000.0

  var celsius = 0.0, water = 0.0
  for _ in 0..200 {
    celsius = opening * F64(temperature) / 10.0
      + (1.0 - opening) * (celsius + 12.0)
      - grams * 2500.0 / 1025.0
    water = opening * F64(moisture) / 1000.0 + (1.0 - opening) * water + grams
  }

  expect celsius.is_near(F64(setting.supply.temperature) / 10.0, 1e-6)
  expect water.is_near(F64(setting.supply.moisture) / 1000.0, 1e-6)
}

test "no design and no air makes it panic" (design: Design, outside: Air) {
  _ = decide(Plant(design), outside)
}
