// The page's load less ASHRAE's, in kilowatts, for 81.3 kg of air a second.
fn overstatement(plant: Plant, weather: Weather) -> F64? {
  operation = operate(plant, weather)
  treatment = try operation.treatment
  removed = kilojoules(treatment.mixed.air) - kilojoules(treatment.supply().air)
  F64((try figures_for(operation, plant.design)).chiller_load) - removed * 1000.0 / 12.3
}

fn kilojoules(air: Air) -> F64 {
  celsius = F64(air.temperature) / 10.0
  1.006 * celsius + F64(air.moisture) / 1e6 * (2501.0 + 1.86 * celsius)
}

// This shows how much room the proved bounds leave, by the formula as the handbook writes it.
test "with the usual inputs, the load runs from 13 kW under ASHRAE's to 96 kW over" {
  plant = Plant(Design {})
  var gaps = List<F64>()
  for temperature in -500..=600 by 2 {
    for humidity in 0..=1000 by 20 {
      weather = Weather { temperature, humidity: :relative(humidity) }
      if overstatement(plant, weather) is some(gap) { gaps.push(gap) }
    }
  }

  expect (gaps.min() else 0.0).round() == -13.0 and (gaps.max() else 0.0).round() == 96.0
}

test "the most is where the driest, hottest air is wetted and then chilled" {
  // ASHRAE gives 60.36 kJ/kg for the weather and 54.32 for the supply, which makes 491 kW. Linear
  // enthalpy gives 61.5 and 54.29, which makes 586.
  gap = overstatement(Plant(Design {}), Weather { temperature: 600, humidity: :relative(0) })
  expect (gap else 0.0).is_near(95.3, 0.1)
}

// The page's note on enthalpy quotes the last of these.
test "the gap grows as the rise shrinks, to 678 kW against 327 in dry air at 55 °C" {
  loads = [120, 60, 30].map(rise => {
    design = Design { rise }
    operation = operate(Plant(design), Weather { temperature: 550, humidity: :moisture(0) })
    treatment = operation.treatment else panic("it's reachable")
    removed = kilojoules(treatment.mixed.air) - kilojoules(treatment.supply().air)
    kilograms_a_second = 1000.0 / (0.1025 * F64(rise))
    (figures_for(operation, design)?.chiller_load else 0, (removed * kilograms_a_second).round())
  })

  expect loads == [(170, 82.0), (339, 163.0), (678, 327.0)]
}

// The edge is where the weather has as much heat as the warmest, dampest supply.
test "with the usual inputs, the chillers come on up to 1.1 °C sooner than by ASHRAE's formula" {
  plant = Plant(Design {})
  corner = kilojoules(Air { temperature: 270, moisture: 10_647 })
  var gaps = List<Int>()
  for moisture in 0..=10_647 by 91 {
    var (last_free, last_by_ashrae) = (0, 0)
    for temperature in 270..=600 {
      mode = operate(plant, Weather { temperature, humidity: :moisture(moisture) }).outcome.mode()
      if mode?.uses_chiller == false { last_free = temperature }
      if kilojoules(Air { temperature, moisture }) <= corner { last_by_ashrae = temperature }
    }

    gaps.push(last_by_ashrae - last_free)
  }

  expect (gaps.min(), gaps.max()) == (some(0), some(11))
}
