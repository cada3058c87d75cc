// How cold to run the coil, when it has to dry the air.
//
// A coil pulls the air straight toward the saturated air on its surface. Saturation flattens out in
// the cold, so past some point a colder surface takes out less water for each degree that it cools.
import ./air { Air, Pressure, Temperature, saturated }

// The surface that dries the most for each degree, on the way to this supply.
pub fn best_surface(supply: Air, coldest: Temperature, pressure: Pressure) -> Air {
  require coldest < supply.temperature
  claim is_best_surface(result, supply, coldest, pressure)

  var best = saturated(coldest, pressure)
  for temperature in coldest..supply.temperature {
    invariant best == saturated(best.temperature, pressure)
      and coldest <= best.temperature < supply.temperature

    surface = saturated(temperature, pressure)
    if dries_as_well(best, surface, supply) { continue }
    best = surface
  }

  best
}

// The line from `surface` to the supply is at least as steep as the one from `other`.
fn dries_as_well(surface: Air, other: Air, supply: Air) -> Bool {
  (supply.moisture - surface.moisture) * (supply.temperature - other.temperature)
    >= (supply.moisture - other.moisture) * (supply.temperature - surface.temperature)
}

pub spec fn is_best_surface(
  surface: Air,
  supply: Air,
  coldest: Temperature,
  pressure: Pressure,
) -> Bool {
  surface == saturated(surface.temperature, pressure)
    and coldest <= surface.temperature < supply.temperature
    and every other in coldest..supply.temperature {
      dries_as_well(surface, saturated(other, pressure), supply)
    }
}
