// The search tries whole tenths of a degree, but real dampers can stop between them. This checks
// that no range of humidity fits into that gap. None of this runs in the page.
import ./air { Air, moisture_at, more_humid_holds_more, point_outweighs_tenth, saturation }
import ./control { decide }
import ./limits { SupplyTemperature }
import ./plant { Design, Plant }
import ./setting { Blend, Setting, runs_dry }

// Mixing warms the air and leaves its water alone, so its relative humidity falls on the way. If it
// meets the limits at any point, then it's damp enough at the tenth below, and dry enough at the
// tenth above.
spec fn passes_through_limits(design: Design, outside: Air, below: SupplyTemperature) -> Bool {
  (limits, pressure, above) = (design.limits, design.pressure, below + 1)
  limits.lowest_temperature <= below
    and above <= limits.highest_temperature
    and can_mix_to(below, design, outside)
    and can_mix_to(above, design, outside)
    and saturation(limits.lowest_dew_point, pressure) <= outside.moisture
    and outside.moisture <= saturation(limits.highest_dew_point, pressure)
    and moisture_at(below, limits.lowest_humidity, pressure) <= outside.moisture
    and outside.moisture <= moisture_at(above, limits.highest_humidity, pressure)
}

// Return air can warm the outside air this far, with the outside damper no less than its minimum.
spec fn can_mix_to(temperature: Int, design: Design, outside: Air) -> Bool {
  warming = temperature - outside.temperature
  warming >= 0 and 1000 * design.rise >= design.least_outside_air * (design.rise + warming)
}

// Such weather is never chilled, wetted or called unreachable, whatever limits were entered.
pub proof fn mixing_never_steps_over_limits(plant: Plant, outside: Air, below: SupplyTemperature) {
  spec (design, limits, pressure) = (plant.design, plant.design.limits, plant.design.pressure)

  require passes_through_limits(plant.design, outside, below)

  claim decide(plant, outside) is :runs(:outside_air | :mixing, _)

  // Air that's still too damp at the tenth below isn't yet too dry at the tenth above.
  point_outweighs_tenth(below, limits.lowest_humidity, limits.highest_humidity, pressure)
  is_too_damp = outside.moisture > moisture_at(below, limits.highest_humidity, pressure)
  temperature = if is_too_damp { below + 1 } else { below }
  more_humid_holds_more(temperature, limits.highest_humidity, 1000, pressure)
  blend = Blend { outside: design.rise, returned: temperature - outside.temperature }
  prove runs_dry(design, outside, Setting { blend, supply: Air { ..outside, temperature } })
}
