part of operation

// Why the air inside the air handler never reaches saturation, so that no stage has to be clipped.
import ./air {
  Temperature, line_stays_unsaturated, more_humid_holds_more, saturated, warmer_holds_more,
}
import ./setting { surface_can_dry, surplus_warmth }

proof fn no_stage_is_clipped(design: Design, outside: Air, setting: Setting) {
  spec (supply, pressure) = (setting.supply, design.pressure)
  spec mixture = setting.blend.mix(outside, design.return_air(supply))

  require runs_free(design, outside, setting) or runs_chilled(design, outside, setting)

  // This covers the return air and the wetted air, which are the supply, only warmer.
  claim every temperature: Temperature {
    if temperature >= supply.temperature { supply.moisture <= saturation(temperature, pressure) }
  } by {
    warmer_holds_more(supply.temperature, temperature, 1000, pressure)
  }

  claim mixture.moisture <= saturation(mixture.temperature, pressure)

  mixture_against_supply(design, outside, setting)
  (warmer, damper) = (mixture.temperature - supply.temperature, mixture.moisture - supply.moisture)
  if damper > 0 {
    // The coil can dry the mixture, so that's under the line from the coil through the supply.
    more_humid_holds_more(supply.temperature, design.limits.highest_humidity, 950, pressure)
    prove every temperature in design.coldest_coil..supply.temperature {
      not surface_can_dry(saturated(temperature, pressure), design, outside, setting)
        or mixture.moisture <= saturation(mixture.temperature, pressure)
    } by {
      coil = saturated(temperature, pressure)
      if surface_can_dry(coil, design, outside, setting) {
        rounding_keeps_slope(
          surplus_water(outside, setting),
          surplus_warmth(design, outside, setting),
          setting.blend.total(),
          damper,
          warmer,
          supply.moisture - coil.moisture,
          supply.temperature - coil.temperature,
        )
        line_stays_unsaturated(temperature, supply, mixture, pressure)
      }
    }
  }
}

// Says whether `quotient` is `dividend / divisor`, with a half rounded up.
spec fn rounds_to(dividend: Int, divisor: Int, quotient: Int) -> Bool {
  -divisor < 2 * (quotient * divisor - dividend) <= divisor
}

// How far the mixture is from the supply, and how much of that is left for the coil.
proof fn mixture_against_supply(design: Design, outside: Air, setting: Setting) {
  spec (supply, parts) = (setting.supply, setting.blend.total())
  spec mixture = setting.blend.mix(outside, design.return_air(supply))
  spec (warmer, damper) =
    (mixture.temperature - supply.temperature, mixture.moisture - supply.moisture)
  spec (water, heat) = (surplus_water(outside, setting), surplus_heat(design, outside, setting))
  spec left_to_cool =
    rounded_quotient(setting.chilling(design, outside), heat_per_tenth_degree * parts)

  require runs_free(design, outside, setting) or runs_chilled(design, outside, setting)

  claim rounds_to(surplus_warmth(design, outside, setting), parts, warmer)
  claim rounds_to(water, parts, damper)
  claim warmer >= 0 and left_to_cool >= 0
  claim (water > 0 or damper <= 0) and (water < 0 or damper >= 0)
  claim heat > 0 or (left_to_cool == 0 and (water < 0 or warmer == 0))
  claim water > 0 or left_to_cool <= warmer
  claim rounds_to(heat, heat_per_tenth_degree * parts, left_to_cool)

  warmth = surplus_warmth(design, outside, setting)
  prove warmth >= 0
}

proof fn rounding_keeps_slope(
  water: Int,
  warmth: Int,
  parts: Int,
  damper: Int,
  warmer: Int,
  pull: Int,
  drop: Int,
) {
  require parts > 0 and pull > 0 and drop > 0 and water * drop <= warmth * pull
  require rounds_to(water, parts, damper) and rounds_to(warmth, parts, warmer)
  claim (2 * damper - 1) * drop <= (2 * warmer + 1) * pull

  mul_monotonic((2 * damper - 1) * parts, 2 * water, drop)
  mul_monotonic(2 * warmth, (2 * warmer + 1) * parts, pull)
}
