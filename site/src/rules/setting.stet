// One way to run the air handler, and the balance of heat and water that follows from it.
//
// The room is in a steady state, so the return air is whatever was supplied, plus the servers'
// heat. Choosing the supply air and the dampers therefore fixes everything else.
import ./air { Air, saturated }
import ./plant { Design }
import ./rounding { rounded_quotient }

pub type Parts = Int where 0 <= it <= 1_000_000

// The dampers mix this many parts of outside air with this many of return air.
pub data Blend { outside: Parts, returned: Parts } where outside + returned > 0

pub fn Blend.per_thousand(outside: Int) -> Blend {
  require 0 <= outside <= 1000

  Blend { outside, returned: 1000 - outside }
}

pub fn Blend.total(self) -> Int { @outside + @returned }

pub fn Blend.mix(self, outside: Air, returned: Air) -> Air {
  Air {
    temperature: @average(outside.temperature, returned.temperature),
    moisture: @average(outside.moisture, returned.moisture),
  }
}

pub fn Blend.average(self, outside: Int, returned: Int) -> Int {
  rounded_quotient(@outside * outside + @returned * returned, @total())
}

pub data Setting { blend: Blend, supply: Air }

// The heat that the chiller takes out of `blend.total()` kilograms of air. It's negative if the air
// would need heating.
pub fn Setting.chilling(self, design: Design, outside: Air) -> Int {
  @blend.outside * (outside.enthalpy() - @supply.enthalpy()) + @blend.returned * design.heat_gain()
}

// The water that's evaporated into `blend.total()` kilograms of air. It's negative if water
// condenses out of it.
pub fn Setting.wetting(self, outside: Air) -> Int {
  @blend.outside * (@supply.moisture - outside.moisture)
}

// In kilowatts, rounded up, so that a chiller that's running never shows a load of nothing.
pub fn Setting.chiller_load(self, design: Design, outside: Air) -> Int {
  spec gain = @blend.total() * design.heat_gain()
  claim (result - 1) * gain < design.heat * surplus_heat(design, outside, self) <= result * gain
  claim (result <= design.chiller_capacity) == fits_chiller(design, outside, self)

  (design.heat * @chilling(design, outside)).ceil_div(@blend.total() * design.heat_gain())
}

// The same load in watts, and also rounded up.
pub fn Setting.chiller_watts(self, design: Design, outside: Air) -> Int {
  spec gain = @blend.total() * design.heat_gain()
  spec exact = 1000 * design.heat * surplus_heat(design, outside, self)
  claim exact <= result * gain < exact + gain
  claim result.ceil_div(1000) == @chiller_load(design, outside)

  // The whole kilowatts are taken out first, so that no blend could make this overflow.
  (load, per_kilowatt) =
    (design.heat * @chilling(design, outside), @blend.total() * design.heat_gain())
  (kilowatts, rest) = (load.floor_div(per_kilowatt), load.floor_mod(per_kilowatt))
  watts = (1000 * rest).ceil_div(per_kilowatt)
  prove 0 <= watts <= 1000 and (watts == 0) == (rest == 0)
  prove @chiller_load(design, outside) == kilowatts + min(1, rest)
  1000 * kilowatts + watts
}

// The rest of this file says what the equipment can do, for the claims. It's written from the
// mixing box onward, and shares none of the algebra above.

spec fn mixed_enthalpy(design: Design, outside: Air, setting: Setting) -> Int {
  returned = setting.supply.enthalpy() + design.heat_gain()
  setting.blend.outside * outside.enthalpy() + setting.blend.returned * returned
}

spec fn mixed_moisture(outside: Air, setting: Setting) -> Int {
  setting.blend.outside * outside.moisture + setting.blend.returned * setting.supply.moisture
}

// What has to come out of the mixed air to turn it into the supply.
pub spec fn surplus_heat(design: Design, outside: Air, setting: Setting) -> Int {
  mixed_enthalpy(design, outside, setting) - setting.blend.total() * setting.supply.enthalpy()
}

pub spec fn surplus_water(outside: Air, setting: Setting) -> Int {
  mixed_moisture(outside, setting) - setting.blend.total() * setting.supply.moisture
}

pub spec fn surplus_warmth(design: Design, outside: Air, setting: Setting) -> Int {
  (blend, supplied) = (setting.blend, setting.supply.temperature)
  blend.outside * outside.temperature
    + blend.returned * (supplied + design.rise)
    - blend.total() * supplied
}

// The supply meets the limits, the room gets its outside air, and no water is added without an
// evaporator.
pub spec fn is_permitted(design: Design, outside: Air, setting: Setting) -> Bool {
  design.limits.allow(setting.supply, design.pressure)
    and 1000 * setting.blend.outside >= design.least_outside_air * setting.blend.total()
    and (design.has_evaporator or surplus_water(outside, setting) >= 0)
}

// Mixing and evaporation meet the limits alone. Neither can take out any heat or any water.
pub spec fn runs_free(design: Design, outside: Air, setting: Setting) -> Bool {
  is_permitted(design, outside, setting)
    and surplus_heat(design, outside, setting) == 0
    and surplus_water(outside, setting) <= 0
}

// Mixing meets the limits with no water and no chiller. That includes taking outside air as it is.
pub spec fn runs_dry(design: Design, outside: Air, setting: Setting) -> Bool {
  runs_free(design, outside, setting) and surplus_water(outside, setting) == 0
}

pub spec fn has_free_cooling(design: Design, outside: Air) -> Bool {
  any setting: Setting { runs_free(design, outside, setting) }
}

// The coil can be run at its coldest, or at any warmer temperature.
pub spec fn coil_can_dry(design: Design, outside: Air, setting: Setting) -> Bool {
  any temperature in design.coldest_coil..setting.supply.temperature {
    surface_can_dry(saturated(temperature, design.pressure), design, outside, setting)
  }
}

// A coil pulls the air straight toward the saturated air on its surface, so it can only take out so
// much water for each degree that it cools.
pub spec fn surface_can_dry(coil: Air, design: Design, outside: Air, setting: Setting) -> Bool {
  supply = setting.supply
  supply.moisture > coil.moisture
    and surplus_water(outside, setting) * (supply.temperature - coil.temperature)
      <= surplus_warmth(design, outside, setting) * (supply.moisture - coil.moisture)
}

// A large enough chiller meets the limits.
pub spec fn runs_chilled(design: Design, outside: Air, setting: Setting) -> Bool {
  is_permitted(design, outside, setting)
    and surplus_heat(design, outside, setting) > 0
    and setting.supply.temperature > design.coldest_coil
    and (surplus_water(outside, setting) <= 0 or coil_can_dry(design, outside, setting))
}

// The servers' heat is to the chiller's load as the air's gain is to its surplus.
pub spec fn fits_chiller(design: Design, outside: Air, setting: Setting) -> Bool {
  design.heat * surplus_heat(design, outside, setting)
    <= design.chiller_capacity * (setting.blend.total() * design.heat_gain())
}
