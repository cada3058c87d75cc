part of accuracy

// The load is near the linear drop in enthalpy from mixture to supply, and that's near ASHRAE's.
import ./figures { is_load_for, load_is_near }
import ./operation { shows }
import ./setting { Setting, surplus_heat }

proof fn load_is_near_drop(treatment: Treatment, setting: Setting, design: Design, outside: Air) {
  spec (load, mixed) = (setting.chiller_load(design, outside), treatment.mixed.air)

  require shows(treatment, setting, design, outside) and surplus_heat(design, outside, setting) >= 0

  claim is_load_for(load, mixed.enthalpy() - setting.supply.enthalpy(), design)
  claim mixed.temperature >= setting.supply.temperature

  (drop, parts) = (mixed.enthalpy() - setting.supply.enthalpy(), setting.blend.total())
  load_is_near(setting, drop, design, outside)
}

proof fn mixture_is_under_60(treatment: Treatment, setting: Setting, design: Design, outside: Air) {
  require shows(treatment, setting, design, outside)
  require outside.temperature <= 600 and setting.supply.temperature + design.rise <= 600
  claim treatment.mixed.air.temperature <= 600
}

// These are the ranges that the usual inputs allow, and 12,300,000 µJ a kilogram is one kilowatt.
proof fn usual_gap(mixed: Air, supply: Air, load: Int) {
  spec removed = ashrae_enthalpy(mixed) - ashrae_enthalpy(supply)
  spec below = if load == 0 { 8 } else { 30 }

  require 180 <= supply.temperature <= 270 and supply.moisture <= 10_647
  require supply.temperature <= mixed.temperature <= 600
  require 0 <= load <= 1200 and is_load_for(load, mixed.enthalpy() - supply.enthalpy(), Design {})

  claim (load - 101) * 12_300_000 <= removed <= (load + below) * 12_300_000
}

proof fn general_gap(mixed: Air, supply: Air, load: Int, design: Design) {
  require 50 <= supply.temperature <= 450 and supply.temperature <= mixed.temperature
  require mixed.moisture <= 28_000
    and is_load_for(load, mixed.enthalpy() - supply.enthalpy(), design)
  claim is_within_tolerance(load, mixed, supply, design)

  (cooling, drying) = (mixed.temperature - supply.temperature, mixed.moisture - supply.moisture)

  // This is what linear enthalpy leaves out, and the two steps below bound its two parts.
  prove ashrae_enthalpy(mixed) - ashrae_enthalpy(supply)
    == microjoules_per_heat_unit * (mixed.enthalpy() - supply.enthalpy())
      + cooling * (186 * mixed.moisture - 1_900_000)
      + drying * (1000 + 186 * supply.temperature)
  prove (cooling * (186 * mixed.moisture - 1_900_000)).abs() <= cooling * 3_308_000
  prove (drying * (1000 + 186 * supply.temperature)).abs() <= drying.abs() * 84_700
  drop = microjoules_per_heat_unit * (mixed.enthalpy() - supply.enthalpy())
  rounding = microjoules_per_heat_unit * 21
  removed = ashrae_enthalpy(mixed) - ashrae_enthalpy(supply)
  tolerance = 85_000 * (heat_per_tenth_degree * cooling + drying.abs()) + rounding
  mul_monotonic(drop + rounding, removed + tolerance, design.heat)
}
