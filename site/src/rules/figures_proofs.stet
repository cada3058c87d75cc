part of figures

// Why the figures, which come from the setting, agree with the stages, which are rounded.
import ./operation { shows }

proof fn flows_match(treatment: Treatment, setting: Setting, design: Design, outside: Air) {
  spec (wetting, parts) = (setting.wetting(outside), setting.blend.total())
  spec (evaporated, condensed) =
    (treatment.wetted?.evaporated() else 0, treatment.chilled?.condensed() else 0)

  require shows(treatment, setting, design, outside)

  claim is_flow_of(liters_an_hour(max(0, wetting), setting, design), evaporated, design)
  claim is_flow_of(liters_an_hour(max(0, -wetting), setting, design), condensed, design)

  prove 2 * (parts * (setting.supply.moisture - treatment.mixed.air.moisture) - wetting).abs()
    <= parts
  flow_rounds_to(max(0, wetting), evaporated, setting, design)
  flow_rounds_to(max(0, -wetting), condensed, setting, design)
}

proof fn flow_rounds_to(water: Int, shown: Int, setting: Setting, design: Design) {
  spec parts = setting.blend.total()

  require 0 <= water <= max_moisture * parts and 0 <= shown <= max_moisture
  require 2 * (parts * shown - water).abs() <= parts

  claim is_flow_of(liters_an_hour(water, setting, design), shown, design)

  prove (F64(water) / F64(parts) - F64(shown)).abs() <= 0.5001
}

proof fn load_matches(treatment: Treatment, setting: Setting, design: Design, outside: Air) {
  spec load = setting.chiller_load(design, outside)

  require shows(treatment, setting, design, outside) and surplus_heat(design, outside, setting) >= 0

  claim is_load_of(load, treatment, design)
  claim load >= 0 and (load == 0) == (treatment.chilled is none)

  drop = (treatment.wetted else treatment.mixed).air.enthalpy() - setting.supply.enthalpy()
  load_is_near(setting, drop, design, outside)
}

pub proof fn load_is_near(setting: Setting, drop: Int, design: Design, outside: Air) {
  spec (load, parts) = (setting.chiller_load(design, outside), setting.blend.total())
  spec chilling = surplus_heat(design, outside, setting)

  require chilling >= 0 and (drop - 21) * parts <= chilling <= (drop + 21) * parts

  claim is_load_for(load, drop, design)
  claim load >= 0 and (load == 0) == (chilling == 0)
}
