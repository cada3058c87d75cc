// The flows and loads of the whole plant, at its real size.
import ./air { Air, joules_per_heat_unit }
import ./operation { Operation }
import ./plant { Design }
import ./rounding { rounded_quotient }
import ./setting { Setting }

pub data Figures {
  // In thousandths of the airflow. As much is exhausted, and the rest is returned.
  outside_share: Int,
  // In cubic meters a second, where it enters the servers.
  airflow: F64,
  // In liters an hour. Water condenses on the coil, and fog drains at the intake.
  evaporated: F64,
  condensed: F64,
  fog: F64,
  // In kilowatts.
  chiller_load: Int,
}

// This is none if the weather is unreachable.
pub fn figures_for(operation: Operation, design: Design) -> Figures? {
  :runs(_, setting) = operation.outcome else return none
  (outside, blend) = (operation.outside.air, setting.blend)
  wetting = setting.wetting(outside)
  Figures {
    outside_share: rounded_quotient(1000 * blend.outside, blend.total()),
    airflow: mass_flow(design) * setting.supply.volume(design.pressure),
    evaporated: liters_an_hour(max(0, wetting), setting, design),
    condensed: liters_an_hour(max(0, -wetting), setting, design),
    fog: liters_an_hour(blend.outside * operation.outside.condensed(), setting, design),
    chiller_load: setting.chiller_load(design, outside),
  }
}

// The fans move just enough air to carry the heat away. This is in kilograms a second.
fn mass_flow(design: Design) -> F64 {
  1000.0 * F64(design.heat) / (F64(design.heat_gain()) * joules_per_heat_unit)
}

// `milligrams` is for all of the blend's parts.
fn liters_an_hour(milligrams: Int, setting: Setting, design: Design) -> F64 {
  F64(milligrams) / F64(setting.blend.total()) * mass_flow(design) * 3600.0 / 1e6
}

// How far the evaporator has to take the air toward its wet bulb, in percent. It's what a wetted
// pad is rated by.
pub fn evaporator_effectiveness(operation: Operation) -> Int? {
  treatment = try operation.treatment
  (before, after) = (treatment.mixed, try treatment.wetted)
  depression = before.air.temperature - before.air.wet_bulb(before.pressure)
  if depression <= 0 { return none }
  rounded_quotient(100 * (before.air.temperature - after.air.temperature), depression)
}
