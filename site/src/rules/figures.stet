// The flows and loads of the whole plant, at its real size.
import ./air { Air, joules_per_heat_unit, max_moisture }
import ./operation { Operation, Treatment, operate }
import ./plant { Design, Plant }
import ./rounding { rounded_quotient }
import ./setting { Blend, Setting, surplus_heat }
import ./stage { Stage }
import ./weather { Weather }

part figures_proofs

pub data Figures {
  // In thousandths of the airflow. As much is exhausted, and the rest is returned.
  outside_share: Int,
  // In cubic meters a second, where it enters the servers.
  airflow: F64,
  // In liters an hour. Water condenses on the coil, and fog drains at the intake.
  evaporated: F64,
  condensed: F64,
  fog: F64,
  // In kilowatts, rounded up, which is the size of chiller that it takes.
  chiller_load: Int,
  // The same load, finely enough to add up or to divide, however small the room is.
  chiller_watts: Int,
  // And in kilowatts again, with no rounding for a high price to magnify.
  exact_load: F64,
}

// This is none if the weather is unreachable.
pub fn figures_for(operation: Operation, design: Design) -> Figures? {
  :runs(_, setting) = operation.outcome else return none
  figures_at(setting, operation.outside, design)
}

pub fn figures_at(setting: Setting, intake: Stage, design: Design) -> Figures {
  // The load that's priced is the coil's share of the servers' heat, like the one that's shown.
  claim identical(
    result.exact_load,
    F64(design.heat * surplus_heat(design, intake.air, setting))
      / F64(setting.blend.total() * design.heat_gain()),
  )

  (outside, blend) = (intake.air, setting.blend)
  wetting = setting.wetting(outside)
  Figures {
    outside_share: rounded_quotient(1000 * blend.outside, blend.total()),
    airflow: mass_flow(design) * setting.supply.volume(design.pressure),
    evaporated: liters_an_hour(max(0, wetting), setting, design),
    condensed: liters_an_hour(max(0, -wetting), setting, design),
    fog: liters_an_hour(blend.outside * intake.condensed(), setting, design),
    chiller_load: setting.chiller_load(design, outside),
    chiller_watts: setting.chiller_watts(design, outside),
    exact_load: F64(design.heat * setting.chilling(design, outside))
      / F64(blend.total() * design.heat_gain()),
  }
}

// The fans move just enough air to carry the heat away. This is in kilograms a second.
fn mass_flow(design: Design) -> F64 {
  1000.0 * F64(design.heat) / (F64(design.heat_gain()) * joules_per_heat_unit)
}

// `milligrams` is for all of the blend's parts.
fn liters_an_hour(milligrams: Int, setting: Setting, design: Design) -> F64 {
  require 0 <= milligrams <= max_moisture * setting.blend.total()
  claim is_exactly(result, milligrams, setting.blend, design)
  claim (result == 0.0) == (milligrams == 0)

  F64(milligrams) / F64(setting.blend.total()) * mass_flow(design) * 3600.0 / 1e6
}

// How far the evaporator has to take the air toward its wet bulb, in percent. It's what a wetted
// pad is rated by.
pub fn evaporator_effectiveness(operation: Operation) -> Int? {
  treatment = try operation.treatment
  (before, after) = (treatment.mixed, try treatment.wetted)
  depression = before.air.temperature - before.air.wet_bulb_over_water(before.pressure)
  if depression <= 0 { return none }
  rounded_quotient(100 * (before.air.temperature - after.air.temperature), depression)
}

// The figures can be worked out from the stages that are shown, to within how those are rounded.
pub proof fn figures_match_stages(plant: Plant, weather: Weather) {
  spec (design, operation) = (plant.design, operate(plant, weather))
  spec found = figures_for(operation, design)
  claim (found is none) == (operation.treatment is none)
  claim if found is some(figures) and operation.treatment is some(treatment) {
    is_flow_of(figures.evaporated, treatment.wetted?.evaporated() else 0, design)
      and is_flow_of(figures.condensed, treatment.chilled?.condensed() else 0, design)
      and is_load_of(figures.chiller_load, treatment, design)
  }

  // Equipment that has no stage is shown as doing nothing, and the chiller is never overloaded.
  claim if found is some(figures) and operation.treatment is some(treatment) {
    (figures.evaporated == 0.0) == (treatment.wetted is none)
      and (figures.chiller_load == 0) == (treatment.chilled is none)
      and 0 <= figures.chiller_load <= design.chiller_capacity
  }

  // The heat that's chilled is right to the watt, so a small room's isn't mostly rounding.
  claim if found is some(figures) and operation.outcome is :runs(_, setting) {
    gain = setting.blend.total() * design.heat_gain()
    exact = 1000 * design.heat * surplus_heat(design, operation.outside.air, setting)
    exact <= figures.chiller_watts * gain < exact + gain
      and figures.chiller_load == figures.chiller_watts.ceil_div(1000)
  }

  // The damper is shown to the nearest thousandth, and fog drains from just the air that it lets
  // in.
  claim if found is some(figures) and operation.outcome is :runs(_, Setting { blend, .. }) {
    2 * (figures.outside_share * blend.total() - 1000 * blend.outside).abs() <= blend.total()
      and is_exactly(figures.fog, blend.outside * operation.outside.condensed(), blend, design)
  }

  if operation.outcome is :runs(_, setting) and operation.treatment is some(treatment) {
    flows_match(treatment, setting, design, operation.outside.air)
    load_matches(treatment, setting, design, operation.outside.air)
  }
}

// Turns liters an hour back into milligrams for each kilogram of air. A kilogram carries away
// 102.5 J for each tenth of a degree of rise.
spec fn per_kilogram(liters: F64, design: Design) -> F64 {
  liters * F64(1025 * design.rise) / F64(36 * design.heat)
}

spec fn is_flow_of(liters: F64, milligrams: Int, design: Design) -> Bool {
  (per_kilogram(liters, design) - F64(milligrams)).abs() <= 0.501
}

// Here `milligrams` is for all of the blend's parts.
spec fn is_exactly(liters: F64, milligrams: Int, blend: Blend, design: Design) -> Bool {
  (per_kilogram(liters, design) - F64(milligrams) / F64(blend.total())).abs() <= 1e-6
}

spec fn is_load_of(kilowatts: Int, treatment: Treatment, design: Design) -> Bool {
  chilled = treatment.chilled else return kilowatts == 0
  before = treatment.wetted else treatment.mixed
  is_load_for(kilowatts, before.air.enthalpy() - chilled.air.enthalpy(), design)
}

// The load is to the servers' heat as the coil's drop in enthalpy is to their rise in it. That drop
// may be out by a twentieth of a degree and half a milligram, and the load is rounded up.
pub spec fn is_load_for(kilowatts: Int, drop: Int, design: Design) -> Bool {
  design.heat * (drop - 21) <= kilowatts * design.heat_gain()
    and (kilowatts - 1) * design.heat_gain() < design.heat * (drop + 21)
}
