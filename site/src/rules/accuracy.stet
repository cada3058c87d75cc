// How far linear enthalpy can take the chiller's load from what ASHRAE's formula would give for the
// same stages and the same airflow. None of this runs in the page.
import ./air { Air, heat_per_tenth_degree }
import ./figures { figures_for }
import ./operation { Treatment, operate }
import ./plant { Design, Plant }
import ./weather { Weather }

part accuracy_proofs

// Heat is in microjoules here, which makes ASHRAE's formula exact.
const microjoules_per_heat_unit = 2_500_000

// In kJ/kg, it's 1.006 t + W (2501 + 1.86 t).
spec fn ashrae_enthalpy(air: Air) -> Int {
  100_600_000 * air.temperature + air.moisture * (2_501_000 + 186 * air.temperature)
}

// Says that `load` is at most `below` kilowatts under ASHRAE's, and at most `above` over it.
spec fn is_near_ashrae(
  load: Int,
  below: Int,
  above: Int,
  treatment: Treatment,
  design: Design,
) -> Bool {
  removed = ashrae_enthalpy(treatment.mixed.air) - ashrae_enthalpy(treatment.supply().air)
  gained = microjoules_per_heat_unit * design.heat_gain()
  (load - above) * gained <= design.heat * removed <= (load + below) * gained
}

// With the usual inputs, which have 1,000 kW of servers, in any weather. The first bound is the one
// that could hurt, and it's tighter where the page says that the chillers can stay off.
pub proof fn usual_load_is_near_ashrae(weather: Weather) {
  spec design = Design {}
  spec operation = operate(Plant(design), weather)
  claim if figures_for(operation, design) is some(figures)
      and operation.treatment is some(treatment) {
    below = if figures.chiller_load == 0 { 8 } else { 30 }
    is_near_ashrae(figures.chiller_load, below, 101, treatment, design)
  }

  if operation.outcome is :runs(_, setting) and operation.treatment is some(treatment) {
    load_is_near_drop(treatment, setting, design, operation.outside.air)
    mixture_is_under_60(treatment, setting, design, operation.outside.air)
    usual_gap(
      treatment.mixed.air,
      setting.supply,
      setting.chiller_load(design, operation.outside.air),
    )
  }
}

// For any design, the error is at most 3.4% of the cooling plus 3.4% of the heat in the water that
// evaporates or condenses, besides the rounding of the stages and of the load. That holds up to the
// top of the usual chart.
pub proof fn load_is_near_ashrae(plant: Plant, weather: Weather) {
  spec (design, operation) = (plant.design, operate(plant, weather))
  claim if figures_for(operation, design) is some(figures)
      and operation.treatment is some(treatment)
      and treatment.mixed.air.moisture <= 28_000 {
    is_within_tolerance(figures.chiller_load, treatment.mixed.air, treatment.supply().air, design)
  }

  if operation.outcome is :runs(_, setting)
      and operation.treatment is some(treatment)
      and treatment.mixed.air.moisture <= 28_000 {
    load_is_near_drop(treatment, setting, design, operation.outside.air)
    general_gap(
      treatment.mixed.air,
      setting.supply,
      setting.chiller_load(design, operation.outside.air),
      design,
    )
  }
}

spec fn is_within_tolerance(load: Int, mixed: Air, supply: Air, design: Design) -> Bool {
  exchanged = heat_per_tenth_degree * (mixed.temperature - supply.temperature)
    + (mixed.moisture - supply.moisture).abs()
  tolerance = microjoules_per_heat_unit * 34 / 1000 * exchanged + microjoules_per_heat_unit * 21
  removed = ashrae_enthalpy(mixed) - ashrae_enthalpy(supply)
  gained = microjoules_per_heat_unit * design.heat_gain()
  (load - 1) * gained < design.heat * (removed + tolerance)
    and design.heat * (removed - tolerance) <= load * gained
}
