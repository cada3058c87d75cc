// All that the page says about one weather: what the plant does, and each stage of the air.
import ./air { Air, heat_per_tenth_degree, saturation }
import ./control { Outcome, decide }
import ./plant { Design, Plant }
import ./rounding { rounded_quotient }
import ./setting { Setting, runs_chilled, runs_free }
import ./stage { Stage }
import ./weather { Weather }

// Unreachable weather has no treatment, since there's no steady state to show.
pub data Operation { outside: Stage, outcome: Outcome, treatment: Treatment? }

// The evaporator and the coil have stages only while they're in use.
pub data Treatment { returned: Stage, mixed: Stage, wetted: Stage? = none, chilled: Stage? = none }

pub fn Treatment.supply(self) -> Stage { @chilled else (@wetted else @mixed) }

pub fn Operation.stages(self) -> List<Stage> {
  treatment = @treatment else return [@outside]
  var stages: List<Stage> = [@outside, treatment.returned, treatment.mixed]
  if treatment.wetted is some(wetted) { stages.push(wetted) }
  if treatment.chilled is some(chilled) { stages.push(chilled) }
  stages
}

pub fn operate(plant: Plant, weather: Weather) -> Operation {
  spec design = plant.design
  claim result.outside == weather.at_intake(design.pressure)
  claim result.outcome == decide(plant, result.outside.air)
  claim (result.treatment is none) == (result.outcome is :unreachable(_))
  claim every stage in result.stages() {
    stage.air.moisture <= saturation(stage.air.temperature, design.pressure)
  }

  // The last stage that's shown is within the limits, and the coil's is shown just when it's on.
  claim if result.treatment is some(treatment) and result.outcome is :runs(mode, _) {
    design.limits.allow(treatment.supply().air, design.pressure)
      and (treatment.chilled is not none) == mode.uses_chiller
  }

  outside = weather.at_intake(plant.design.pressure)
  outcome = decide(plant, outside.air)
  :runs(_, setting) = outcome else return Operation { outside, outcome, treatment: none }
  Operation { outside, outcome, treatment: treat(plant.design, outside.air, setting) }
}

fn treat(design: Design, outside: Air, setting: Setting) -> Treatment {
  proved require runs_free(design, outside, setting) or runs_chilled(design, outside, setting)
  claim result.supply().air == setting.supply

  (blend, supply, pressure) = (setting.blend, setting.supply, design.pressure)
  returned = Stage(:returned, supply.moisture, design.return_air(supply), pressure)
  mixture = blend.mix(outside, design.return_air(supply))
  var treatment = Treatment { returned, mixed: Stage(:mixed, mixture.moisture, mixture, pressure) }

  // The evaporator brings the air to the supply's moisture, and leaves the rest to the coil.
  chilling = setting.chilling(design, outside)
  if setting.wetting(outside) > 0 {
    left_to_cool = rounded_quotient(chilling, heat_per_tenth_degree * blend.total())
    damp = Air { ..supply, temperature: supply.temperature + left_to_cool }
    treatment.wetted = Stage(:evaporator, treatment.mixed.air.moisture, damp, pressure)
  }

  if chilling > 0 {
    treatment.chilled = Stage(:coil, treatment.supply().air.moisture, supply, pressure)
  }

  treatment
}
