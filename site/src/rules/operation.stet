// All that the page says about one weather: what the plant does, and each stage of the air.
import ./air { Air, heat_per_tenth_degree, saturation }
import ./control { Outcome, decide }
import ./plant { Design, Plant }
import ./rounding { rounded_quotient }
import ./setting { Blend, Setting, runs_chilled, runs_free, surplus_heat, surplus_water }
import ./stage { Stage }
import ./weather { Weather }

part operation_proofs

// Unreachable weather has no treatment, since there's no steady state to show.
pub data Operation { outside: Stage, outcome: Outcome, treatment: Treatment? }

// The evaporator and the coil have stages only while they're in use.
pub data Treatment { returned: Stage, mixed: Stage, wetted: Stage? = none, chilled: Stage? = none }

pub fn Treatment.supply(self) -> Stage { @chilled else (@wetted else @mixed) }

pub fn Operation.stages(self) -> List<Stage> {
  // The claims about an operation go over this list, so it mustn't leave a stage out.
  claim result.first() == @outside
  claim if @treatment is some(treatment) {
    result.last() == treatment.supply()
      and result.has(treatment.returned)
      and result.has(treatment.mixed)
      and result.has(treatment.wetted else treatment.mixed)
  }

  treatment = @treatment else return [@outside]
  var stages: List<Stage> = [@outside, treatment.returned, treatment.mixed]
  if treatment.wetted is some(wetted) { stages.push(wetted) }
  if treatment.chilled is some(chilled) { stages.push(chilled) }
  stages
}

pub fn operate(plant: Plant, weather: Weather) -> Operation {
  spec design = plant.design
  claim never panics
  claim terminates

  claim result.outside == weather.at_intake(design.pressure)
  claim result.outcome == decide(plant, result.outside.air)
  claim (result.treatment is none) == (result.outcome is :unreachable(_))
  claim every stage in result.stages() {
    stage.air.moisture <= saturation(stage.air.temperature, design.pressure)
      and stage.pressure == design.pressure
  }

  // The last stage that's shown is within the limits, and the coil's is shown just when it's on.
  claim if result.treatment is some(treatment) and result.outcome is :runs(mode, _) {
    design.limits.allow(treatment.supply().air, design.pressure)
      and (treatment.chilled is not none) == mode.uses_chiller
  }

  // The stages are the air that this setting really makes.
  claim if result.treatment is some(treatment) and result.outcome is :runs(_, setting) {
    shows(treatment, setting, design, result.outside.air)
  }

  // Water comes only from the evaporator, and leaves only at the intake or the coil. Past the
  // mixing box, each stage takes in what the one before let out.
  claim every at, stage in result.stages() {
    (stage.evaporated() == 0 or stage.place == :evaporator)
      and (stage.condensed() == 0 or stage.place is :outside | :coil)
      and (at < 3 or stage.arriving == result.stages()[at - 1].air.moisture)
  }

  outside = weather.at_intake(plant.design.pressure)
  outcome = decide(plant, outside.air)
  :runs(_, setting) = outcome else return Operation { outside, outcome, treatment: none }
  Operation { outside, outcome, treatment: treat(plant.design, outside.air, setting) }
}

fn treat(design: Design, outside: Air, setting: Setting) -> Treatment {
  proved require runs_free(design, outside, setting) or runs_chilled(design, outside, setting)
  claim shows(result, setting, design, outside)

  proof no_stage_is_clipped(design, outside, setting)
  proof mixture_against_supply(design, outside, setting)
  (blend, supply, pressure) = (setting.blend, setting.supply, design.pressure)
  returned = Stage(:returned, supply.moisture, design.return_air(supply), pressure)
  mixture = blend.mix(outside, design.return_air(supply))
  var treatment = Treatment { returned, mixed: Stage(:mixed, mixture.moisture, mixture, pressure) }

  // The evaporator brings the air to the supply's moisture, and leaves the rest to the coil.
  chilling = setting.chilling(design, outside)
  if setting.wetting(outside) > 0 {
    left_to_cool = rounded_quotient(chilling, heat_per_tenth_degree * blend.total())
    damp = Air { ..supply, temperature: supply.temperature + left_to_cool }
    treatment.wetted = Stage(:evaporator, treatment.mixed.air.moisture, damp, pressure)
  }

  if chilling > 0 {
    treatment.chilled = Stage(:coil, treatment.supply().air.moisture, supply, pressure)
  }

  treatment
}

// The rest of this file says what each piece of equipment does to the air, for the claims.

pub spec fn shows(treatment: Treatment, setting: Setting, design: Design, outside: Air) -> Bool {
  Treatment { returned, mixed, wetted, chilled } = treatment
  treatment.supply().air == setting.supply
    and is_warmed(returned, setting.supply, design)
    and is_mixed(mixed, setting.blend, outside, returned.air)
    and (wetted is not none) == (surplus_water(outside, setting) < 0)
    and (chilled is not none) == (surplus_heat(design, outside, setting) > 0)
    and (if wetted is some(stage) {
      is_wetted(stage, mixed.air, setting, design, outside)
    } else {
      true
    })
    and (if chilled is some(stage) { is_chilled(stage, (wetted else mixed).air) } else { true })
}

// The servers add their heat, and the water stays as it is.
spec fn is_warmed(stage: Stage, supply: Air, design: Design) -> Bool {
  stage.place == :returned
    and stage.air.temperature == supply.temperature + design.rise
    and stage.arriving == supply.moisture
    and stage.air.moisture == supply.moisture
}

// The mixture has all the warmth and all the water of its two parts.
spec fn is_mixed(stage: Stage, blend: Blend, outside: Air, returned: Air) -> Bool {
  warmth = blend.outside * outside.temperature + blend.returned * returned.temperature
  water = blend.outside * outside.moisture + blend.returned * returned.moisture
  parts = blend.outside + blend.returned
  stage.place == :mixed
    and 2 * (parts * stage.air.temperature - warmth).abs() <= parts
    and 2 * (parts * stage.air.moisture - water).abs() <= parts
    and stage.arriving == stage.air.moisture
}

// Evaporation trades warmth for water until the air has the supply's moisture. It keeps the heat of
// the mixture, so only its temperature is rounded.
spec fn is_wetted(
  stage: Stage,
  before: Air,
  setting: Setting,
  design: Design,
  outside: Air,
) -> Bool {
  parts = setting.blend.total()
  heat = parts * (stage.air.enthalpy() - setting.supply.enthalpy())
  stage.place == :evaporator
    and stage.arriving == before.moisture
    and before.moisture <= stage.air.moisture
    and stage.air.moisture == setting.supply.moisture
    and stage.air.temperature <= before.temperature
    and 2 * (heat - surplus_heat(design, outside, setting)).abs() <= parts * heat_per_tenth_degree
}

// A coil adds neither warmth nor water.
spec fn is_chilled(stage: Stage, before: Air) -> Bool {
  stage.place == :coil
    and stage.arriving == before.moisture
    and stage.air.moisture <= before.moisture
    and stage.air.temperature <= before.temperature
}
