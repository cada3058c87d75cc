// Decides how the plant runs in a given weather.
import ./air { Air }
import ./chilling
import ./free_cooling
import ./mode { Mode, describes, mode_of }
import ./obstacle { Obstacle, Reason, explains }
import ./plant { Design, Plant }
import ./setting {
  Blend, Setting, fits_chiller, has_free_cooling, runs_chilled, runs_dry, runs_free, surplus_heat,
}

pub type Outcome = runs(Mode, Setting) | unreachable(Obstacle)

// This is none for weather that's unreachable.
pub fn Outcome.mode(self) -> Mode? {
  if self is :runs(mode, _) { mode } else { none }
}

// This is none for weather that has a mode.
pub fn Outcome.reason(self) -> Reason? {
  if self is :unreachable(obstacle) { obstacle.reason() } else { none }
}

// How the plant runs if its chiller is large enough. This is none if no chiller would be.
pub fn Outcome.wanted_setting(self) -> Setting? {
  match self {
    :runs(_, setting) | :unreachable(:chiller_too_small(_, setting)) => setting
    :unreachable(_) => none
  }
}

pub fn decide(plant: Plant, outside: Air) -> Outcome {
  spec design = plant.design

  // The plant does what its mode says, and that meets the limits.
  claim if result is :runs(mode, setting) {
    describes(mode, design, outside, setting)
      and if mode.uses_chiller {
        runs_chilled(design, outside, setting) and fits_chiller(design, outside, setting)
      } else {
        runs_free(design, outside, setting)
      }
  }

  // The chiller is off just when mixing and evaporation can meet the limits.
  claim (result is :runs(mode, _) and not mode.uses_chiller) == has_free_cooling(design, outside)

  // No water is used where mixing alone would do, and then the supply is the coolest that would.
  claim every other: Setting {
    if runs_dry(design, outside, other) {
      result is :runs(:outside_air | :mixing, setting)
        and setting.supply.temperature <= other.supply.temperature
    }
  }

  // When the chiller runs, no other setting would give it less to do.
  claim if result is :runs(mode, setting) and mode.uses_chiller {
    every other: Setting { chilling.is_no_worse(setting, other, plant, outside) }
  }

  // The page says that recirculation keeps the outside damper at its minimum.
  claim if result is :runs(:recirculation, setting) {
    setting.blend == Blend.per_thousand(design.least_outside_air)
  }

  // Weather is never given up on while the chiller could meet the limits.
  claim if result is :unreachable(_) {
    every other: Setting {
      not (other.blend.total() == 1000
        and runs_chilled(design, outside, other)
        and fits_chiller(design, outside, other))
    }
  }

  // The reason that's given is true.
  claim if result is :unreachable(reason) { explains(reason, design, outside) }

  if free_cooling.find(plant, outside) is some(setting) {
    return :runs(mode_of(setting, plant.design, outside), setting)
  }

  setting = chilling.find(plant, outside) else return :unreachable(obstacle.find(plant, outside))
  load = setting.chiller_load(plant.design, outside)
  if load > plant.design.chiller_capacity { return :unreachable(:chiller_too_small(load, setting)) }

  :runs(mode_of(setting, plant.design, outside), setting)
}
