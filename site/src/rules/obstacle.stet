// Why some weather is unreachable.
import ./air { Air }
import ./limits { Band }
import ./plant { Design, Plant }
import ./setting {
  Blend, Setting, has_free_cooling, is_permitted, runs_chilled, runs_free, surplus_heat,
  surplus_water,
}

part obstacle_proofs

// `setting` is how the plant would run if its chiller were large enough.
pub type Obstacle =
  | limits_conflict
  | too_cold
  | too_dry
  | too_humid
  | coil_too_warm
  | chiller_too_small(kilowatts_needed: Int, setting: Setting)

// An obstacle without its details, for counting.
pub table Reason    | label: Str {
  chiller_too_small | "Chiller too small"
  coil_too_warm     | "Coil too warm"
  too_cold          | "Too cold"
  too_dry           | "Too dry"
  too_humid         | "Too humid"
  limits_conflict   | "Limits conflict"
}

pub table Obstacle.reason(self) -> Reason {
  :chiller_too_small(_, _) => :chiller_too_small
  :coil_too_warm           => :coil_too_warm
  :too_cold                => :too_cold
  :too_dry                 => :too_dry
  :too_humid               => :too_humid
  :limits_conflict         => :limits_conflict
}

// Says why no chiller, however large, could meet the limits.
pub fn find(plant: Plant, outside: Air) -> Obstacle {
  proved require is_beyond_any_chiller(plant.design, outside)
  claim explains(result, plant.design, outside)
  claim result is not :chiller_too_small(_, _)

  design = plant.design
  if plant.bands.is_empty() { return :limits_conflict }
  proof band_has_air(plant.bands[0], plant)

  // A supply that needs no drying either needs cooling that the coil can't give, or needs heating.
  var is_overcooled = false
  for band in plant.bands {
    setting = without_drying(band, design, outside) else continue
    if setting.chilling(design, outside) >= 0 {
      proof coil_is_to_blame(band, plant, outside)
      return :coil_too_warm
    }

    is_overcooled = true
  }

  if is_overcooled {
    proof cold_is_to_blame(plant, outside)
    return :too_cold
  }

  // Outside air that can be kept out isn't to blame, and nor is it if the coil could cool nothing.
  is_let_in = design.least_outside_air > 0
  if is_let_in and plant.bands.all(band => outside.moisture < band.driest) { return :too_dry }
  if plant.bands.all(band => band.temperature <= design.coldest_coil) { return :coil_too_warm }

  proof humidity_is_to_blame(plant, outside)
  :too_humid
}

// The setting in this band that cools the air least, of those that take no water out of it.
fn without_drying(band: Band, design: Design, outside: Air) -> Setting? {
  if outside.moisture > band.dampest { return none }
  if outside.moisture < band.driest and not design.has_evaporator { return none }
  supply = Air { temperature: band.temperature, moisture: max(outside.moisture, band.driest) }
  Setting { blend: Blend.per_thousand(design.least_outside_air), supply }
}

// The rest of this file is for the claims.

pub spec fn is_beyond_any_chiller(design: Design, outside: Air) -> Bool {
  not has_free_cooling(design, outside) and every setting: Setting {
    not (setting.blend.total() == 1000 and runs_chilled(design, outside, setting))
  }
}

// What each reason tells the engineer. Where the page advises less outside air, that would work.
pub spec fn explains(obstacle: Obstacle, design: Design, outside: Air) -> Bool {
  match obstacle {
    :limits_conflict => not allows_some_air(design)
    :too_cold => is_too_cold(design, outside)
    :too_dry => allows_some_air(design) and is_too_dry(design, outside)
    :too_humid => is_too_humid(design, outside)
    :coil_too_warm => allows_some_air(design) and is_coil_too_warm(design, outside)
    :chiller_too_small(needed, setting) =>
      is_least_load(needed, design, outside) and takes_at_most(needed, design, outside, setting)
  }
}

spec fn allows_some_air(design: Design) -> Bool {
  any supply: Air { design.limits.allow(supply, design.pressure) }
}

// Any supply that needs no drying would need heating. With less outside air, it wouldn't.
spec fn is_too_cold(design: Design, outside: Air) -> Bool {
  has_free_cooling(Design { ..design, least_outside_air: 0 }, outside) and every setting: Setting {
    if is_permitted(design, outside, setting) and surplus_water(outside, setting) <= 0 {
      surplus_heat(design, outside, setting) < 0
    }
  }
}

// Some outside air has to come in, it's drier than any supply, and nothing can wet it.
spec fn is_too_dry(design: Design, outside: Air) -> Bool {
  design.least_outside_air > 0 and not design.has_evaporator and every supply: Air {
    if design.limits.allow(supply, design.pressure) { outside.moisture < supply.moisture }
  }
}

// There's a setting that would do if the coil could dry the air, and none that needs no drying.
// With less outside air, the coil would do as it is.
spec fn is_too_humid(design: Design, outside: Air) -> Bool {
  (any setting: Setting { is_permitted(design, outside, setting) })
    and (every setting: Setting {
      if is_permitted(design, outside, setting) { surplus_water(outside, setting) > 0 }
    })
    and can_be_chilled(Design { ..design, least_outside_air: 0 }, outside)
}

// Either a colder coil is all that it takes, or this one is too warm to make any supply at all.
spec fn is_coil_too_warm(design: Design, outside: Air) -> Bool {
  can_be_chilled(Design { ..design, coldest_coil: 10 }, outside) or every supply: Air {
    if design.limits.allow(supply, design.pressure) { supply.temperature <= design.coldest_coil }
  }
}

spec fn can_be_chilled(design: Design, outside: Air) -> Bool {
  any setting: Setting {
    setting.blend.total() == 1000 and runs_chilled(design, outside, setting)
  }
}

// A chiller of this size would do, and no smaller one would.
pub spec fn is_least_load(kilowatts: Int, design: Design, outside: Air) -> Bool {
  kilowatts > design.chiller_capacity
    and (any setting: Setting { takes_at_most(kilowatts, design, outside, setting) })
    and every setting: Setting { not takes_at_most(kilowatts - 1, design, outside, setting) }
}

pub spec fn takes_at_most(kilowatts: Int, design: Design, outside: Air, setting: Setting) -> Bool {
  setting.blend.total() == 1000
    and runs_chilled(design, outside, setting)
    and design.heat * surplus_heat(design, outside, setting)
      <= kilowatts * (1000 * design.heat_gain())
}
