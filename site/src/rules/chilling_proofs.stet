part of chilling

// Why trying one setting in each band is enough to find the best of them all.
import ./air { heat_per_tenth_degree }
import ./coil { is_best_surface }
import ./plant { Design, is_band_of }
import ./setting { coil_can_dry, runs_free, surface_can_dry, surplus_warmth, surplus_water }

spec fn has_right_moisture(plant: Plant, outside: Air, setting: Setting) -> Bool {
  water = surplus_water(outside, setting)
  if water > 0 {
    coil_can_dry(plant.design, outside, setting)
  } else {
    water == 0 or plant.design.has_evaporator
  }
}

pub proof fn band_is_searched(band: Band, plant: Plant, outside: Air) {
  require is_band_of(band, plant) and not has_free_cooling(plant.design, outside)
  claim if find_in(band, plant, outside) is some(found) {
    found.blend.total() == 1000 and runs_chilled(plant.design, outside, found)
  }

  claim every other: Setting {
    if band.holds(other.supply) {
      is_no_worse(find_in(band, plant, outside), other, plant, outside)
    }
  } by {
    beats(band, plant, outside, other)
  }

  if find_in(band, plant, outside) is some(found) { opening_is_exact(band, plant, outside, found) }
}

// An opening gives the right moisture just when it's no wider than the widest.
proof fn opening_is_exact(band: Band, plant: Plant, outside: Air, setting: Setting) {
  require is_band_of(band, plant) and setting.supply == best_supply(band, plant, outside.moisture)
  require setting.blend.total() == 1000
  require setting.supply.temperature > plant.design.coldest_coil
  claim has_right_moisture(plant, outside, setting)
    == (setting.blend.outside <= widest_opening(plant, outside, setting.supply))

  (opening, supply) = (setting.blend.outside, setting.supply)
  coil = plant.coil_surface(supply.temperature)
  excess = outside.moisture - supply.moisture
  pull = supply.moisture - coil.moisture
  drop = supply.temperature + plant.design.rise - outside.temperature

  // The water to take out is linear in the opening.
  prove surplus_water(outside, setting) == opening * excess

  // So is the cooling to do it with.
  prove surplus_warmth(plant.design, outside, setting) == 1000 * plant.design.rise - opening * drop
  if excess > 0 and opening > 0 { best_surface_is_enough(coil, plant.design, outside, setting) }
  if excess > 0 and pull > 0 {
    demand = excess * (supply.temperature - coil.temperature) + drop * pull
    spare = plant.design.rise * pull
    prove surface_can_dry(coil, plant.design, outside, setting)
      == (opening * demand <= 1000 * spare)
    if demand <= spare { prove opening * demand <= 1000 * spare }
  }
}

// If any surface can dry the air, the best one can.
proof fn best_surface_is_enough(best: Air, design: Design, outside: Air, setting: Setting) {
  require is_best_surface(best, setting.supply, design.coldest_coil, design.pressure)
  require surplus_water(outside, setting) > 0
  claim coil_can_dry(design, outside, setting) == surface_can_dry(best, design, outside, setting)
}

// A coil that dries the air also cools it.
proof fn drying_cools(plant: Plant, outside: Air, setting: Setting) {
  require setting.supply.temperature > plant.design.coldest_coil
  require has_right_moisture(plant, outside, setting)
  claim if surplus_water(outside, setting) > 0 {
    surplus_warmth(plant.design, outside, setting) > 0
  }

  claim surplus_heat(plant.design, outside, setting)
    == surplus_water(outside, setting)
      + heat_per_tenth_degree * surplus_warmth(plant.design, outside, setting)
}

// So air that's being dried always needs the chiller.
pub proof fn drying_takes_chilling(band: Band, plant: Plant, outside: Air, setting: Setting) {
  require is_band_of(band, plant) and setting.supply == best_supply(band, plant, outside.moisture)
  require setting.blend.total() == 1000 and setting.supply.temperature > plant.design.coldest_coil
  require 0 < setting.blend.outside <= widest_opening(plant, outside, setting.supply)
  require setting.supply.moisture < outside.moisture
  claim setting.chilling(plant.design, outside) > 0

  opening_is_exact(band, plant, outside, setting)
  drying_cools(plant, outside, setting)
}

// Moving to the band's best supply keeps a setting workable, and adds no load.
proof fn best_supply_is_no_worse(band: Band, plant: Plant, outside: Air, other: Setting) {
  require band.holds(other.supply) and runs_chilled(plant.design, outside, other)

  spec moved = Setting { blend: other.blend, supply: best_supply(band, plant, outside.moisture) }
  claim has_right_moisture(plant, outside, moved)
  claim surplus_heat(plant.design, outside, moved) <= surplus_heat(plant.design, outside, other)

  opening = other.blend.outside
  prove opening == 0 or moved.supply.moisture >= other.supply.moisture
  prove surplus_water(outside, moved) <= surplus_water(outside, other)
  drying_cools(plant, outside, other)
}

// If the chiller works at one opening and isn't needed with the dampers wide open, then somewhere
// between them is free cooling.
proof fn free_between(band: Band, plant: Plant, outside: Air, other: Setting) {
  spec best = best_supply(band, plant, outside.moisture)

  require is_band_of(band, plant) and band.holds(other.supply)
  require runs_chilled(plant.design, outside, other)
  require outside.enthalpy() <= best.enthalpy() and outside.moisture <= best.moisture
  require plant.design.has_evaporator or outside.moisture == best.moisture

  claim has_free_cooling(plant.design, outside)

  (design, gain) = (plant.design, plant.design.heat_gain())
  cooled = outside.enthalpy() - heat_per_tenth_degree * band.temperature
  moisture = max(max(cooled, outside.moisture), band.driest)
  supply = Air { temperature: band.temperature, moisture }
  lack = supply.enthalpy() - outside.enthalpy()
  (opening, total) = (other.blend.outside, other.blend.total())
  drying_cools(plant, outside, other)
  prove opening * (gain + lack) <= total * gain
  prove design.least_outside_air * total * (gain + lack) <= 1000 * opening * (gain + lack)
  prove runs_free(design, outside, Setting {
    blend: Blend { outside: gain, returned: lack },
    supply,
  })
}

// The setting that's tried in a band is no worse than any other in it.
proof fn beats(band: Band, plant: Plant, outside: Air, other: Setting) {
  require is_band_of(band, plant) and not has_free_cooling(plant.design, outside)
  claim if band.holds(other.supply) {
    is_no_worse(find_in(band, plant, outside), other, plant, outside)
  }

  design = plant.design
  if band.holds(other.supply)
      and other.blend.total() == 1000
      and runs_chilled(design, outside, other) {
    supply = best_supply(band, plant, outside.moisture)
    moved = Setting { blend: other.blend, supply }
    best_supply_is_no_worse(band, plant, outside, other)
    opening_is_exact(band, plant, outside, moved)
    widest = widest_opening(plant, outside, supply)
    prove design.least_outside_air <= other.blend.outside <= widest <= 1000
    saving = supply.enthalpy() + design.heat_gain() - outside.enthalpy()
    opening = if saving > 0 { widest } else { design.least_outside_air }
    chosen = Setting { blend: Blend.per_thousand(opening), supply }
    prove surplus_heat(design, outside, chosen) == 1000 * design.heat_gain() - opening * saving
    prove opening * saving >= other.blend.outside * saving
    opening_is_exact(band, plant, outside, chosen)
    drying_cools(plant, outside, chosen)
    prove surplus_water(outside, chosen) == opening * (outside.moisture - supply.moisture)
    if surplus_heat(design, outside, chosen) <= 0 { free_between(band, plant, outside, other) }
  }
}
