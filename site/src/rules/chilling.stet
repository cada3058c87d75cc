// Looks for the way to meet the limits that puts the least load on the chiller.
import ./air { Air, Moisture }
import ./limits { Band }
import ./plant { Plant }
import ./setting { Blend, Setting, has_free_cooling, runs_chilled, surplus_heat }

part chilling_proofs

// `found` needs no more chilling than `other`, if that works and has its dampers at a thousandth.
pub spec fn is_no_worse(found: Setting?, other: Setting, plant: Plant, outside: Air) -> Bool {
  if other.blend.total() == 1000 and runs_chilled(plant.design, outside, other) {
    found is some(best)
      and surplus_heat(plant.design, outside, best) <= surplus_heat(plant.design, outside, other)
  } else {
    true
  }
}

// This ignores the chiller's capacity, and moves the dampers in steps of a thousandth.
pub fn find(plant: Plant, outside: Air) -> Setting? {
  proved require not has_free_cooling(plant.design, outside)
  claim if result is some(found) {
    found.blend.total() == 1000 and runs_chilled(plant.design, outside, found)
  }

  claim every other: Setting { is_no_worse(result, other, plant, outside) }
  claim if result is some(found) {
    any band in plant.bands { find_in(band, plant, outside) == found }
  }

  var best: Setting? = none
  for at, band in plant.bands {
    invariant every other: Setting {
      every tried in plant.bands[..at] {
        if tried.holds(other.supply) { is_no_worse(best, other, plant, outside) }
      }
    }

    proof band_is_searched(band, plant, outside)
    setting = find_in(band, plant, outside) else continue
    load = setting.chilling(plant.design, outside)
    if best is some(leader) and leader.chilling(plant.design, outside) < load { continue }
    best = setting
  }

  best
}

pub fn find_in(band: Band, plant: Plant, outside: Air) -> Setting? {
  design = plant.design
  if band.temperature <= design.coldest_coil { return none }

  supply = best_supply(band, plant, outside.moisture)
  widest = widest_opening(plant, outside, supply)
  if widest < design.least_outside_air { return none }

  // Outside air helps just when it holds less heat than the return air that it replaces.
  is_helpful = outside.enthalpy() < supply.enthalpy() + design.heat_gain()
  opening = if is_helpful { widest } else { design.least_outside_air }
  setting = Setting { blend: Blend.per_thousand(opening), supply }
  if setting.chilling(design, outside) <= 0 { return none }
  setting
}

// Water that evaporates takes heat off the chiller, and water that condenses adds to it. So the
// more moisture the supply keeps, the better.
pub fn best_supply(band: Band, plant: Plant, outdoor_moisture: Moisture) -> Air {
  unwetted = max(band.driest, min(outdoor_moisture, band.dampest))
  moisture = if plant.design.has_evaporator { band.dampest } else { unwetted }
  Air { temperature: band.temperature, moisture }
}

// The most outside air, in thousandths, whose moisture can be brought to the supply's.
pub fn widest_opening(plant: Plant, outside: Air, supply: Air) -> Int {
  excess = outside.moisture - supply.moisture
  if excess == 0 or (excess < 0 and plant.design.has_evaporator) { return 1000 }
  coil = plant.coil_surface(supply.temperature)
  if excess < 0 or supply.moisture <= coil.moisture { return 0 }

  // A coil dries the air only as it cools it. With the outside damper shut, all that cooling is
  // there to spare. Opening it brings in water, and changes how much cooling there is.
  pull = supply.moisture - coil.moisture
  spare = plant.design.rise * pull
  demand = excess * (supply.temperature - coil.temperature)
    + (supply.temperature + plant.design.rise - outside.temperature) * pull
  if demand <= spare { 1000 } else { 1000 * spare / demand }
}
