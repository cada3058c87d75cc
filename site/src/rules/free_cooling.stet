// Looks for a way to meet the limits by mixing and evaporation alone.
import ./air { Air, heat_per_tenth_degree }
import ./limits { Band }
import ./plant { Design, Plant }
import ./setting { Blend, Setting, has_free_cooling, runs_dry, runs_free }

// Takes the coolest supply that needs no water. Failing that, a warmer supply saves water, by
// needing less cooling or less outside air, until the limits begin to ask for more moisture.
pub fn find(plant: Plant, outside: Air) -> Setting? {
  claim if result is some(found) { runs_free(plant.design, outside, found) }
  claim if result is none { not has_free_cooling(plant.design, outside) }
  claim every other: Setting {
    if runs_dry(plant.design, outside, other) {
      result is some(found)
        and found.wetting(outside) == 0
        and found.supply.temperature <= other.supply.temperature
    }
  }

  // The chart's colors rest on which band is chosen.
  claim if result is some(found) {
    any band in plant.bands { find_in(band, plant.design, outside) == found }
  }

  claim if result is some(found) and found.wetting(outside) != 0 {
    (found.blend.returned == 0) == prefers_wide_open(plant.bands, plant, outside)
  }

  var best: Setting? = none
  for at, band in plant.bands {
    invariant if best is none {
      every tried in plant.bands[..at] { find_in(tried, plant.design, outside) is none }
    }

    invariant every other: Setting {
      every tried in plant.bands[..at] {
        not (tried.holds(other.supply) and runs_dry(plant.design, outside, other))
      }
    }

    invariant if best is some(found) {
      (found.blend.returned == 0) == prefers_wide_open(plant.bands[..at], plant, outside)
        and any tried in plant.bands[..at] { find_in(tried, plant.design, outside) == found }
    }

    setting = find_in(band, plant.design, outside) else continue
    if setting.wetting(outside) == 0 { return setting }
    prove every tried in plant.bands[..at] {
      setting.blend.returned > 0 or not mixes_at_floor(tried, plant, outside)
    }

    saves_water = setting.blend.returned == 0 or band.driest == plant.bands[0].driest
    if best is none or saves_water { best = setting }
  }

  best
}

// Where water is needed, the dampers are wide open if they can be, unless a warmer supply that
// needs no more moisture would let in less outside air.
pub spec fn prefers_wide_open(bands: [Band], plant: Plant, outside: Air) -> Bool {
  (any band in bands { find_in(band, plant.design, outside)?.blend.returned == 0 })
    and every band in bands { not mixes_at_floor(band, plant, outside) }
}

pub spec fn mixes_at_floor(band: Band, plant: Plant, outside: Air) -> Bool {
  find_in(band, plant.design, outside) is some(setting)
    and setting.blend.returned > 0
    and plant.bands.first()?.driest == band.driest
}

// Only the driest supply that could work needs trying. Any more water would cool the air further,
// and so close the outside damper further.
pub fn find_in(band: Band, design: Design, outside: Air) -> Setting? {
  claim if result is none {
    every other: Setting {
      not (band.holds(other.supply) and runs_free(design, outside, other))
    }
  }

  claim if result is some(found) {
    found.supply.temperature == band.temperature and every other: Setting {
      if band.holds(other.supply) and runs_dry(design, outside, other) {
        found.wetting(outside) == 0
      }
    }
  }

  // With the dampers wide open, this much evaporation brings the air down to the band.
  cooled = outside.enthalpy() - heat_per_tenth_degree * band.temperature
  moisture = max(max(cooled, outside.moisture), band.driest)
  if moisture > band.dampest { return none }
  if moisture > outside.moisture and not design.has_evaporator { return none }

  // What the outside air lacks in heat, the return air has to make up.
  supply = Air { temperature: band.temperature, moisture }
  blend = Blend { outside: design.heat_gain(), returned: supply.enthalpy() - outside.enthalpy() }
  if 1000 * blend.outside < design.least_outside_air * blend.total() {
    prove every other: Setting {
      not (band.holds(other.supply) and runs_free(design, outside, other))
    } by {
      only_so_much_warming(design, outside, other)
    }

    return none
  }

  Setting { blend, supply }
}

// However the dampers are set, the least outside air caps how much heat the return air can add.
proof fn only_so_much_warming(design: Design, outside: Air, setting: Setting) {
  spec gain = design.heat_gain()
  spec lack = setting.supply.enthalpy() - outside.enthalpy()
  claim if runs_free(design, outside, setting) {
    lack >= 0 and 1000 * gain >= design.least_outside_air * (gain + lack)
  }

  if runs_free(design, outside, setting) {
    blend = setting.blend
    prove blend.outside * (gain + lack) == blend.total() * gain
    prove 1000 * blend.outside * gain >= design.least_outside_air * blend.total() * gain
  }
}
