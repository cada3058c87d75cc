part of obstacle

// Why trying one setting in each band is enough to find the reason.
import ./plant { is_band_of }

spec fn needs_drying(band: Band, design: Design, outside: Air) -> Bool {
  without_drying(band, design, outside) is none
}

spec fn is_too_cold_for(band: Band, design: Design, outside: Air) -> Bool {
  without_drying(band, design, outside) is some(setting) and setting.chilling(design, outside) < 0
}

proof fn band_has_air(band: Band, plant: Plant) {
  require is_band_of(band, plant)
  claim allows_some_air(plant.design)

  supply = Air { temperature: band.temperature, moisture: band.driest }
  prove plant.design.limits.allow(supply, plant.design.pressure)
}

// The setting that's tried would work, if only the coil were colder than the band.
proof fn coil_is_to_blame(band: Band, plant: Plant, outside: Air) {
  spec design = plant.design

  require is_band_of(band, plant) and not has_free_cooling(design, outside)
  require not needs_drying(band, design, outside) and not is_too_cold_for(band, design, outside)

  claim can_be_chilled(Design { ..design, coldest_coil: 10 }, outside)

  if without_drying(band, design, outside) is some(setting) {
    prove runs_chilled(Design { ..design, coldest_coil: 10 }, outside, setting)
  }
}

proof fn cold_is_to_blame(plant: Plant, outside: Air) {
  spec design = plant.design

  require every band in plant.bands {
    needs_drying(band, design, outside) or is_too_cold_for(band, design, outside)
  }

  require any band in plant.bands { is_too_cold_for(band, design, outside) }

  claim is_too_cold(design, outside)

  if plant.bands.first_where(band => is_too_cold_for(band, design, outside)) is some(band) {
    less_air_is_enough(band, plant, outside)
    prove design.least_outside_air > 0
    prove every setting: Setting {
      if is_permitted(design, outside, setting) and surplus_water(outside, setting) <= 0 {
        surplus_heat(design, outside, setting) < 0
      }
    } by {
      if plant.bands.first_where(other => other.holds(setting.supply)) is some(other) {
        others_are_colder(other, design, outside, setting)
      }
    }
  }
}

// Somewhere short of the least outside air, the return air just makes up the heat that's lacking.
proof fn less_air_is_enough(band: Band, plant: Plant, outside: Air) {
  spec design = plant.design

  require is_band_of(band, plant) and is_too_cold_for(band, design, outside)

  claim has_free_cooling(Design { ..design, least_outside_air: 0 }, outside)

  supply = Air { temperature: band.temperature, moisture: max(outside.moisture, band.driest) }
  lack = supply.enthalpy() - outside.enthalpy()
  setting = Setting { blend: Blend { outside: design.heat_gain(), returned: lack }, supply }
  prove runs_free(Design { ..design, least_outside_air: 0 }, outside, setting)
}

// More outside air or more evaporation would only cool the air further.
proof fn others_are_colder(band: Band, design: Design, outside: Air, setting: Setting) {
  require design.least_outside_air > 0
  require needs_drying(band, design, outside) or is_too_cold_for(band, design, outside)
  require band.holds(setting.supply) and is_permitted(design, outside, setting)
  require surplus_water(outside, setting) <= 0
  claim surplus_heat(design, outside, setting) < 0

  (opening, parts, gain) = (setting.blend.outside, setting.blend.total(), design.heat_gain())
  prove opening > 0 and setting.supply.moisture >= outside.moisture
  saving = setting.supply.enthalpy() + gain - outside.enthalpy()
  prove design.least_outside_air * saving > 1000 * gain
  mul_monotonic(design.least_outside_air * parts, 1000 * opening, saving)
}

proof fn humidity_is_to_blame(plant: Plant, outside: Air) {
  spec design = plant.design

  require is_beyond_any_chiller(design, outside)
  require every band in plant.bands { needs_drying(band, design, outside) }
  require design.least_outside_air == 0
    or any band in plant.bands { outside.moisture >= band.driest }
  require any band in plant.bands { band.temperature > design.coldest_coil }

  claim is_too_humid(design, outside)

  // The room would run with its outside damper shut, so that can't be allowed.
  if plant.bands.first_where(band => band.temperature > design.coldest_coil) is some(band) {
    supply = Air { temperature: band.temperature, moisture: band.driest }
    sealed = Setting { blend: Blend.per_thousand(0), supply }
    prove band.holds(supply)
    prove runs_chilled(Design { ..design, least_outside_air: 0 }, outside, sealed)
    prove not runs_chilled(design, outside, sealed)
  }

  if plant.bands.first_where(band => outside.moisture >= band.driest) is some(band) {
    supply = Air { temperature: band.temperature, moisture: band.driest }
    prove is_permitted(design, outside, Setting { blend: Blend.per_thousand(1000), supply })
  }

  prove every setting: Setting {
    if is_permitted(design, outside, setting) { surplus_water(outside, setting) > 0 }
  } by {
    prove surplus_water(outside, setting)
      == setting.blend.outside * (outside.moisture - setting.supply.moisture)
    prove any band in plant.bands { band.holds(setting.supply) }
  }
}
