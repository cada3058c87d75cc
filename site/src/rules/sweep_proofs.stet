part of sweep

// Why the first way that's offered is the mode that `decide` gives.
import ./chilling { band_is_searched, drying_takes_chilling, is_no_worse }
import ./free_cooling { mixes_at_floor, prefers_wide_open }
import ./limits { is_before }
import ./mode { mode_of }
import ./plant { is_band_of }
import ./setting {
  Blend, Setting, fits_chiller, has_free_cooling, runs_chilled, runs_dry, runs_free, surplus_heat,
}

spec fn offers(band: Band, way: Way, plant: Plant, outside: Air) -> Bool {
  span_of(way, band, plant, outside.moisture) is some(span)
    and span.least <= outside.enthalpy() <= span.most
    and (not is_patchy(way, band, plant, outside.moisture)
      or fits_with(outside, outside, band, plant))
}

spec fn is_offered(way: Way, plant: Plant, outside: Air) -> Bool {
  any band in plant.bands { offers(band, way, plant, outside) }
}

spec fn is_helpful(outside: Air, band: Band, plant: Plant) -> Bool {
  outside.enthalpy()
    < best_supply(band, plant, outside.moisture).enthalpy() + plant.design.heat_gain()
}

// What's sure at the ends of a stretch is sure all through it.
proof fn ends_bound_the_rest(band: Band, plant: Plant, coolest: Air, warmest: Air) {
  require coolest.moisture == warmest.moisture and is_helpful(warmest, band, plant)
  claim every temperature in coolest.temperature..=warmest.temperature {
    outside = Air { ..coolest, temperature }
    if fits_with(outside, outside, band, plant) {
      fits_with(warmest, coolest, band, plant)
    } else {
      not fits_with(coolest, warmest, band, plant)
    }
  } by {
    outside = Air { ..coolest, temperature }
    supply = best_supply(band, plant, coolest.moisture)
    returned = supply.enthalpy() + plant.design.heat_gain()
    warmer_opens_wider(plant, coolest, outside, supply)
    warmer_opens_wider(plant, outside, warmest, supply)
    product_grows(
      widest_opening(plant, outside, supply),
      returned - outside.enthalpy(),
      widest_opening(plant, warmest, supply),
      returned - coolest.enthalpy(),
    )
    product_grows(
      widest_opening(plant, coolest, supply),
      returned - warmest.enthalpy(),
      widest_opening(plant, outside, supply),
      returned - outside.enthalpy(),
    )
  }
}

// An opening is possible just from the enthalpy that `least_to_open` gives.
proof fn opens_from_least(opening: Int, plant: Plant, outside: Air, supply: Air) {
  require 1 <= opening <= 1000
  claim (opening <= widest_opening(plant, outside, supply))
    == (least_to_open(opening, supply, plant, outside.moisture) is some(least)
      and least <= outside.enthalpy())

  (excess, coil, rise) =
    (outside.moisture - supply.moisture, plant.coil_surface(supply.temperature), plant.design.rise)
  pull = supply.moisture - coil.moisture
  if excess > 0 and pull > 0 {
    drop = supply.temperature + rise - outside.temperature
    demand = excess * (supply.temperature - coil.temperature) + drop * pull
    spare = 1000 * rise * pull - opening * excess * (supply.temperature - coil.temperature)
    prove (drop <= spare.floor_div(opening * pull)) == (drop * (opening * pull) <= spare)
    prove (opening <= widest_opening(plant, outside, supply))
      == (opening * demand <= 1000 * (rise * pull))
  }
}

proof fn warmer_opens_wider(plant: Plant, cool: Air, warm: Air, supply: Air) {
  require cool.moisture == warm.moisture and cool.temperature <= warm.temperature
  claim 0 <= widest_opening(plant, cool, supply) <= widest_opening(plant, warm, supply) <= 1000
}

// This is written out, since the proofs take the ways one at a time.
spec fn first_offered(plant: Plant, outside: Air) -> Mode? {
  if is_offered(:as_it_is, plant, outside) { return Way.as_it_is.mode }
  if is_offered(:mixed, plant, outside) { return Way.mixed.mode }
  if is_offered(:wetted_to_floor, plant, outside) { return Way.wetted_to_floor.mode }
  if is_offered(:wetted, plant, outside) { return Way.wetted.mode }
  if is_offered(:mixed_and_wetted, plant, outside) { return Way.mixed_and_wetted.mode }
  if is_offered(:wetted_and_chilled, plant, outside) { return Way.wetted_and_chilled.mode }
  if is_offered(:chilled, plant, outside) { return Way.chilled.mode }
  if is_offered(:recirculated, plant, outside) { return Way.recirculated.mode }
  none
}

proof fn first_way_is_decided(plant: Plant, outside: Air) {
  claim decide(plant, outside).mode() == first_offered(plant, outside)

  prove every band in plant.bands { matches_free_setting(band, plant, outside) } by {
    free_ways_match(band, plant, outside)
  }

  if free_cooling.find(plant, outside) is some(setting) {
    free_way_is_decided(setting, plant, outside)
  } else {
    chilled_way_is_decided(plant, outside)
  }
}

// The free ways that a band offers say just what `free_cooling.find_in` would find there.
spec fn matches_free_setting(band: Band, plant: Plant, outside: Air) -> Bool {
  found = free_cooling.find_in(band, plant.design, outside)
  is_dry = found is some(setting) and setting.wetting(outside) == 0
  is_open = found is some(setting) and setting.blend.returned == 0
  is_mixed = found is not none and not is_open
  offers(band, :as_it_is, plant, outside) == (is_dry and is_open)
    and offers(band, :mixed, plant, outside) == (is_dry and is_mixed)
    and offers(band, :wetted_to_floor, plant, outside) == mixes_at_floor(band, plant, outside)
    and offers(band, :wetted, plant, outside) == (is_open and plant.design.has_evaporator)
    and offers(band, :mixed_and_wetted, plant, outside) == is_mixed
    and if found is some(setting) {
      runs_free(plant.design, outside, setting)
        and setting.supply.temperature == band.temperature
        and if is_dry {
          runs_dry(plant.design, outside, setting)
            and band.temperature >= outside.temperature
            and is_open == (band.temperature == outside.temperature)
        } else {
          plant.design.has_evaporator and setting.wetting(outside) > 0
        }
    } else {
      true
    }
}

proof fn free_ways_match(band: Band, plant: Plant, outside: Air) {
  require is_band_of(band, plant) and plant.bands.size > 0
  claim matches_free_setting(band, plant, outside)

  design = plant.design
  lack = heat_per_tenth_degree * band.temperature
    + max(outside.moisture, band.driest)
    - outside.enthalpy()
  warming_is_exact(max(0, lack), design)
}

proof fn warming_is_exact(lack: Int, design: Design) {
  require 0 <= lack <= boundless
  claim (lack <= most_warming(design))
    == (design.least_outside_air * (design.heat_gain() + lack) <= 1000 * design.heat_gain())
  claim most_warming(design) >= 0
}

proof fn free_way_is_decided(setting: Setting, plant: Plant, outside: Air) {
  require every band in plant.bands { matches_free_setting(band, plant, outside) }
  require free_cooling.find(plant, outside) == setting
  claim first_offered(plant, outside) == mode_of(setting, plant.design, outside)

  if setting.wetting(outside) == 0 {
    prove is_offered(:as_it_is, plant, outside) == (setting.blend.returned == 0)
    prove setting.blend.returned == 0 or is_offered(:mixed, plant, outside)
  } else {
    prove not is_offered(:as_it_is, plant, outside) and not is_offered(:mixed, plant, outside)
    prove prefers_wide_open(plant.bands, plant, outside)
      == (is_offered(:wetted, plant, outside) and not is_offered(:wetted_to_floor, plant, outside))
    prove setting.blend.returned == 0 or is_offered(:mixed_and_wetted, plant, outside)
  }
}

// The chilled ways that a band offers say just what `chilling.find_in` would find there, if that
// fits the chiller. Recirculation may also be offered where something better is.
spec fn matches_chilled_setting(band: Band, plant: Plant, outside: Air) -> Bool {
  mode = chilled_mode(band, plant, outside)
  offers(band, :wetted_and_chilled, plant, outside) == (mode == some(:evaporation_and_chiller))
    and offers(band, :chilled, plant, outside) == (mode == some(:outside_air_and_chiller))
    and (offers(band, :recirculated, plant, outside) or mode != some(:recirculation))
    and (mode is not none or not offers(band, :recirculated, plant, outside))
}

spec fn chilled_mode(band: Band, plant: Plant, outside: Air) -> Mode? {
  setting = try chilling.find_in(band, plant, outside)
  if fits_chiller(plant.design, outside, setting) {
    mode_of(setting, plant.design, outside)
  } else {
    none
  }
}

proof fn chilled_ways_match(band: Band, plant: Plant, outside: Air) {
  require is_band_of(band, plant) and not has_free_cooling(plant.design, outside)
  claim matches_chilled_setting(band, plant, outside)

  (design, gain) = (plant.design, plant.design.heat_gain())
  if band.temperature > design.coldest_coil {
    supply = best_supply(band, plant, outside.moisture)
    opens_from_least(max(1, design.least_outside_air), plant, outside, supply)
    warmer_opens_wider(plant, outside, outside, supply)

    // This is the setting that's tried.
    saving = supply.enthalpy() + gain - outside.enthalpy()
    opening = if saving > 0 {
      widest_opening(plant, outside, supply)
    } else {
      design.least_outside_air
    }

    setting = Setting { blend: Blend.per_thousand(opening), supply }
    capacity_is_exact(setting, design, outside)
    prove (opening * saving > 0) == (opening > 0 and saving > 0)
    prove saving <= 0 or opening * saving <= 1000 * saving
    prove saving <= 0
      or fits_with(outside, outside, band, plant) == fits_chiller(design, outside, setting)
    if supply.moisture < outside.moisture
        and 0 < opening <= widest_opening(plant, outside, supply) {
      drying_takes_chilling(band, plant, outside, setting)
    }

    if design.least_outside_air > 0 {
      recirculation_is_exact(supply, plant, outside)
      scaling_keeps_order(0, saving, design.least_outside_air)
    }

    // A room that can be sealed can always be chilled.
    if design.least_outside_air == 0 {
      band_is_searched(band, plant, outside)
      sealed = Setting { blend: Blend.per_thousand(0), supply }
      prove band.holds(supply) and runs_chilled(design, outside, sealed)
      prove chilling.find_in(band, plant, outside) is not none
    }
  }
}

proof fn recirculation_is_exact(supply: Air, plant: Plant, outside: Air) {
  spec (design, gain) = (plant.design, plant.design.heat_gain())
  spec saving = supply.enthalpy() + gain - outside.enthalpy()

  require design.least_outside_air > 0

  claim (recirculated_span(supply, plant, outside.moisture) is some(span)
      and span.least <= outside.enthalpy() <= span.most)
    == (saving <= 0
      and design.least_outside_air <= widest_opening(plant, outside, supply)
      and 1000 * gain - design.least_outside_air * saving <= most_chilling(design))

  opens_from_least(design.least_outside_air, plant, outside, supply)
}

proof fn capacity_is_exact(setting: Setting, design: Design, outside: Air) {
  require setting.blend.total() == 1000
  claim fits_chiller(design, outside, setting)
    == (setting.chilling(design, outside) <= most_chilling(design))
  claim (most_chilling(design) < 1000 * design.heat_gain())
    == (design.chiller_capacity < design.heat)
}

proof fn chilled_way_is_decided(plant: Plant, outside: Air) {
  require every band in plant.bands { matches_free_setting(band, plant, outside) }
  require not has_free_cooling(plant.design, outside)
  claim first_offered(plant, outside) == decide(plant, outside).mode()

  prove every band in plant.bands { matches_chilled_setting(band, plant, outside) } by {
    chilled_ways_match(band, plant, outside)
  }

  prove every band in plant.bands { free_cooling.find_in(band, plant.design, outside) is none }
  prove every way: Way { way.mode.uses_chiller or not is_offered(way, plant, outside) }

  if chilling.find(plant, outside) is some(best) {
    prove every band in plant.bands { is_outdone(band, best, plant, outside) } by {
      best_outdoes(band, best, plant, outside)
    }

    prove any band in plant.bands {
      chilled_mode(band, plant, outside) == decide(plant, outside).mode()
    }

    // These keep the search short, by taking the chiller's ways one at a time.
    decided = decide(plant, outside).mode()
    prove is_offered(:wetted_and_chilled, plant, outside)
      == (decided == some(:evaporation_and_chiller))
    prove decided == some(:evaporation_and_chiller)
      or is_offered(:chilled, plant, outside) == (decided == some(:outside_air_and_chiller))
    prove decided is not none or not is_offered(:recirculated, plant, outside)
    prove decided != some(:recirculation) or is_offered(:recirculated, plant, outside)
  } else {
    prove every band in plant.bands { chilling.find_in(band, plant, outside) is none } by {
      band_is_searched(band, plant, outside)
    }
  }
}

// No band offers a mode that's preferred to that of the best setting.
spec fn is_outdone(band: Band, best: Setting, plant: Plant, outside: Air) -> Bool {
  mode = chilled_mode(band, plant, outside) else return true
  fits_chiller(plant.design, outside, best) and match mode_of(best, plant.design, outside) {
    :evaporation_and_chiller => true
    :outside_air_and_chiller => mode != :evaporation_and_chiller
    :recirculation => mode == :recirculation
    else => false
  }
}

proof fn best_outdoes(band: Band, best: Setting, plant: Plant, outside: Air) {
  require plant.bands.has(band) and not has_free_cooling(plant.design, outside)
  require chilling.find(plant, outside) == best
  claim is_outdone(band, best, plant, outside)

  band_is_searched(band, plant, outside)
  if chilling.find_in(band, plant, outside) is some(setting)
      and plant.bands.first_where(other => chilling.find_in(other, plant, outside) == best)
        is some(winner) {
    prove is_no_worse(best, setting, plant, outside)
    capacity_is_exact(setting, plant.design, outside)
    capacity_is_exact(best, plant.design, outside)
    prove band == winner or is_before(band, winner) or is_before(winner, band)
    if is_before(winner, band)
        and mode_of(setting, plant.design, outside) == :evaporation_and_chiller {
      wetting_saves_more(winner, band, plant, outside)
    }
  }
}

// Where evaporation helps the chiller, no cooler band does as well.
proof fn wetting_saves_more(cool: Band, warm: Band, plant: Plant, outside: Air) {
  require is_before(cool, warm)
  claim if chilling.find_in(cool, plant, outside) is some(worse)
      and chilling.find_in(warm, plant, outside) is some(better)
      and mode_of(better, plant.design, outside) == :evaporation_and_chiller {
    better.chilling(plant.design, outside) < worse.chilling(plant.design, outside)
  }

  if chilling.find_in(cool, plant, outside) is some(worse)
      and chilling.find_in(warm, plant, outside) is some(better)
      and mode_of(better, plant.design, outside) == :evaporation_and_chiller {
    gain = plant.design.heat_gain()
    saving = worse.supply.enthalpy() + gain - outside.enthalpy()
    prove worse.blend.outside * saving <= 1000 * max(0, saving)
  }
}
