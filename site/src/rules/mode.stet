// The ways that the air handler can run.
import ./air { Air }
import ./plant { Design }
import ./setting { Setting, surplus_heat, surplus_water }

pub table Mode            | label: Str                | uses_chiller: Bool {
  outside_air             | "Outside air alone"       | false
  mixing                  | "Mixing"                  | false
  mixing_and_evaporation  | "Mixing and evaporation"  | false
  evaporation             | "Evaporation"             | false
  evaporation_and_chiller | "Evaporation and chiller" | true
  outside_air_and_chiller | "Outside air and chiller" | true
  recirculation           | "Recirculate and chill"   | true
}

// What each mode's name promises about the equipment.
pub spec fn describes(mode: Mode, design: Design, outside: Air, setting: Setting) -> Bool {
  chills = surplus_heat(design, outside, setting) > 0
  evaporates = surplus_water(outside, setting) < 0
  mixes = setting.blend.returned > 0
  is_nearly_shut = 1000 * setting.blend.outside <= design.least_outside_air * setting.blend.total()
  match mode {
    :outside_air => not chills and not evaporates and not mixes
    :mixing => not chills and not evaporates and mixes
    :mixing_and_evaporation => not chills and evaporates and mixes
    :evaporation => not chills and evaporates and not mixes
    :evaporation_and_chiller => chills and evaporates and not is_nearly_shut
    :outside_air_and_chiller => chills and not evaporates and not is_nearly_shut
    :recirculation => chills and is_nearly_shut
  }
}

pub fn mode_of(setting: Setting, design: Design, outside: Air) -> Mode {
  // Exactly one mode fits, and this is it.
  claim every mode: Mode {
    describes(mode, design, outside, setting) == (mode == result)
  }

  claim result.uses_chiller == (surplus_heat(design, outside, setting) > 0)

  blend = setting.blend
  evaporates = setting.wetting(outside) > 0
  if setting.chilling(design, outside) <= 0 { return free_mode(blend.returned > 0, evaporates) }
  if 1000 * blend.outside <= design.least_outside_air * blend.total() { return :recirculation }
  if evaporates { :evaporation_and_chiller } else { :outside_air_and_chiller }
}

table free_mode(mixes: Bool, evaporates: Bool) -> Mode {
  false | false => :outside_air
  true  | false => :mixing
  true  | true  => :mixing_and_evaporation
  false | true  => :evaporation
}
