// The ways that the air handler can run.
import ./air { Air }
import ./plant { Design }
import ./setting { Setting, surplus_heat, surplus_water }

pub table Mode            | label: Str                | uses_chiller: Bool {
  outside_air             | "Outside air alone"       | false
  mixing                  | "Mixing"                  | false
  mixing_and_evaporation  | "Mixing and evaporation"  | false
  evaporation             | "Evaporation"             | false
  evaporation_and_chiller | "Evaporation and chiller" | true
  outside_air_and_chiller | "Outside air and chiller" | true
  recirculation           | "Recirculate and chill"   | true
}

// What each mode's name promises about the equipment. The air is recirculated when outside air
// would take none of the servers' heat off the chiller.
pub spec fn describes(mode: Mode, design: Design, outside: Air, setting: Setting) -> Bool {
  chills = surplus_heat(design, outside, setting) > 0
  evaporates = surplus_water(outside, setting) < 0
  mixes = setting.blend.returned > 0
  takes_all_heat =
    surplus_heat(design, outside, setting) >= setting.blend.total() * design.heat_gain()
  match mode {
    :outside_air => not chills and not evaporates and not mixes
    :mixing => not chills and not evaporates and mixes
    :mixing_and_evaporation => not chills and evaporates and mixes
    :evaporation => not chills and evaporates and not mixes
    :evaporation_and_chiller => chills and evaporates and not takes_all_heat
    :outside_air_and_chiller => chills and not evaporates and not takes_all_heat
    :recirculation => chills and takes_all_heat
  }
}

pub fn mode_of(setting: Setting, design: Design, outside: Air) -> Mode {
  // Exactly one mode fits, and this is it.
  claim every mode: Mode {
    describes(mode, design, outside, setting) == (mode == result)
  }

  claim result.uses_chiller == (surplus_heat(design, outside, setting) > 0)

  blend = setting.blend
  evaporates = setting.wetting(outside) > 0
  chilling = setting.chilling(design, outside)
  if chilling <= 0 { return free_mode(blend.returned > 0, evaporates) }
  if chilling >= blend.total() * design.heat_gain() { return :recirculation }
  if evaporates { :evaporation_and_chiller } else { :outside_air_and_chiller }
}

table free_mode(mixes: Bool, evaporates: Bool) -> Mode {
  false | false => :outside_air
  true  | false => :mixing
  true  | true  => :mixing_and_evaporation
  false | true  => :evaporation
}

// Weather is sorted into zones. There's one for each mode, and then none for the unreachable.
pub fn all_zones() -> List<Mode?> {
  claim every zone: Mode? { result.count(listed => listed == zone) == 1 }

  Mode.all.map(mode => some(mode)) + [none]
}

// The style sheet colors things by this name.
pub fn zone_name(mode: Mode?) -> Text { mode?.name else "unreachable" }

pub fn zone_label(mode: Mode?) -> Text { mode?.label else "Unreachable" }
