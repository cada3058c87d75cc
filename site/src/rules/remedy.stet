// What the page suggests for weather that's unreachable.
import ./air { Air }
import ./control { decide }
import ./limits { Limits }
import ./obstacle { Obstacle }
import ./plant { Design, Plant }
import ./scenario { Dial }
import ./setting { Setting, fits_chiller, runs_chilled, runs_free }

pub table Remedy   | label: Str {
  colder_coil      | "a colder coil"
  less_outside_air | "less outside air"
  wider_limits     | "wider limits"
  wider_dew_point  | "a wider dew point"
  wider_humidity   | "a wider humidity"
}

// Those that bear on the obstacle, and are enough by themselves.
pub fn remedies_for(obstacle: Obstacle, design: Design, outside: Air) -> List<Remedy> {
  // Whoever follows the advice far enough gets a setting that meets the limits.
  claim every remedy in result { can_run(remedy.applied_to(design), outside) }

  // Nothing that would help is held back.
  claim every remedy in Remedy.all {
    if remedy.bears_on(obstacle)
        and decide(Plant(remedy.applied_to(design)), outside) is :runs(_, _) {
      result.has(remedy)
    }
  }

  Remedy.all.filter(remedy => {
    remedy.bears_on(obstacle) and decide(Plant(remedy.applied_to(design)), outside) is :runs(_, _)
  })
}

// The other reasons say for themselves what's lacking.
table Remedy.bears_on(self, obstacle: Obstacle) -> Bool {
  :colder_coil or :less_outside_air   | :too_humid       => true
  :less_outside_air or :wider_limits  | :too_cold        => true
  :wider_dew_point or :wider_humidity | :limits_conflict => true
  _                                   | _                => false
}

// Turns the dials as far as they go.
fn Remedy.applied_to(self, design: Design) -> Design {
  var changed = design
  edit limits = changed.limits
  if self == :colder_coil { changed.coldest_coil = Dial.coldest_coil.least }
  if self == :less_outside_air { changed.least_outside_air = Dial.least_outside_air.least }
  if self == :wider_limits {
    limits.set_temperatures(Dial.lowest_temperature.least, Dial.highest_temperature.most)
  }

  if self is :wider_limits | :wider_dew_point {
    limits.set_dew_points(Dial.lowest_dew_point.least, Dial.highest_dew_point.most)
  }

  if self is :wider_limits | :wider_humidity {
    limits.set_humidities(Dial.lowest_humidity.least, Dial.highest_humidity.most)
  }

  changed
}

spec fn can_run(design: Design, outside: Air) -> Bool {
  any setting: Setting {
    runs_free(design, outside, setting)
      or (runs_chilled(design, outside, setting) and fits_chiller(design, outside, setting))
  }
}
