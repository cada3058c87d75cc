// Made-up years of weather, for trying a design before there's a real site's file to hand.
import math { tau }
import random
import ../rules/weather { Weather }
import ./calendar { days_in_year, hours_in_year }

// In degrees Celsius. A swing is how far the seasons or the day go on each side of the mean, and
// `spells` is how far a run of unusual days typically strays.
pub table Climate | label: Str | mean: F64 | seasons: F64 | day: F64 | dew_point: F64
    | dew_seasons: F64 | spells: F64 {
  four_seasons | "Four seasons"  | 12.5 | 12.0 | 5.0 | 5.5  | 11.5 | 3.2
  mild_coast   | "Mild coast"    | 10.5 | 5.5  | 3.0 | 6.5  | 4.5  | 2.2
  cold_north   | "Cold north"    | 2.5  | 13.0 | 3.5 | -1.5 | 11.5 | 3.8
  dry_plain    | "Dry plain"     | 11.0 | 11.5 | 8.5 | -2.0 | 6.5  | 3.4
  hot_desert   | "Hot desert"    | 24.0 | 11.0 | 7.0 | 4.5  | 6.5  | 2.6
  tropics      | "Humid tropics" | 27.5 | 1.0  | 2.8 | 23.5 | 0.8  | 0.7
}

const warmest_day = 203.0
const warmest_hour = 15.0

// A climate always gives the same year.
pub fn Climate.hours(self) -> List<Weather> {
  var rng = random.new(Int(self) + 1), warm_spell = 0.0, damp_spell = 0.0
  var hours = List<Weather>()
  for hour in 0..hours_in_year {
    warm_spell = drift(warm_spell, rng.normal())
    damp_spell = drift(damp_spell, rng.normal())
    season = (tau * (F64(hour) / 24.0 - warmest_day) / F64(days_in_year)).cos()
    sun = (tau * (F64(hour % 24) - warmest_hour) / 24.0).cos()
    temperature = @mean + @seasons * season + @day * sun + @spells * warm_spell
    dew_point = @dew_point + @dew_seasons * season + @spells * 0.7 * (warm_spell + damp_spell)
    hours.push(Weather {
      temperature: tenths(temperature),
      humidity: :dew_point(tenths(min(dew_point, temperature))),
    })
  }

  hours
}

// A random walk that forgets its past over a few days, and keeps a standard deviation of 1.
fn drift(spell: F64, push: F64) -> F64 {
  memory = 0.985
  memory * spell + (1.0 - memory * memory).sqrt() * push
}

fn tenths(degrees: F64) -> Int {
  (10.0 * degrees).round().to_int() else panic("it's a number")
}
