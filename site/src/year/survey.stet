// Runs the plant through a year of weather, and adds up the results.
import ../rules/figures { figures_for }
import ../rules/mode { Mode }
import ../rules/operation { operate }
import ../rules/plant { Plant }
import ../rules/weather { Weather }

// Water is in liters, and chilling in kilowatt-hours. An unreachable hour has no mode, and counts
// as using none of either.
pub data HourResult { mode: Mode?, water: F64, chilling: Int }

pub data Tally { hours: Int, water: F64, chilling: Int }

pub fn survey(plant: Plant, hours: [Weather]) -> List<HourResult> {
  claim result.size == hours.size
  claim every at in 0..hours.size { result[at].mode == operate(plant, hours[at]).outcome.mode() }

  hours.map(weather => run_hour(plant, weather))
}

fn run_hour(plant: Plant, weather: Weather) -> HourResult {
  operation = operate(plant, weather)
  figures = figures_for(operation, plant.design)
  HourResult {
    mode: operation.outcome.mode(),
    water: figures?.evaporated else 0.0,
    chilling: figures?.chiller_load else 0,
  }
}

pub fn tally(results: [HourResult], includes: fn(Mode?) -> Bool) -> Tally {
  claim result.hours == results.count(hour => includes(hour.mode))

  var total = Tally { hours: 0, water: 0.0, chilling: 0 }
  for hour in results {
    if not includes(hour.mode) { continue }
    total.hours += 1
    total.water += hour.water
    total.chilling += hour.chilling
  }

  total
}

// In tenths of a percent. It's only all or nothing if that's exactly true, since a single hour that
// needs a chiller means that there has to be one.
pub fn share_of(hours: Int, all_hours: Int) -> Int {
  require 0 <= hours <= all_hours and 0 < all_hours <= 1_000_000
  claim (result == 0) == (hours == 0) and (result == 1000) == (hours == all_hours)

  if hours == 0 { return 0 }
  if hours == all_hours { return 1000 }
  ((2000 * hours + all_hours) / (2 * all_hours)).clamp(1, 999)
}
