// Runs the plant through a year of weather, and adds up the results.
import ../rules/capacity { capacity_chooses_nothing, resized }
import ../rules/figures { Figures, figures_at, figures_for }
import ../rules/mode { Mode }
import ../rules/obstacle { Reason }
import ../rules/operation { Operation, operate }
import ../rules/plant { ChillerCapacity, Design, Plant }
import ../rules/weather { OutdoorTemperature, Weather }

// Water is in liters, and chilling in watt-hours. An unreachable hour has a reason and no mode, and
// counts as using none of either.
pub data HourResult {
  mode: Mode?,
  water: F64,
  chilling: Int,
  reason: Reason?,
  // These two are for a chiller that's large enough. If none would be, they're none and 0.
  demand: Demand?,
  least_capacity: Int,
}

// What an hour's bill follows from, in liters, kilowatts and cubic meters a second.
pub data Demand { outdoors: OutdoorTemperature, water: F64, load: F64, airflow: F64 }

// `peak` is the most chilling in any one hour.
pub data Tally { hours: Int, water: F64, chilling: Int, peak: Int }

pub fn survey(plant: Plant, hours: [Weather]) -> List<HourResult> {
  claim never panics
  claim terminates
  claim result.size == hours.size
  claim every at in 0..hours.size { result[at].mode == operate(plant, hours[at]).outcome.mode() }

  // Each hour uses what the page would show for its weather.
  claim every at in 0..hours.size { uses_figures(result[at], plant, hours[at]) }
  claim every at in 0..hours.size { has_demand(result[at], plant, hours[at]) }

  hours.map(weather => run_hour(plant, weather))
}

spec fn uses_figures(hour: HourResult, plant: Plant, weather: Weather) -> Bool {
  match figures_for(operate(plant, weather), plant.design) {
    some(figures) =>
      identical(hour.water, figures.evaporated) and hour.chilling == figures.chiller_watts
    none => hour.water == 0.0 and hour.chilling == 0
  }
}

// The hour has the reason that the page gives for its weather, and a demand unless that's some
// reason other than the chiller's size. Where the page shows figures, the demand is those.
spec fn has_demand(hour: HourResult, plant: Plant, weather: Weather) -> Bool {
  operation = operate(plant, weather)
  hour.reason == operation.outcome.reason()
    and (hour.demand is not none) == (hour.reason is none | some(:chiller_too_small))
    and if figures_for(operation, plant.design) is some(figures) {
      hour.demand is some(demand)
        and demand.outdoors == weather.temperature
        and identical(demand.water, figures.evaporated)
        and identical(demand.load, figures.exact_load)
        and identical(demand.airflow, figures.airflow)
    } else {
      true
    }
}

fn run_hour(plant: Plant, weather: Weather) -> HourResult {
  claim uses_figures(result, plant, weather)
  claim has_demand(result, plant, weather)
  claim (result.reason == :chiller_too_small)
    == (plant.design.chiller_capacity < result.least_capacity)

  Operation { outside, outcome, .. } = operate(plant, weather)
  wanted = outcome.wanted_setting().map(setting => figures_at(setting, outside, plant.design))
  met: Figures? = if outcome is :runs(_, _) { wanted } else { none }
  HourResult {
    mode: outcome.mode(),
    water: met?.evaporated else 0.0,
    chilling: met?.chiller_watts else 0,
    reason: outcome.reason(),
    demand: wanted.map(figures => demand_of(figures, weather)),
    least_capacity: wanted?.chiller_load else 0,
  }
}

fn demand_of(figures: Figures, weather: Weather) -> Demand {
  Demand {
    outdoors: weather.temperature,
    water: figures.evaporated,
    load: figures.exact_load,
    airflow: figures.airflow,
  }
}

// The capacity that's entered changes no hour's demand, and is too small for just the hours that
// need more.
pub proof fn capacity_in_each_hour(design: Design, capacity: ChillerCapacity, hours: [Weather]) {
  spec before = survey(Plant(design), hours)
  spec after = survey(Plant(resized(design, capacity)), hours)
  claim every at in 0..hours.size { is_resized(after[at], before[at], capacity) }

  prove every weather in hours {
    is_resized(
      run_hour(Plant(resized(design, capacity)), weather),
      run_hour(Plant(design), weather),
      capacity,
    )
  } by {
    capacity_in_one_hour(design, capacity, weather)
  }
}

proof fn capacity_in_one_hour(design: Design, capacity: ChillerCapacity, weather: Weather) {
  spec after = run_hour(Plant(resized(design, capacity)), weather)
  claim is_resized(after, run_hour(Plant(design), weather), capacity)

  capacity_chooses_nothing(design, capacity, weather.at_intake(design.pressure).air)
}

pub spec fn is_resized(after: HourResult, before: HourResult, capacity: Int) -> Bool {
  identical(after.demand, before.demand)
    and after.least_capacity == before.least_capacity
    and (after.reason == :chiller_too_small) == (capacity < before.least_capacity)
}

pub fn tally(results: [HourResult], includes: fn(Mode?) -> Bool) -> Tally {
  spec included = results.filter(hour => includes(hour.mode))
  claim result.hours == results.count(hour => includes(hour.mode))
  claim result.chilling == included.sum(hour => hour.chilling)
  claim identical(result.water, included.sum(hour => hour.water))
  claim every hour in included { hour.chilling <= result.peak }
  claim result.peak == 0 or any hour in included { hour.chilling == result.peak }

  var total = Tally { hours: 0, water: 0.0, chilling: 0, peak: 0 }
  for hour in results {
    if not includes(hour.mode) { continue }
    total.hours += 1
    total.water += hour.water
    total.chilling += hour.chilling
    total.peak = max(total.peak, hour.chilling)
  }

  total
}

// The year as a whole, and split three ways.
pub data Summary { whole: Tally, free: Tally, chilled: Tally, unreachable: Tally }

pub fn summarize(results: [HourResult]) -> Summary {
  // Every hour is in the whole, and in just one of the three parts.
  claim result.whole.hours == results.size
  claim result.free.hours + result.chilled.hours + result.unreachable.hours == results.size
  claim result.free.hours
    == results.count(hour => hour.mode is some(mode) and not mode.uses_chiller)
  claim result.unreachable.hours == results.count(hour => hour.mode is none)
  claim result.whole.chilling == results.sum(hour => hour.chilling)
  claim identical(result.whole.water, results.sum(hour => hour.water))
  claim every hour in results { hour.chilling <= result.whole.peak }

  Summary {
    whole: tally(results, _ => true),
    free: tally(results, mode => mode?.uses_chiller == false),
    chilled: tally(results, mode => mode?.uses_chiller == true),
    unreachable: tally(results, mode => mode is none),
  }
}

// In tenths of a percent. It's only all or nothing if that's exactly true, since a single hour that
// needs a chiller means that there has to be one.
pub fn share_of(hours: Int, all_hours: Int) -> Int {
  require 0 <= hours <= all_hours and 0 < all_hours <= 1_000_000
  claim (result == 0) == (hours == 0) and (result == 1000) == (hours == all_hours)

  if hours == 0 { return 0 }
  if hours == all_hours { return 1000 }
  ((2000 * hours + all_hours) / (2 * all_hours)).clamp(1, 999)
}
