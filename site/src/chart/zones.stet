// Divides the chart into zones, by the mode that each weather needs.
import ../rules/air { Air, Moisture, Pressure, Temperature, saturation, warmer_holds_more }
import ../rules/control { decide }
import ../rules/mode { Mode, all_zones }
import ../rules/operation { operate }
import ../rules/plant { Plant }
import ../rules/scenario { Dial }
import ../rules/sweep { modes_along }
import ../rules/weather { Weather }
import ./frame { Frame }

const row_count = 350

// A stretch of one row that has one mode, or none if it's unreachable. It includes both its ends.
pub data Run { mode: Mode?, moisture: Moisture, from: Temperature, to: Temperature }

// The runs of one mode. `example` is a weather in the thick of them, or none if they're all hotter
// or colder than any that can be entered.
pub data Zone { mode: Mode?, runs: List<Run>, example: Weather? }

// There's a zone for each mode that's on the chart, in order, and then one for unreachable weather.
pub fn map_zones(plant: Plant, frame: Frame) -> List<Zone> {
  // The one recursion halves a row, so it's at most a dozen calls deep.
  claim never panics except ["deep recursion"]
  claim terminates

  // Each weather along the middle of a row is in the zone of its mode, and in no other.
  claim every row in 0..row_count {
    every temperature in frame.coldest..=frame.hottest {
      air = Air { temperature, moisture: middle_of_row(row, frame) }
      if can_exist(air, plant) {
        any zone in result {
          any run in zone.runs { run.holds(air) }
        }
      }
    }
  }

  claim every zone in result {
    every run in zone.runs { run.mode == zone.mode and is_true(run, plant) }
  }

  claim have_distinct_modes(result)

  // The weather that a zone's button tries is one of its own.
  claim every zone in result {
    if zone.example is some(weather) {
      operation = operate(plant, weather)
      operation.outcome.mode() == zone.mode and operation.outside.condensed() == 0
    } else {
      every run in zone.runs { run.enterable_part() is none }
    }
  }

  var runs = List<Run>()
  for row in 0..row_count {
    invariant every run in runs { is_true(run, plant) }
    invariant every done in 0..row { covers(runs, middle_of_row(done, frame), plant, frame) }

    runs.append(scan_row(plant, frame, middle_of_row(row, frame)))
  }

  group_by_mode(runs)
}

fn middle_of_row(row: Int, frame: Frame) -> Moisture {
  require 0 <= row < row_count

  frame.dampest * (2 * row + 1) / (2 * row_count)
}

fn group_by_mode(runs: [Run]) -> List<Zone> {
  claim every run in runs {
    any zone in result { zone.runs.has(run) }
  }

  claim every zone in result {
    (every run in zone.runs { run.mode == zone.mode and runs.has(run) })
      and is_example_of(zone.example, zone.runs)
  }

  claim have_distinct_modes(result)

  var zones = List<Zone>()
  for at, mode in all_zones() {
    invariant every run in runs {
      if all_zones()[..at].has(run.mode) {
        any zone in zones { zone.runs.has(run) }
      }
    }

    invariant have_distinct_modes(zones)
      and every zone in zones { all_zones()[..at].has(zone.mode) }

    own = runs.filter(run => run.mode == mode)
    if own.is_empty() { continue }
    zones.push(Zone { mode, runs: own, example: example_of(own) })
  }

  zones
}

fn scan_row(plant: Plant, frame: Frame, moisture: Moisture) -> List<Run> {
  claim covers(result, moisture, plant, frame)
  claim every run in result { is_true(run, plant) }
  claim every at in 1..result.size { result[at].from == result[at - 1].to + 1 }

  var runs = List<Run>()
  from = coolest_to_hold(moisture, frame, plant.design.pressure) else return runs
  modes = modes_along(plant, moisture, from, frame.hottest)
  var start = 0
  for at, mode in modes {
    invariant 0 <= start <= at and (at < modes.size or start == at)
    invariant every temperature in from..from + start {
      any run in runs { run.holds(Air { temperature, moisture }) }
    }

    invariant runs.is_empty() or runs[runs.size - 1].to == from + start - 1

    if at + 1 < modes.size and modes[at + 1] == mode { continue }
    prove every temperature in from + start..=from + at { modes[temperature - from] == mode }
    runs.push(Run { mode, moisture, from: from + start, to: from + at })
    start = at + 1
  }

  runs
}

// Where a row comes out from above the saturation curve. This is none if it never does.
fn coolest_to_hold(moisture: Moisture, frame: Frame, pressure: Pressure) -> Temperature? {
  claim if result is some(coolest) { frame.coldest <= coolest <= frame.hottest }
  claim every temperature in frame.coldest..=frame.hottest {
    (moisture <= saturation(temperature, pressure))
      == (result is some(coolest) and coolest <= temperature)
  }

  prove every warm in frame.coldest..=frame.hottest {
    every cool in frame.coldest..=warm { saturation(cool, pressure) <= saturation(warm, pressure) }
  } by {
    warmer_holds_more(cool, warm, 1000, pressure)
  }

  if saturation(frame.hottest, pressure) < moisture { return none }
  var low: Temperature = frame.coldest, high: Temperature = frame.hottest
  while low < high {
    invariant frame.coldest <= low <= high <= frame.hottest
      and moisture <= saturation(high, pressure)
    invariant low == frame.coldest or saturation(low - 1, pressure) < moisture

    middle = low + (high - low) / 2
    if saturation(middle, pressure) < moisture { low = middle + 1 } else { high = middle }
  }

  low
}

fn example_of(runs: [Run]) -> Weather? {
  claim is_example_of(result, runs)

  air = try middle_of(runs.filter_map(run => run.enterable_part()))
  Weather { temperature: air.temperature, humidity: :moisture(air.moisture) }
}

// The chart grows to hold the return air, which can be hotter than any weather.
fn Run.enterable_part(self) -> Run? {
  (from, to) = (max(@from, Dial.temperature.least), min(@to, Dial.temperature.most))
  if from <= to { Run { ..self, from, to } } else { none }
}

// The middle of the run that has half of the zone's area below it.
fn middle_of(runs: [Run]) -> Air? {
  proved require every run in runs { run.from <= run.to }
  claim (result is none) == runs.is_empty()
  claim if result is some(air) {
    any run in runs { run.holds(air) }
  }

  var area_left = runs.sum(run => run.to - run.from + 1) / 2
  for at, run in runs {
    invariant runs.is_empty() or 0 <= area_left < runs[at..].sum(rest => rest.to - rest.from + 1)

    area_left -= run.to - run.from + 1
    if area_left < 0 {
      return Air { temperature: (run.from + run.to) / 2, moisture: run.moisture }
    }
  }

  none
}

// An SVG path with a rectangle for each run.
pub fn Zone.path(self, frame: Frame, plant: Plant) -> Text {
  half_row = F64(frame.dampest) / F64(2 * row_count)
  var path = ""
  for run in @runs {
    // A run that begins at saturation is drawn from further left, and the curve then clips it.
    is_first =
      run.from == frame.coldest or saturation(run.from - 1, plant.design.pressure) < run.moisture
    from = frame.x(F64(if is_first { frame.coldest } else { run.from }) - 0.5).round_to(1)
    to = frame.x(F64(run.to) + 0.5).round_to(1)
    low = frame.y(F64(run.moisture) - half_row).round_to(2)
    high = frame.y(F64(run.moisture) + half_row).round_to(2)
    path.add("M{from} {low}H{to}V{high}H{from}Z")
  }

  path
}

// The rest of this file is for the claims.

spec fn Run.holds(self, air: Air) -> Bool {
  air.moisture == @moisture and @from <= air.temperature <= @to
}

spec fn is_example_of(example: Weather?, runs: [Run]) -> Bool {
  weather = example else return every run in runs { run.enterable_part() is none }
  any run in runs {
    weather.humidity == :moisture(run.moisture) and run.from <= weather.temperature <= run.to
  }
}

spec fn can_exist(air: Air, plant: Plant) -> Bool {
  air.moisture <= saturation(air.temperature, plant.design.pressure)
}

// The run has some weather in it, and all of that is under the saturation curve and has its mode.
spec fn is_true(run: Run, plant: Plant) -> Bool {
  run.from <= run.to and every temperature in run.from..=run.to {
    air = Air { temperature, moisture: run.moisture }
    can_exist(air, plant) and decide(plant, air).mode() == run.mode
  }
}

// All the weather on this row that's under the saturation curve is in one of the runs.
spec fn covers(runs: [Run], moisture: Moisture, plant: Plant, frame: Frame) -> Bool {
  every temperature in frame.coldest..=frame.hottest {
    air = Air { temperature, moisture }
    if can_exist(air, plant) {
      any run in runs { run.holds(air) }
    }
  }
}

spec fn have_distinct_modes(zones: [Zone]) -> Bool {
  every later in 0..zones.size {
    every earlier in 0..later { zones[earlier].mode != zones[later].mode }
  }
}
