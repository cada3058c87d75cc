// Divides the chart into zones, by the mode that each weather needs.
import ../rules/air { Air, Moisture, Pressure, Temperature, saturation }
import ../rules/mode { Mode, all_zones }
import ../rules/plant { Plant }
import ../rules/sweep { modes_along }
import ./frame { Frame }

const row_count = 350

// A stretch of one row that has one mode, or none if it's unreachable. It includes both its ends.
pub data Run { mode: Mode?, moisture: Moisture, from: Temperature, to: Temperature }

// The runs of one mode. `example` is a weather in the thick of them.
pub data Zone { mode: Mode?, runs: List<Run>, example: Air }

// There's a zone for each mode that's on the chart, in order, and then one for unreachable weather.
pub fn map_zones(plant: Plant, frame: Frame) -> List<Zone> {
  var runs = List<Run>()
  for row in 0..row_count {
    runs.append(scan_row(plant, frame, frame.dampest * (2 * row + 1) / (2 * row_count)))
  }

  var zones = List<Zone>()
  for mode in all_zones() {
    own = runs.filter(run => run.mode == mode)
    example = middle_of(own) else continue
    zones.push(Zone { mode, runs: own, example })
  }

  zones
}

fn scan_row(plant: Plant, frame: Frame, moisture: Moisture) -> List<Run> {
  var runs = List<Run>()
  from = coolest_to_hold(moisture, frame, plant.design.pressure) else return runs
  modes = modes_along(plant, moisture, from, frame.hottest)
  var start = 0
  for at, mode in modes {
    if at + 1 < modes.size and modes[at + 1] == mode { continue }
    runs.push(Run { mode, moisture, from: from + start, to: from + at })
    start = at + 1
  }

  runs
}

// Where a row comes out from above the saturation curve. This is none if it never does.
fn coolest_to_hold(moisture: Moisture, frame: Frame, pressure: Pressure) -> Temperature? {
  if saturation(frame.hottest, pressure) < moisture { return none }
  var low: Temperature = frame.coldest, high: Temperature = frame.hottest
  while low < high {
    middle = low + (high - low) / 2
    if saturation(middle, pressure) < moisture { low = middle + 1 } else { high = middle }
  }

  low
}

// The middle of the run that has half of the zone's area below it.
fn middle_of(runs: [Run]) -> Air? {
  var area_left = runs.sum(run => run.to - run.from + 1) / 2
  for run in runs {
    area_left -= run.to - run.from + 1
    if area_left < 0 {
      return Air { temperature: (run.from + run.to) / 2, moisture: run.moisture }
    }
  }

  none
}

// An SVG path with a rectangle for each run.
pub fn Zone.path(self, frame: Frame, plant: Plant) -> Text {
  half_row = F64(frame.dampest) / F64(2 * row_count)
  var path = ""
  for run in @runs {
    // A run that begins at saturation is drawn from further left, and the curve then clips it.
    is_first =
      run.from == frame.coldest or saturation(run.from - 1, plant.design.pressure) < run.moisture
    from = frame.x(F64(if is_first { frame.coldest } else { run.from }) - 0.5).round_to(1)
    to = frame.x(F64(run.to) + 0.5).round_to(1)
    low = frame.y(F64(run.moisture) - half_row).round_to(2)
    high = frame.y(F64(run.moisture) + half_row).round_to(2)
    path.add("M{from} {low}H{to}V{high}H{from}Z")
  }

  path
}
