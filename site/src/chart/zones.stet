// Divides the chart into zones, by the mode that each weather needs.
import ../rules/air { Air, Moisture, Temperature, saturation }
import ../rules/control { decide }
import ../rules/mode { Mode, all_zones }
import ../rules/plant { Plant }
import ./frame { Frame }

const row_count = 350

// A row is tried at this spacing, and searched between any two tries that differ.
const probe_spacing = 20

// A stretch of one row that has one mode, or none if it's unreachable. It includes both its ends.
pub data Run { mode: Mode?, moisture: Moisture, from: Temperature, to: Temperature }

// The runs of one mode. `example` is a weather in the thick of them.
pub data Zone { mode: Mode?, runs: List<Run>, example: Air }

// There's a zone for each mode that's on the chart, in order, and then one for unreachable weather.
pub fn map_zones(plant: Plant, frame: Frame) -> List<Zone> {
  var runs = List<Run>()
  for row in 0..row_count {
    runs.append(scan_row(plant, frame, frame.dampest * (2 * row + 1) / (2 * row_count)))
  }

  var zones = List<Zone>()
  for mode in all_zones() {
    own = runs.filter(run => run.mode == mode)
    example = middle_of(own) else continue
    zones.push(Zone { mode, runs: own, example })
  }

  zones
}

fn scan_row(plant: Plant, frame: Frame, moisture: Moisture) -> List<Run> {
  var runs = List<Run>()
  if saturation(frame.hottest, plant.design.pressure) < moisture { return runs }

  var from = 1 + last_where(
    frame.coldest - 1,
    frame.hottest,
    temperature => saturation(temperature, plant.design.pressure) < moisture,
  )
  while from <= frame.hottest {
    run = run_from(plant, Air { temperature: from, moisture }, frame.hottest)
    runs.push(run)
    from = run.to + 1
  }

  runs
}

fn run_from(plant: Plant, start: Air, hottest: Temperature) -> Run {
  mode = decide(plant, start).mode()
  var to = start.temperature
  while to < hottest {
    probe = min(to + probe_spacing, hottest)
    if decide(plant, Air { ..start, temperature: probe }).mode() != mode {
      to = last_where(
        to,
        probe,
        temperature => decide(plant, Air { ..start, temperature }).mode() == mode,
      )
      break
    }

    to = probe
  }

  Run { mode, moisture: start.moisture, from: start.temperature, to }
}

// A binary search for where `holds` turns false. It's taken to be true at `low` and false at
// `high`.
fn last_where(low: Int, high: Int, holds: fn(Int) -> Bool) -> Int {
  var last = low, past = high
  while past - last > 1 {
    middle = last + (past - last) / 2
    if holds(middle) { last = middle } else { past = middle }
  }

  last
}

// The middle of the run that has half of the zone's area below it.
fn middle_of(runs: [Run]) -> Air? {
  var area_left = runs.sum(run => run.to - run.from + 1) / 2
  for run in runs {
    area_left -= run.to - run.from + 1
    if area_left < 0 {
      return Air { temperature: (run.from + run.to) / 2, moisture: run.moisture }
    }
  }

  none
}

// An SVG path with a rectangle for each run.
pub fn Zone.path(self, frame: Frame, plant: Plant) -> Text {
  half_row = F64(frame.dampest) / F64(2 * row_count)
  var path = ""
  for run in @runs {
    // A run that begins at saturation is drawn from further left, and the curve then clips it.
    is_first =
      run.from == frame.coldest or saturation(run.from - 1, plant.design.pressure) < run.moisture
    from = frame.x(F64(if is_first { frame.coldest } else { run.from }) - 0.5).round_to(1)
    to = frame.x(F64(run.to) + 0.5).round_to(1)
    low = frame.y(F64(run.moisture) - half_row).round_to(2)
    high = frame.y(F64(run.moisture) + half_row).round_to(2)
    path.add("M{from} {low}H{to}V{high}H{from}Z")
  }

  path
}
