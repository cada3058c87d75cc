import ../rules/limits { Guideline }
import ../rules/plant { Design }
import ./frame { frame_for }

const designs = [
  Design {},
  Design { has_evaporator: false, least_outside_air: 300 },
  Design { limits: Guideline.a2.limits(), pressure: 82_000, least_outside_air: 0, rise: 50 },
  Design { limits: Guideline.a1.limits(), least_outside_air: 450, coldest_coil: 140 },
]

test "a row gives every weather in it just the mode that it would be given alone" {
  (plant, frame) = (Plant(each(designs)), Frame {})
  for moisture in [40, 1500, 4000, 7000, 10_000, 11_000, 13_000, 17_500, 24_000] {
    runs = scan_row(plant, frame, moisture)
    for temperature in frame.coldest..=frame.hottest {
      found = runs.filter(run => run.from <= temperature <= run.to).map(run => run.mode)
      if moisture > saturation(temperature, plant.design.pressure) {
        expect found.is_empty()
      } else {
        expect found == [decide(plant, Air { temperature, moisture }).mode()]
      }
    }
  }
}

// When rows were sampled every 2 °C, these weathers were painted as unreachable.
test "a zone that's only a few tenths of a degree wide is on the chart" {
  (design, temperature, moisture) = each(
    (
      Design {
        limits: Guideline.recommended_2015.limits(),
        pressure: 101_061,
        rise: 183,
        least_outside_air: 355,
        chiller_capacity: 1402,
        coldest_coil: 69,
      },
      334,
      22_520,
    ),
    (
      Design {
        limits: Guideline.a1.limits(),
        pressure: 84_466,
        rise: 41,
        least_outside_air: 227,
        chiller_capacity: 1436,
        coldest_coil: 154,
      },
      223,
      18_840,
    ),
  )

  runs = scan_row(Plant(design), Frame {}, moisture)
  expect runs.map(run => run.mode) == [none, some(Mode.recirculation), none]
  expect runs[1].from <= temperature <= runs[1].to < runs[1].from + 20
}

test "the usual design has every zone, and each zone's example is in it" {
  plant = Plant(Design {})
  zones = map_zones(plant, Frame {})
  expect zones.size == Mode.all.size + 1
  for zone in zones {
    weather = zone.example else panic("it can be entered")
    expect operate(plant, weather).outcome.mode() == zone.mode
  }
}

data Rectangle { mode: Mode?, left: F64, right: F64, top: F64, bottom: F64 }

// Reads back a path whose parts are each "M left bottom H right V top H left Z".
fn rectangles(zone: Zone, frame: Frame, plant: Plant) -> List<Rectangle> {
  zone.path(frame, plant).split('Z').list().filter(part => not part.is_empty()).map(part => {
    spaced = part.replace("M", " ").replace("H", " ").replace("V", " ")
    [left, bottom, right, top, back] =
      spaced.words().list().filter_map(word => word.to_float()) else panic("it has five numbers")
    expect back == left
    Rectangle { mode: zone.mode, left, right, top, bottom }
  })
}

// Tries the bottom, the middle and the top of some rows, at every tenth of a degree.
fn check_paint(plant: Plant, frame: Frame, first_row: Int) {
  painted = map_zones(plant, frame).flat_map(zone => rectangles(zone, frame, plant))
  row_height = F64(frame.dampest) / 350.0
  for row in first_row..350 by 25 {
    middle = ((F64(row) + 0.5) * row_height + 1e-6).floor().to_int_clamped()
    if middle > saturation(frame.hottest, plant.design.pressure) { continue }
    for share in [0.03, 0.5, 0.97] {
      moisture = (F64(row) + share) * row_height
      across = painted.filter(shape => shape.top <= frame.y(moisture) <= shape.bottom)
      for temperature in frame.coldest..=frame.hottest {
        limit = saturation(temperature, plant.design.pressure)
        if moisture > F64(limit) { continue }
        x = frame.x(F64(temperature))
        found = across.filter(shape => shape.left <= x <= shape.right)
        expect found.size == 1
        if share == 0.5 and middle <= limit {
          expect found[0].mode == decide(plant, Air { temperature, moisture: middle }).mode()
        }
      }
    }
  }
}

type FirstRow = Int where 0 <= it < 25

test "weather under the curve is painted once, in its mode's color" (
  design: Design,
  guideline: Guideline?,
  weather: Weather,
  first_row: FirstRow,
) {
  set_time_limit(120s)
  plant = Plant(Design { ..design, limits: guideline?.limits() else design.limits })
  check_paint(plant, frame_for(plant, weather.at_intake(design.pressure), []), first_row)
}
