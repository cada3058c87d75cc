import ../rules/control { decide }
import ../rules/limits { Guideline }
import ../rules/plant { Design }

const designs = [
  Design {},
  Design { has_evaporator: false, least_outside_air: 300 },
  Design { limits: Guideline.a2.limits(), pressure: 82_000, least_outside_air: 0, rise: 50 },
  Design { limits: Guideline.a1.limits(), least_outside_air: 450, coldest_coil: 140 },
]

test "a row gives every weather in it just the mode that it would be given alone" {
  (plant, frame) = (Plant(each(designs)), Frame {})
  for moisture in [40, 1500, 4000, 7000, 10_000, 11_000, 13_000, 17_500, 24_000] {
    runs = scan_row(plant, frame, moisture)
    for temperature in frame.coldest..=frame.hottest {
      found = runs.filter(run => run.from <= temperature <= run.to).map(run => run.mode)
      if moisture > saturation(temperature, plant.design.pressure) {
        expect found.is_empty()
      } else {
        expect found == [decide(plant, Air { temperature, moisture }).mode()]
      }
    }
  }
}

// When rows were sampled every 2 °C, these weathers were painted as unreachable.
test "a zone that's only a few tenths of a degree wide is on the chart" {
  (design, temperature, moisture) = each(
    (
      Design {
        limits: Guideline.recommended_2015.limits(),
        pressure: 101_061,
        rise: 183,
        least_outside_air: 355,
        chiller_capacity: 1402,
        coldest_coil: 69,
      },
      334,
      22_520,
    ),
    (
      Design {
        limits: Guideline.a1.limits(),
        pressure: 84_466,
        rise: 41,
        least_outside_air: 227,
        chiller_capacity: 1436,
        coldest_coil: 154,
      },
      223,
      18_840,
    ),
  )

  runs = scan_row(Plant(design), Frame {}, moisture)
  expect runs.map(run => run.mode) == [none, some(Mode.recirculation), none]
  expect runs[1].from <= temperature <= runs[1].to < runs[1].from + 20
}

test "the usual design has every zone, and each zone's example is in it" {
  plant = Plant(Design {})
  zones = map_zones(plant, Frame {})
  expect zones.size == Mode.all.size + 1
  for zone in zones { expect decide(plant, zone.example).mode() == zone.mode }
}
