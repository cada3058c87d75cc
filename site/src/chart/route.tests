import ../rules/figures { evaporator_effectiveness, figures_for }
import ../rules/limits { Guideline }
import ../rules/operation { operate }
import ../rules/plant { Design, Plant }
import ../rules/weather { Weather }
import ./frame { frame_for }

fn stops_in(temperature: Int, moisture: Int, design: Design = Design {}) -> List<Stop> {
  stops(operate(Plant(design), Weather { temperature, humidity: :moisture(moisture) }), Frame {})
}

test "stages with the same air share a stop" {
  expect stops_in(220, 8000).map(stop => stop.label) == ["Outside and supply", "Return"]
  expect stops_in(350, 25_000, Design { least_outside_air: 0 }).map(stop => stop.label)
    == ["Outside", "Return", "Supply"]
}

test "stops that are close together put their labels on different sides" {
  [outside, _, supply] = stops_in(170, 7000) else panic("mixing has three stops")
  expect outside.side != supply.side
}

fn check_on_plot(design: Design, weather: Weather) {
  plant = Plant(design)
  operation = operate(plant, weather)
  frame = frame_for(plant, operation.outside, [])
  for stop in stops(operation, frame) {
    expect left <= stop.point.x <= right and top <= stop.point.y <= bottom
  }

  expect 0 <= (evaporator_effectiveness(operation) else 0) <= 100
  expect (figures_for(operation, design)?.chiller_load else 0) <= design.chiller_capacity
}

test "every stop is on the plot, and the figures are in range" (design: Design, weather: Weather) {
  check_on_plot(design, weather)
}

test "the same holds at the extremes of weather, in thin air with a large rise" {
  limits = each(Guideline.all).limits()
  design = Design {
    limits,
    pressure: 60_000,
    rise: 250,
    least_outside_air: each(0, 20),
    chiller_capacity: 9000,
  }

  for temperature in [-500, 0, 300, 600] {
    for humidity in [0, 500, 1000] {
      check_on_plot(design, Weather { temperature, humidity: :relative(humidity) })
    }
  }
}
