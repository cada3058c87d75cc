import ./air { sea_level }
import ./limits { Guideline }
import ./stage { Place, way_between }

fn operate_in(temperature: Int, moisture: Int, design: Design = Design {}) -> Operation {
  operate(Plant(design), Weather { temperature, humidity: :moisture(moisture) })
}

fn states(operation: Operation) -> List<(Place, Int, Int)> {
  operation.stages()
    .map(stage => (stage.place, Int(stage.air.temperature), Int(stage.air.moisture)))
}

test "hot air is wetted down to 30 °C, and then chilled" {
  expect states(operate_in(400, 6547)) == [
    (:outside, 400, 6547), (:returned, 390, 10_647), (:mixed, 400, 6547),
    (:evaporator, 300, 10_647), (:coil, 270, 10_647),
  ]
}

test "mixing alone ends at the mixing box" {
  expect states(operate_in(100, 6000))
    == [(:outside, 100, 6000), (:returned, 300, 6000), (:mixed, 180, 6000)]
}

test "the coil condenses the water that the outside air brought in" {
  // A tenth of the air is 7 degrees cooler than the return air, and 7.35 g/kg damper.
  stages = operate_in(320, 18_000).stages()
  expect stages[2].air == Air { temperature: 383, moisture: 11_382 }
  expect stages[3].place == :coil and stages[3].condensed() == 735
}

test "a dew point above the temperature is fog" {
  outside = Weather { temperature: 100, humidity: :dew_point(150) }.at_intake(sea_level)
  expect outside.air.moisture == 7630 and outside.condensed() == 10_647 - 7630
}

test "a wet bulb gives the handbook's moisture, and one that's too low gives dry air" {
  expect 6400 <= Weather { temperature: 400, humidity: :wet_bulb(200) }.water(sea_level) <= 6600
  expect Weather { temperature: 400, humidity: :wet_bulb(50) }.water(sea_level) == 0
}

test "the way from frost to warm air bends along the saturation curve" {
  stages = operate_in(-200, 630, Design { limits: Guideline.a4.limits() }).stages()
  warm = Stage(:returned, 12_000, Air { temperature: 300, moisture: 12_000 }, sea_level)
  way = way_between(stages[0], warm)
  expect way.first() == stages[0].air and way.last() == warm.air
  expect way[100] == air.saturated(-100, sea_level)
  expect way[450] == Air { temperature: 250, moisture: 10_863 }
}

fn check_chain(stages: [Stage]) {
  for at in 3..stages.size { expect stages[at].arriving == stages[at - 1].air.moisture }
  for stage in stages {
    if stage.place != :evaporator { expect stage.evaporated() == 0 }
    if stage.place is not (:outside | :coil) { expect stage.condensed() == 0 }
  }
}

test "water comes only from the evaporator, and leaves only at the intake or the coil" (
  design: Design,
  weather: Weather,
) {
  check_chain(operate(Plant(design), weather).stages())
}

test "the same holds all over the chart, for each guideline" {
  limits = each(Guideline.all).limits()
  plant = Plant(Design { limits, least_outside_air: each(0, 100, 500), chiller_capacity: 9000 })
  for temperature in -500..=600 by 50 {
    for humidity in [0, 100, 300, 600, 900, 1000] {
      check_chain(operate(plant, Weather { temperature, humidity: :relative(humidity) }).stages())
    }
  }
}
