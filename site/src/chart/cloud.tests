import ../rules/air { sea_level }

test "nearby hours share a dot, and fog's dot is on the saturation curve" {
  hours = [(204, 6100), (195, 6500), (205, 6100), (-100, 9000)].map(((temperature, moisture)) => {
    Weather { temperature, humidity: :moisture(moisture) }
  })

  expect gather(hours + [Weather { temperature: -200, humidity: :relative(1000) }], sea_level) == [
    Dot { air: Air { temperature: 200, moisture: 6300 }, hours: 2 },
    Dot { air: Air { temperature: 210, moisture: 6300 }, hours: 1 },
    Dot { air: Air { temperature: -100, moisture: 1500 }, hours: 1 },
    Dot { air: Air { temperature: -200, moisture: 634 }, hours: 1 },
  ]
}

test "every hour is in one dot" (hours: List<Weather>, pressure: Pressure) {
  expect gather(hours, pressure).sum(dot => dot.hours) == hours.size
}
