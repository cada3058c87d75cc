import ../rules/units { Quantity }

test "the frame's corners are the plot's" {
  frame = Frame {}
  expect frame.point(Air { temperature: -100, moisture: 0 }) == Point { x: left, y: bottom }
  expect frame.point(Air { temperature: 500, moisture: 28_000 }) == Point { x: right, y: top }
}

test "a point reads back as its air, and one off the plot as the nearest edge" {
  frame = Frame {}
  air = Air { temperature: 213, moisture: 7450 }
  expect frame.air_at(frame.point(air)) == air
  expect frame.air_at(Point { x: -50.0, y: 9000.0 }) == Air { temperature: -100, moisture: 0 }
}

test "the frame grows to hold air that's outside it" {
  expect Frame {}.including(Air { temperature: -231, moisture: 28_001 })
    == Frame { coldest: -300, hottest: 500, dampest: 32_000 }
}

test "ticks are round in either system" {
  celsius = ticks(-100, 500, Quantity.temperature.unit(:metric), 12)
  expect celsius.map(tick => tick.shown) == List.filled_by(13, i => 5 * i - 10)
  fahrenheit = ticks(-100, 500, Quantity.temperature.unit(:us), 12)
  expect fahrenheit.map(tick => tick.shown) == List.filled_by(11, i => 10 * i + 20)
  expect fahrenheit[3].stored.is_near(100.0, 1e-9)
}
