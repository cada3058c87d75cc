// The part of the psychrometric plane that the chart shows, and where that lies in the picture.
import ../rules/air { Air, Moisture, Temperature, max_moisture }
import ../rules/plant { Plant }
import ../rules/stage { Stage }
import ../rules/units { Unit }

// The picture's size, and the edges of the plot inside it.
pub const width = 860.0
pub const height = 620.0
pub const left = 14.0
pub const right = 786.0
pub const top = 12.0
pub const bottom = 556.0

// On a wide chart the legend lies over the top left corner, and keeps within these.
pub const legend_right = 290.0
pub const legend_bottom = 440.0

pub data Point { x: F64, y: F64 }

pub data Frame {
  coldest: Temperature = -100,
  hottest: Temperature = 500,
  dampest: Moisture = 28_000,
} where coldest < hottest and dampest > 0

// Holds the weather with any fog, every supply and return that the limits allow, and `others`.
pub fn frame_for(plant: Plant, outside: Stage, others: [Air]) -> Frame {
  var frame = Frame {}.including(Air { ..outside.air, moisture: outside.arriving })
  for air in others { frame = frame.including(air) }
  warmest = plant.bands.last() else return frame
  supply = Air { temperature: warmest.temperature, moisture: warmest.dampest }
  frame.including(plant.design.return_air(supply))
}

// Grows in large steps, so that the scales seldom move.
fn Frame.including(self, air: Air) -> Frame {
  claim result.coldest <= min(@coldest, air.temperature)
  claim result.hottest >= max(@hottest, air.temperature)
  claim result.dampest >= max(@dampest, air.moisture)

  Frame {
    coldest: min(@coldest, air.temperature.floor_div(100) * 100),
    hottest: max(@hottest, air.temperature.ceil_div(100) * 100),
    dampest: max(@dampest, air.moisture.ceil_div(4000) * 4000),
  }
}

pub fn Frame.x(self, temperature: F64) -> F64 {
  left + (right - left) * (temperature - F64(@coldest)) / F64(@hottest - @coldest)
}

pub fn Frame.y(self, moisture: F64) -> F64 { bottom - (bottom - top) * moisture / F64(@dampest) }

pub fn Frame.point(self, air: Air) -> Point {
  Point { x: @x(F64(air.temperature)).round_to(1), y: @y(F64(air.moisture)).round_to(1) }
}

// A point outside the plot counts as on its edge. Moisture is rounded as its field shows it.
pub fn Frame.air_at(self, point: Point) -> Air {
  temperature = F64(@coldest) + F64(@hottest - @coldest) * (point.x - left) / (right - left)
  moisture = F64(@dampest) * (bottom - point.y) / (bottom - top)
  Air {
    temperature: temperature.round().to_int_clamped(@coldest, @hottest),
    moisture: ((moisture / 10.0).round() * 10.0).to_int_clamped(0, @dampest),
  }
}

// An SVG path through the given airs.
pub fn Frame.line(self, airs: [Air]) -> Text {
  var path = ""
  for air in airs {
    Point { x, y } = @point(air)
    path.add(if path.is_empty() { "M{x} {y}" } else { "L{x} {y}" })
  }

  path
}

pub data Tick { key shown: Int, stored: F64 }

// Marks on a scale, at up to `most` steps that are round numbers in the given unit.
pub fn ticks(from: Int, to: Int, unit: Unit, most: Int) -> List<Tick> {
  // The slack keeps a mark that falls on an end from being lost to rounding.
  first = (unit.from_stored(F64(from)) - 1e-6).ceil().to_int_clamped()
  last = (unit.from_stored(F64(to)) + 1e-6).floor().to_int_clamped()
  step = [2, 5, 10, 20, 50, 100, 200].first_where(step => step * most >= last - first) else 500
  var marks = List<Tick>()
  for count in first.ceil_div(step)..=last.floor_div(step) {
    marks.push(Tick { shown: count * step, stored: (F64(count * step) - unit.offset) / unit.scale })
  }

  marks
}
