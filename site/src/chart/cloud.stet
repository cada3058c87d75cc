// Gathers a year's hours into dots, which show where on the chart a site's weather lies.
import ../rules/air { Air, Pressure, saturation }
import ../rules/weather { Weather }
import ./frame { Frame }

// A cell is one degree wide, and this many milligrams high.
const cell_height = 600

pub data Dot { air: Air, hours: Int }

// There's a dot in the middle of each cell that has any hours, or on the saturation curve if that
// cuts below the middle.
pub fn gather(hours: [Weather], pressure: Pressure) -> List<Dot> {
  claim every dot in result {
    dot.air.moisture <= saturation(dot.air.temperature, pressure)
  }

  var counts = Map<(Int, Int), Int>()
  for weather in hours {
    air = weather.at_intake(pressure).air
    counts.get_or_insert(((air.temperature + 5).floor_div(10), air.moisture / cell_height), 0) += 1
  }

  var dots = List<Dot>()
  for (degrees, row), count in counts {
    temperature = 10 * degrees
    moisture = min(cell_height * row + cell_height / 2, saturation(temperature, pressure))
    dots.push(Dot { air: Air { temperature, moisture }, hours: count })
  }

  dots
}

// An SVG path of circles, whose areas are in proportion to their hours.
pub fn cloud_path(dots: [Dot], frame: Frame) -> Text {
  most = dots.map(dot => dot.hours).max() else return ""
  var path = ""
  for dot in dots {
    center = frame.point(dot.air)
    radius = max(0.9, 6.0 * (F64(dot.hours) / F64(most)).sqrt()).round_to(1)
    half = "a{radius} {radius} 0 1 0"
    path.add("M{center.x} {center.y}m{-radius} 0{half} {2.0 * radius} 0{half} {-2.0 * radius} 0")
  }

  path
}
