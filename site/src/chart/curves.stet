// The lines that make a plot of temperature and moisture into a psychrometric chart.
import ../rules/air {
  Air, Pressure, RelativeHumidity, heat_per_tenth_degree, moisture_at, saturated,
}
import ../rules/limits { Band }
import ./frame { Frame }

// Runs from the frame's cold edge to its hot edge, or until it has passed the top.
pub fn humidity_curve(humidity: RelativeHumidity, frame: Frame, pressure: Pressure) -> List<Air> {
  var curve = List<Air>()
  for temperature in frame.coldest..=frame.hottest by 5 {
    curve.push(Air { temperature, moisture: moisture_at(temperature, humidity, pressure) })
    if moisture_at(temperature, humidity, pressure) > frame.dampest { break }
  }

  curve
}

// Just inside where a curve leaves the chart.
pub fn label_spot(curve: [Air], frame: Frame) -> Air? {
  curve.last_where(
    air => air.moisture < frame.dampest * 19 / 20 and air.temperature < frame.hottest
  )
}

// The outline of all the air that can exist.
pub fn unsaturated_area(frame: Frame, pressure: Pressure) -> List<Air> {
  curve = humidity_curve(1000, frame, pressure)
  highest = curve.last()?.moisture else 0
  curve + [
    Air { temperature: frame.hottest, moisture: highest },
    Air { temperature: frame.hottest, moisture: 0 },
    Air { temperature: frame.coldest, moisture: 0 },
  ]
}

// Evaporation moves air along these lines. There's one for every five degrees of wet bulb over
// water.
pub fn wet_bulb_lines(frame: Frame, pressure: Pressure) -> List<(Air, Air)> {
  var lines = List<(Air, Air)>()
  for wet_bulb in frame.coldest..frame.hottest by 50 {
    start = saturated(wet_bulb, pressure)
    cooling = min(frame.hottest - wet_bulb, start.moisture / heat_per_tenth_degree)
    moisture = start.moisture - cooling * heat_per_tenth_degree
    lines.push((start, Air { temperature: wet_bulb + cooling, moisture }))
  }

  lines
}

pub fn limits_outline(bands: [Band]) -> List<Air> {
  floor = bands.map(band => Air { temperature: band.temperature, moisture: band.driest })
  ceiling = bands.map(band => Air { temperature: band.temperature, moisture: band.dampest })
  floor + ceiling.reversed()
}
