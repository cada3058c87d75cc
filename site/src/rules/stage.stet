// The air at each stage of its way through the air handler. The page shows no air but this.
import ./air { Air, Moisture, Pressure, saturation }

pub table Place | label: Str {
  outside       | "Outside air"
  returned      | "Return air"
  mixed         | "After mixing"
  evaporator    | "After evaporation"
  coil          | "After chilling"
}

// `arriving` is the water that reached this place, as vapor or as droplets.
pub type Stage {
  pub readonly key place: Place,
  pub readonly arriving: Moisture,
  pub readonly air: Air,
  pub readonly pressure: Pressure,
}
  claim @air.moisture <= saturation(@air.temperature, @pressure)

// Leaves the air as it's wanted, or saturated if it couldn't hold that much.
pub fn Stage.new(place: Place, arriving: Moisture, wanted: Air, pressure: Pressure) -> Stage {
  spec most = saturation(wanted.temperature, pressure)
  claim result.place == place and result.arriving == arriving and result.pressure == pressure
  claim result.air
    == if wanted.moisture <= most { wanted } else { Air { ..wanted, moisture: most } }

  moisture = min(wanted.moisture, saturation(wanted.temperature, pressure))
  Stage { place, arriving, air: Air { ..wanted, moisture }, pressure }
}

pub fn Stage.evaporated(self) -> Int { max(0, @air.moisture - @arriving) }

pub fn Stage.condensed(self) -> Int {
  // All the water that came is accounted for, and that includes any that's past saturation.
  claim @arriving + @evaporated() == @air.moisture + result
  claim result >= 0 and result >= @arriving - saturation(@air.temperature, @pressure)

  max(0, @arriving - @air.moisture)
}

// Points along the way from one stage to another, for a chart. The way is straight, except that it
// follows the saturation curve where a straight line would cross it.
pub fn way_between(from: Stage, to: Stage) -> List<Air> {
  claim every point in result { point.moisture <= saturation(point.temperature, to.pressure) }
  claim result.last() == to.air and (result.first() == from.air or from.pressure != to.pressure)

  (start, end) = (from.air, to.air)
  steps = max(1, (end.temperature - start.temperature).abs())
  var points = List<Air>()
  for step in 0..=steps {
    invariant points.size == step
    invariant step == 0 or points[0] == start or from.pressure != to.pressure
    invariant step <= steps or points[steps] == end

    temperature = start.temperature + (end.temperature - start.temperature) * step / steps
    moisture = start.moisture + (end.moisture - start.moisture) * step / steps
    points.push(Air { temperature, moisture: min(moisture, saturation(temperature, to.pressure)) })
  }

  points
}
