part of air

// The pressure of saturated vapor at each temperature, and what follows from that curve's shape. A
// proof can't see inside the formula, so the build makes a table of it and checks every entry.

// A step is far too fine to show in a milligram of water.
const steps_per_pascal = 100_000

type VaporPressure = Int where 0 <= it <= 31_500 * steps_per_pascal

type Curve { pressures: List<VaporPressure> }
  claim @pressures.size == 1301
  claim every at in 0..1300 { is_in_shape(@pressures, at) }

fn Curve.at(self, temperature: Temperature) -> VaporPressure { @pressures[temperature + 600] }

const saturation_curve = Curve()

fn Curve.new() -> Curve {
  pressures = List.filled_by(1301, at => {
    steps = (saturation_pressure(at - 600) * F64(steps_per_pascal)).round().to_int_clamped()
    VaporPressure.of(steps) else panic("it's in range")
  })

  for at in 0..1300 {
    if not is_in_shape(pressures, at) { panic("the saturation curve is out of shape") }
  }

  Curve { pressures }
}

// The curve rises. Above freezing it gets steeper, but by under 1% for a tenth of a degree.
fn is_in_shape(pressures: [VaporPressure], at: Int) -> Bool {
  require pressures.size == 1301 and 0 <= at < 1300

  rise = pressures[at + 1] - pressures[at]
  if at <= 600 { return rise >= 0 }
  0 <= pressures[at] - pressures[at - 1] <= rise <= pressures[at] / 100
    and pressures[at] >= 600 * steps_per_pascal
}

// At any one humidity, warmer air holds no less water.
pub proof fn warmer_holds_more(
  cool: Temperature,
  warm: Temperature,
  humidity: RelativeHumidity,
  pressure: Pressure,
) {
  require cool <= warm
  claim moisture_at(cool, humidity, pressure) <= moisture_at(warm, humidity, pressure)

  curve_rises(saturation_curve, cool, warm)
}

pub proof fn more_humid_holds_more(
  temperature: Temperature,
  lower: RelativeHumidity,
  higher: RelativeHumidity,
  pressure: Pressure,
) {
  require lower <= higher
  claim moisture_at(temperature, lower, pressure) <= moisture_at(temperature, higher, pressure)
}

// Warming air by a tenth of a degree lowers its humidity by no more than a percentage point.
pub proof fn point_outweighs_tenth(
  temperature: Temperature,
  lower: RelativeHumidity,
  higher: RelativeHumidity,
  pressure: Pressure,
) {
  require 10 <= temperature < 700 and lower + 10 <= higher
  claim moisture_at(temperature + 1, lower, pressure) <= moisture_at(temperature, higher, pressure)
}

// A straight line that leaves the curve at `cold`, and passes through air of up to 95% humidity,
// never meets the curve again. `beyond` is on or under that line, give or take its rounding.
pub proof fn line_stays_unsaturated(
  cold: Temperature,
  through: Air,
  beyond: Air,
  pressure: Pressure,
) {
  spec pull = through.moisture - saturation(cold, pressure)
  spec (warmer, damper) =
    (beyond.temperature - through.temperature, beyond.moisture - through.moisture)

  require 10 <= cold < through.temperature <= beyond.temperature
  require pull > 0 and through.moisture <= moisture_at(through.temperature, 950, pressure)
  require (2 * damper - 1) * (through.temperature - cold) <= (2 * warmer + 1) * pull

  claim beyond.moisture <= saturation(beyond.temperature, pressure)

  // The line is less steep than the chord that ends a tenth of a degree short of `through`.
  cooler = through.temperature - 1
  room_to_cool(saturation_curve, through.temperature, pressure)
  prove through.moisture + 2 <= saturation(cooler, pressure)
  water_steepens(saturation_curve, cold, cooler, beyond.temperature, pressure)
  chord = saturation(cooler, pressure) - saturation(cold, pressure) - 1
  room = saturation(beyond.temperature, pressure) - saturation(cooler, pressure) + 1
  prove room * (cooler - cold) >= chord * (warmer + 1)
}

proof fn curve_rises(curve: Curve, cool: Temperature, warm: Temperature) {
  require cool <= warm
  claim curve.at(cool) <= curve.at(warm)
  decreases warm - cool

  if cool < warm { curve_rises(curve, cool, warm - 1) }
}

proof fn more_vapor_is_more_water(less: VaporPressure, more: VaporPressure, pressure: Pressure) {
  require less <= more
  claim moisture_of(less, pressure) <= moisture_of(more, pressure)
}

// Air of 95% humidity can cool by a tenth of a degree, and still has room for more water.
proof fn room_to_cool(curve: Curve, temperature: Temperature, pressure: Pressure) {
  spec (less, more) = (curve.at(temperature) * 950 / 1000, curve.at(temperature - 1))

  require temperature >= 10

  claim moisture_of(less, pressure) + 2 <= moisture_of(more, pressure)

  prove less + 20 * steps_per_pascal <= more
}

// How much more water goes with more vapor, to within the rounding of the two amounts.
proof fn water_gained(less: VaporPressure, more: VaporPressure, pressure: Pressure) {
  spec total = steps_per_pascal * pressure
  spec gained = moisture_of(more, pressure) - moisture_of(less, pressure)
  spec dry = (total - less) * (total - more)
  claim (gained - 1) * dry <= vapor_weight * total * (more - less) <= (gained + 1) * dry

  quotients_differ(
    vapor_weight * less,
    total - less,
    moisture_of(less, pressure),
    vapor_weight * more,
    total - more,
    moisture_of(more, pressure),
  )
}

// `p` and `q` are a / b and c / d, rounded.
proof fn quotients_differ(a: Int, b: Int, p: Int, c: Int, d: Int, q: Int) {
  require -b < 2 * (p * b - a) <= b and -d < 2 * (q * d - c) <= d
  claim (q - p - 1) * (b * d) <= c * b - a * d <= (q - p + 1) * (b * d)
}

// Above freezing, the curve is never below the line through two neighboring entries.
proof fn above_tangent(curve: Curve, at: Temperature, other: Temperature) {
  spec step = curve.at(at + 1) - curve.at(at)

  require 10 <= at < 700 and 10 <= other

  claim curve.at(other) >= curve.at(at) + step * (other - at)
  claim if other > at {
    curve.at(other) - curve.at(other - 1) >= step
  } else {
    curve.at(other + 1) - curve.at(other) <= step
  }

  decreases (other - at).abs()

  if other > at + 1 {
    above_tangent(curve, at, other - 1)
  } else if other < at {
    above_tangent(curve, at, other + 1)
  }
}

// Of two chords that meet on the curve, the warmer is the steeper, to within rounding.
proof fn water_steepens(
  curve: Curve,
  low: Temperature,
  middle: Temperature,
  high: Temperature,
  pressure: Pressure,
) {
  spec (least, between, most) = (curve.at(low), curve.at(middle), curve.at(high))
  spec before = moisture_of(between, pressure) - moisture_of(least, pressure) - 1
  spec after = moisture_of(most, pressure) - moisture_of(between, pressure) + 1

  require 10 <= low < middle < high

  claim after * (middle - low) >= before * (high - middle)

  above_tangent(curve, middle, high)
  above_tangent(curve, middle, low)
  step = curve.at(middle + 1) - between
  chords_compare(between - least, most - between, middle - low, high - middle, step)

  curve_rises(curve, low, middle)
  curve_rises(curve, middle, high)
  more_vapor_is_more_water(between, most, pressure)
  water_gained(least, between, pressure)
  water_gained(between, most, pressure)
  total = steps_per_pascal * pressure
  dry = (total - least) * (total - between)
  mul_monotonic(total - most, total - least, after * (total - between))
  scaled_chords(
    before,
    after,
    between - least,
    most - between,
    middle - low,
    high - middle,
    vapor_weight * total,
    dry,
  )
}

// These two are the arithmetic of that, first for vapor pressure and then for water.
proof fn chords_compare(before: Int, after: Int, back: Int, ahead: Int, step: Int) {
  require back > 0 and ahead > 0 and before <= step * back and after >= step * ahead
  claim after * back >= before * ahead
}

proof fn scaled_chords(
  before: Int,
  after: Int,
  low: Int,
  high: Int,
  back: Int,
  ahead: Int,
  weight: Int,
  dry: Int,
) {
  require back > 0 and ahead > 0 and weight > 0 and dry > 0 and high * back >= low * ahead
  require before * dry <= weight * low and after * dry >= weight * high
  claim after * back >= before * ahead
}
