// Everything that someone enters, and the numbered dials that they enter it with.
import ./limits { least_humidity_range }
import ./plant { Design }
import ./running_cost { Efficiency, Prices, cool_rating, hot_rating }
import ./units { Quantity, System }
import ./weather { Humidity, Weather }

pub data Scenario {
  design: Design = Design {},
  weather: Weather = Weather { temperature: 60, humidity: :relative(450) },
  efficiency: Efficiency = Efficiency {},
  prices: Prices = Prices {},
}

// The range is in the units that the rules keep.
pub table Dial        | label: Str                | quantity: Quantity | least: Int | most: Int {
  temperature         | "Temperature"             | :temperature       | -500       | 600
  relative_humidity   | "Relative humidity"       | :percentage        | 0          | 1000
  dew_point           | "Dew point"               | :temperature       | -600       | 600
  wet_bulb            | "Wet bulb"                | :temperature       | -600       | 600
  moisture            | "Moisture"                | :moisture          | 0          | 400_000
  pressure            | "Air pressure"            | :pressure          | 60_000     | 110_000
  heat                | "Server heat"             | :power             | 1          | 500_000
  rise                | "Rise across servers"     | :temperature_rise  | 30         | 250
  lowest_temperature  | "Lowest temperature"      | :temperature       | 50         | 450
  highest_temperature | "Highest temperature"     | :temperature       | 50         | 450
  lowest_dew_point    | "Lowest dew point"        | :temperature       | -200       | 300
  highest_dew_point   | "Highest dew point"       | :temperature       | -200       | 300
  lowest_humidity     | "Lowest humidity"         | :percentage        | 0          | 940
  highest_humidity    | "Highest humidity"        | :percentage        | 10         | 950
  least_outside_air   | "Least outside air"       | :percentage        | 0          | 500
  chiller_capacity    | "Chiller capacity"        | :power             | 0          | 1_000_000
  coldest_coil        | "Coldest coil"            | :temperature       | 10         | 200
  cool_cop            | "Chiller COP"             | :ratio             | 10         | 150
  hot_cop             | "Chiller COP"             | :ratio             | 10         | 150
  fan_power           | "Fan power"               | :fan_power         | 0          | 500
  cycles              | "Cycles of concentration" | :ratio             | 20         | 100
  electricity_price   | "Electricity price"       | :electricity_price | 0          | 1_000_000
  water_price         | "Water price"             | :water_price       | 0          | 10_000_000
  demand_price        | "Demand price"            | :demand_price      | 0          | 10_000_000
}

// A COP is named for the temperature that it's given at.
pub fn Dial.label_in(self, system: System) -> Text {
  degrees = Quantity.temperature.unit(system)
  match self {
    :cool_cop => "{@label} at {degrees.entry(cool_rating)}"
    :hot_cop => "{@label} at {degrees.entry(hot_rating)}"
    else => @label
  }
}

pub fn Dial.takes(self, value: Int) -> Bool { @least <= value <= @most }

pub fn Dial.measures_humidity(self) -> Bool {
  self is :relative_humidity | :dew_point | :wet_bulb | :moisture
}

// The measure of humidity that was given last, and its value. The other three follow from it.
pub fn Scenario.given_humidity(self) -> (Dial, Int) {
  match @weather.humidity {
    :relative(value) => (:relative_humidity, value)
    :dew_point(value) => (:dew_point, value)
    :wet_bulb(value) => (:wet_bulb, value)
    :moisture(value) => (:moisture, value)
  }
}

// This is none only for the dew point of air that has next to no water.
pub fn Scenario.reading(self, dial: Dial) -> Int? {
  (given, given_value) = @given_humidity()
  if dial == given { return given_value }

  (pressure, limits) = (@design.pressure, @design.limits)
  outside = @weather.at_intake(pressure).air
  value: Int = match dial {
    :temperature => @weather.temperature
    :relative_humidity => outside.relative_humidity(pressure)
    :dew_point => try outside.dew_point(pressure)
    :wet_bulb => outside.wet_bulb(pressure)
    :moisture => outside.moisture
    :pressure => pressure
    :heat => @design.heat
    :rise => @design.rise
    :lowest_temperature => limits.lowest_temperature
    :highest_temperature => limits.highest_temperature
    :lowest_dew_point => limits.lowest_dew_point
    :highest_dew_point => limits.highest_dew_point
    :lowest_humidity => limits.lowest_humidity
    :highest_humidity => limits.highest_humidity
    :least_outside_air => @design.least_outside_air
    :chiller_capacity => @design.chiller_capacity
    :coldest_coil => @design.coldest_coil
    :cool_cop => @efficiency.cool_cop
    :hot_cop => @efficiency.hot_cop
    :fan_power => @efficiency.fan_power
    :cycles => @efficiency.cycles
    :electricity_price => @prices.electricity
    :water_price => @prices.water
    :demand_price => @prices.demand
  }

  value
}

// Returns false if the value is out of the dial's range. A limit that passes its partner, or comes
// too close, pushes it along, so the two can be typed in either order.
pub fn Scenario.turn(edit self, dial: Dial, value: Int) -> Bool {
  claim result == dial.takes(value)
  claim if result { @reading(dial) == value } else { identical(self, old self) }

  // Nothing else that was entered changes, except that a limit may push its partner just clear.
  claim @design.has_evaporator == old @design.has_evaporator
  claim dial.measures_humidity() or @weather.humidity == old @weather.humidity
  claim every other: Dial {
    before = (old self).reading(other)
    other == dial
      or other.measures_humidity()
      or @reading(other) == before
      or is_pushed(other, dial, value, before else 0, @reading(other) else 0)
  }

  // How the plant runs follows from the design and the weather, and the bill's dials change
  // neither.
  claim if dial is :cool_cop | :hot_cop | :fan_power | :cycles | :electricity_price | :water_price
      | :demand_price {
    @design == old @design and @weather == old @weather
  }

  if not dial.takes(value) { return false }
  edit limits = @design.limits
  match dial {
    :temperature => @weather.temperature = value
    :relative_humidity => @weather.humidity = :relative(value)
    :dew_point => @weather.humidity = :dew_point(value)
    :wet_bulb => @weather.humidity = :wet_bulb(value)
    :moisture => @weather.humidity = :moisture(value)
    :pressure => @design.pressure = value
    :heat => @design.heat = value
    :rise => @design.rise = value
    :lowest_temperature => limits.set_temperatures(value, max(value, limits.highest_temperature))
    :highest_temperature => limits.set_temperatures(min(value, limits.lowest_temperature), value)
    :lowest_dew_point => limits.set_dew_points(value, max(value, limits.highest_dew_point))
    :highest_dew_point => limits.set_dew_points(min(value, limits.lowest_dew_point), value)
    :lowest_humidity => {
      limits.set_humidities(value, max(value + least_humidity_range, limits.highest_humidity))
    }
    :highest_humidity => {
      limits.set_humidities(min(value - least_humidity_range, limits.lowest_humidity), value)
    }
    :least_outside_air => @design.least_outside_air = value
    :chiller_capacity => @design.chiller_capacity = value
    :coldest_coil => @design.coldest_coil = value
    :cool_cop => @efficiency.cool_cop = value
    :hot_cop => @efficiency.hot_cop = value
    :fan_power => @efficiency.fan_power = value
    :cycles => @efficiency.cycles = value
    :electricity_price => @prices.electricity = value
    :water_price => @prices.water = value
    :demand_price => @prices.demand = value
  }

  true
}

// Turning `dial` to `value` moved its partner away, to one point off for humidity, and to the same
// value for the others.
spec fn is_pushed(partner: Dial, dial: Dial, value: Int, before: Int, after: Int) -> Bool {
  gap = if dial is :lowest_humidity | :highest_humidity { 10 } else { 0 }
  (are_partners(dial, partner) and after == value + gap and after > before)
    or (are_partners(partner, dial) and after == value - gap and after < before)
}

spec fn are_partners(lowest: Dial, highest: Dial) -> Bool {
  (lowest, highest) is (:lowest_temperature, :highest_temperature)
    | (:lowest_dew_point, :highest_dew_point)
    | (:lowest_humidity, :highest_humidity)
}
