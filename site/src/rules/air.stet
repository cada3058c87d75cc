// Moist air, and how much water it can hold.
//
// Every quantity is a whole number of some small unit, so that heat and water balance exactly and
// the rules about them can be proved.
import ./rounding { rounded_quotient }

part saturation_curve

// In tenths of a degree Celsius.
pub type Temperature = Int where -600 <= it <= 700

// In milligrams of water for each kilogram of dry air.
pub type Moisture = Int where 0 <= it <= max_moisture

// In tenths of a percent.
pub type RelativeHumidity = Int where 0 <= it <= 1000

// In pascals. The least is found about 4,200 m above the sea.
pub type Pressure = Int where 60_000 <= it <= 110_000

pub const sea_level: Pressure = 101_325

// This is more than the hottest, thinnest air in range can hold.
pub const max_moisture = 700_000

// Heat is counted in units of 2.5 J, which is what evaporates one milligram of water. Warming a
// kilogram of air by a tenth of a degree takes 102.5 J, which is 41 of those.
pub const joules_per_heat_unit = 2.5
pub const heat_per_tenth_degree = 41

// A kilogram of dry air weighs as much as the same number of molecules in this many milligrams of
// water vapor.
const vapor_weight = 621_945

const dry_air_gas_constant = 287.042

pub data Air { temperature: Temperature, moisture: Moisture }

// The heat in a kilogram of this air, above that of dry air at 0 °C. Evaporation leaves it as it
// is, and that of a mixture is the average of its parts'.
pub fn Air.enthalpy(self) -> Int { heat_per_tenth_degree * @temperature + @moisture }

// The most water that air can hold.
pub fn saturation(temperature: Temperature, pressure: Pressure) -> Moisture {
  moisture_at(temperature, 1000, pressure)
}

pub fn moisture_at(
  temperature: Temperature,
  humidity: RelativeHumidity,
  pressure: Pressure,
) -> Moisture {
  moisture_of(saturation_curve.at(temperature) * humidity / 1000, pressure)
}

fn moisture_of(vapor: VaporPressure, pressure: Pressure) -> Moisture {
  rounded_quotient(vapor_weight * vapor, steps_per_pascal * pressure - vapor)
}

pub fn Air.relative_humidity(self, pressure: Pressure) -> RelativeHumidity {
  // In deep cold a milligram is a large step, so rounding could leave saturated air short of 100%.
  if @moisture >= saturation(@temperature, pressure) { return 1000 }
  vapor = F64(pressure) * F64(@moisture) / F64(vapor_weight + @moisture)
  (1000.0 * vapor / saturation_pressure(@temperature)).round().to_int_clamped(0, 1000)
}

// This is none for air so dry that its dew point is off the scale.
pub fn Air.dew_point(self, pressure: Pressure) -> Temperature? {
  if @moisture < saturation(-600, pressure) { return none }
  if @moisture == saturation(@temperature, pressure) { return @temperature }
  nearest_temperature(@moisture, temperature => saturation(temperature, pressure))
}

// The temperature that evaporating water would cool this air to, if it went on until saturation.
pub fn Air.wet_bulb_over_water(self, pressure: Pressure) -> Temperature {
  nearest_temperature(@enthalpy(), temperature => saturated(temperature, pressure).enthalpy())
}

// Below freezing it's over ice. Some air has one on each side of freezing, and this is the warmer.
pub fn Air.wet_bulb(self, pressure: Pressure) -> Temperature {
  over_water = @wet_bulb_over_water(pressure)
  if over_water >= 0 { return over_water }
  nearest_temperature(@moisture, wet_bulb => moisture_over_ice(@temperature, wet_bulb, pressure))
}

// A wet bulb that's lower than even dry air's counts as dry air.
pub fn moisture_at_wet_bulb(
  temperature: Temperature,
  wet_bulb: Temperature,
  pressure: Pressure,
) -> Moisture {
  water = if wet_bulb < 0 {
    moisture_over_ice(temperature, wet_bulb, pressure)
  } else {
    saturated(wet_bulb, pressure).enthalpy() - heat_per_tenth_degree * temperature
  }

  water.clamp(0, max_moisture)
}

// ASHRAE's formula, which in °C and kg/kg is
// ((2830 - 0.24b)S - 1.006(t - b)) / (2830 + 1.86t - 2.1b). It's negative if no air is so dry.
fn moisture_over_ice(temperature: Temperature, wet_bulb: Temperature, pressure: Pressure) -> Int {
  rounded_quotient(
    (2_830_000 - 24 * wet_bulb) * saturation(wet_bulb, pressure)
      - 100_600_000 * (temperature - wet_bulb),
    2_830_000 + 186 * temperature - 210 * wet_bulb,
  )
}

// In cubic meters for each kilogram of dry air.
pub fn Air.volume(self, pressure: Pressure) -> F64 {
  dry_air_gas_constant * kelvins(@temperature) * (1.0 + F64(@moisture) / F64(vapor_weight))
    / F64(pressure)
}

pub fn saturated(temperature: Temperature, pressure: Pressure) -> Air {
  Air { temperature, moisture: saturation(temperature, pressure) }
}

// Finds where `measure`, which never falls as the temperature rises, comes closest to `target`.
fn nearest_temperature(target: Int, measure: fn(Temperature) -> Int) -> Temperature {
  var low: Temperature = -600, high: Temperature = 700
  while high - low > 1 {
    middle = low + (high - low) / 2
    if measure(middle) < target { low = middle } else { high = middle }
  }

  if target - measure(low) < measure(high) - target { low } else { high }
}

fn kelvins(temperature: Temperature) -> F64 { F64(temperature) / 10.0 + 273.15 }

// In pascals, by the Hyland-Wexler equations in ASHRAE's Handbook of Fundamentals. Below freezing,
// it's the pressure over ice.
fn saturation_pressure(temperature: Temperature) -> F64 {
  k = kelvins(temperature)
  logarithm = if temperature < 0 {
    -5.6745359e3 / k
      + 6.3925247
      + 4.1635019 * k.ln()
      + k * (-9.677843e-3 + k * (6.2215701e-7 + k * (2.0747825e-9 - k * 9.484024e-13)))
  } else {
    -5.8002206e3 / k
      + 1.3914993
      + 6.5459673 * k.ln()
      + k * (-4.8640239e-2 + k * (4.1764768e-5 - k * 1.4452093e-8))
  }

  logarithm.exp()
}
