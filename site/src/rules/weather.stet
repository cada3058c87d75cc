// The weather as someone gives it.
import ./air {
  Air, Moisture, Pressure, RelativeHumidity, Temperature, moisture_at, moisture_at_wet_bulb,
  saturation,
}
import ./stage { Stage }

pub type OutdoorTemperature = Temperature where -500 <= it <= 600

// The measure that was given is kept, so it holds still while the temperature or pressure changes.
pub type Humidity =
  | relative(RelativeHumidity)
  | dew_point(Temperature)
  | wet_bulb(Temperature)
  | moisture(Moisture)

pub data Weather { temperature: OutdoorTemperature, humidity: Humidity }

// This may be more than the air can hold, as when the dew point is above the temperature.
pub fn Weather.water(self, pressure: Pressure) -> Moisture {
  match @humidity {
    :relative(humidity) => moisture_at(@temperature, humidity, pressure)
    :dew_point(dew_point) => saturation(dew_point, pressure)
    :moisture(moisture) => moisture
    :wet_bulb(wet_bulb) => moisture_at_wet_bulb(@temperature, wet_bulb, pressure)
  }
}

// Water past saturation is fog, which is drained at the intake.
pub fn Weather.at_intake(self, pressure: Pressure) -> Stage {
  claim result.pressure == pressure and result.air.temperature == @temperature
  claim result.condensed() == max(0, @water(pressure) - saturation(@temperature, pressure))
  claim result.air.moisture + result.condensed() == @water(pressure)

  water = @water(pressure)
  Stage(:outside, water, Air { temperature: @temperature, moisture: water }, pressure)
}
