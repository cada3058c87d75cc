// The limits on the air that's supplied to the servers.
import ./air {
  Air, Moisture, Pressure, RelativeHumidity, Temperature, moisture_at, saturation,
  warmer_holds_more,
}

// These go a little past ASHRAE's widest class.
pub type SupplyTemperature = Temperature where 50 <= it <= 450
pub type SupplyDewPoint = Temperature where -200 <= it <= 300
pub type SupplyHumidity = RelativeHumidity where it <= 950

// No plant holds humidity closer than a percentage point. A narrower range could also fit between
// two of the temperatures that are tried, as mixing_reach.stet explains.
pub const least_humidity_range = 10

pub data Limits {
  lowest_temperature: SupplyTemperature,
  highest_temperature: SupplyTemperature,
  lowest_dew_point: SupplyDewPoint,
  highest_dew_point: SupplyDewPoint,
  lowest_humidity: SupplyHumidity,
  highest_humidity: SupplyHumidity,
}
  where lowest_temperature <= highest_temperature
    and lowest_dew_point <= highest_dew_point
    and lowest_humidity + least_humidity_range <= highest_humidity

// This is what "meets the limits" means in every claim.
pub fn Limits.allow(self, supply: Air, pressure: Pressure) -> Bool {
  Air { temperature, moisture } = supply
  @lowest_temperature <= temperature <= @highest_temperature
    and saturation(@lowest_dew_point, pressure) <= moisture
    and moisture <= saturation(@highest_dew_point, pressure)
    and moisture_at(temperature, @lowest_humidity, pressure) <= moisture
    and moisture <= moisture_at(temperature, @highest_humidity, pressure)
    and moisture <= saturation(temperature, pressure)
}

pub fn Limits.set_temperatures(edit self, lowest: SupplyTemperature, highest: SupplyTemperature) {
  require lowest <= highest

  self = Limits { ..self, lowest_temperature: lowest, highest_temperature: highest }
}

pub fn Limits.set_dew_points(edit self, lowest: SupplyDewPoint, highest: SupplyDewPoint) {
  require lowest <= highest

  self = Limits { ..self, lowest_dew_point: lowest, highest_dew_point: highest }
}

pub fn Limits.set_humidities(edit self, lowest: SupplyHumidity, highest: SupplyHumidity) {
  require lowest + least_humidity_range <= highest

  self = Limits { ..self, lowest_humidity: lowest, highest_humidity: highest }
}

// All the air of one temperature that the limits allow.
pub data Band { temperature: SupplyTemperature, driest: Moisture, dampest: Moisture }

pub fn Band.holds(self, supply: Air) -> Bool {
  supply.temperature == @temperature and @driest <= supply.moisture <= @dampest
}

pub fn Band.dampest_air(self) -> Air { Air { temperature: @temperature, moisture: @dampest } }

// Each band is warmer than those before it, and neither of its ends is drier.
pub spec fn are_in_order(bands: [Band]) -> Bool {
  every later in 0..bands.size {
    every earlier in 0..later { is_before(bands[earlier], bands[later]) }
  }
}

pub spec fn is_before(cool: Band, warm: Band) -> Bool {
  cool.temperature < warm.temperature
    and cool.driest <= warm.driest
    and cool.dampest <= warm.dampest
}

// Slices the limits into bands, from the coolest to the warmest. There are none if the limits on
// dew point and on humidity contradict each other.
pub fn Limits.bands(self, pressure: Pressure) -> List<Band> {
  claim are_in_order(result)
  claim every band in result { band.driest <= band.dampest }
  claim every supply: Air {
    @allow(supply, pressure) == any band in result { band.holds(supply) }
  }

  var bands = List<Band>()
  for temperature in @lowest_temperature..=@highest_temperature {
    invariant every cooler in bands {
      cooler.temperature < temperature and cooler == @band_at(cooler.temperature, pressure)
    }

    band = @band_at(temperature, pressure)
    prove every cooler in bands { is_before(cooler, band) } by {
      bands_rise(self, cooler.temperature, temperature, pressure)
    }

    if band.driest <= band.dampest { bands.push(band) }
  }

  bands
}

fn Limits.band_at(self, temperature: SupplyTemperature, pressure: Pressure) -> Band {
  Band {
    temperature,
    driest: max(
      saturation(@lowest_dew_point, pressure),
      moisture_at(temperature, @lowest_humidity, pressure),
    ),
    dampest: min(
      min(saturation(@highest_dew_point, pressure), saturation(temperature, pressure)),
      moisture_at(temperature, @highest_humidity, pressure),
    ),
  }
}

proof fn bands_rise(
  limits: Limits,
  cool: SupplyTemperature,
  warm: SupplyTemperature,
  pressure: Pressure,
) {
  require cool < warm
  claim is_before(limits.band_at(cool, pressure), limits.band_at(warm, pressure))

  warmer_holds_more(cool, warm, limits.lowest_humidity, pressure)
  warmer_holds_more(cool, warm, limits.highest_humidity, pressure)
  warmer_holds_more(cool, warm, 1000, pressure)
}

// The envelopes in ASHRAE's Thermal Guidelines for Data Processing Environments.
pub table Guideline | label: Str {
  recommended_2008  | "ASHRAE recommended, 2008"
  recommended_2015  | "ASHRAE recommended, 2015"
  a1                | "ASHRAE allowable, class A1"
  a2                | "ASHRAE allowable, class A2"
  a3                | "ASHRAE allowable, class A3"
  a4                | "ASHRAE allowable, class A4"
}

pub table Guideline.limits(self) -> Limits {
  :recommended_2008 => between(temperature: (180, 270), dew_point: (55, 150), humidity: (0, 600))
  :recommended_2015 => between(temperature: (180, 270), dew_point: (-90, 150), humidity: (0, 600))
  :a1               => between(temperature: (150, 320), dew_point: (-120, 170), humidity: (80, 800))
  :a2               => between(temperature: (100, 350), dew_point: (-120, 210), humidity: (80, 800))
  :a3               => between(temperature: (50, 400), dew_point: (-120, 240), humidity: (80, 850))
  :a4               => between(temperature: (50, 450), dew_point: (-120, 240), humidity: (80, 900))
}

fn between(temperature: (Int, Int), dew_point: (Int, Int), humidity: (Int, Int)) -> Limits {
  Limits {
    lowest_temperature: temperature.0,
    highest_temperature: temperature.1,
    lowest_dew_point: dew_point.0,
    highest_dew_point: dew_point.1,
    lowest_humidity: humidity.0,
    highest_humidity: humidity.1,
  }
}
