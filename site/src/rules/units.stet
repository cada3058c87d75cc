// Turns the rules' whole numbers into the units that people use, and back.

pub table System | label: Str {
  metric         | "°C"
  us             | "°F"
}

pub type Quantity =
  | temperature
  | temperature_rise
  | percentage
  | moisture
  | pressure
  | power
  | enthalpy
  | water_flow
  | water_volume
  | airflow
  | ratio
  | fan_power
  | electricity_price
  | water_price
  | demand_price

// A stored number is shown as `stored * scale + offset`, to this many decimal places.
pub data Unit { symbol: Text, scale: F64, places: Int, offset: F64 = 0.0 } where 0 <= places <= 3

const gallons_per_liter = 1.0 / 3.785_411_784
const cfm_per_cubic_meter_a_second = 2118.88

// Water is stored in liters and airflow in cubic meters a second. air.stet and running_cost.stet
// have the others.
pub table Quantity.unit(self, system: System) -> Unit {
  :temperature       | :metric => Unit { symbol: "°C", scale: 0.1, places: 1 }
  :temperature       | :us     => Unit { symbol: "°F", scale: 0.18, places: 1, offset: 32.0 }
  :temperature_rise  | :metric => Unit { symbol: "°C", scale: 0.1, places: 1 }
  :temperature_rise  | :us     => Unit { symbol: "°F", scale: 0.18, places: 1 }
  :percentage        | _       => Unit { symbol: "%", scale: 0.1, places: 1 }
  :moisture          | :metric => Unit { symbol: "g/kg", scale: 0.001, places: 2 }
  :moisture          | :us     => Unit { symbol: "gr/lb", scale: 0.007, places: 1 }
  :pressure          | :metric => Unit { symbol: "kPa", scale: 0.001, places: 3 }
  :pressure          | :us     => Unit { symbol: "inHg", scale: 1.0 / 3386.389, places: 2 }
  :power             | _       => Unit { symbol: "kW", scale: 1.0, places: 0 }
  :enthalpy          | :metric => Unit { symbol: "kJ/kg", scale: 0.0025, places: 1 }
  // American tables count enthalpy from 0 °F.
  :enthalpy          | :us     => Unit { symbol: "Btu/lb", scale: 0.0025 / 2.326, places: 1, offset: 7.68 }
  :water_flow        | :metric => Unit { symbol: "L/h", scale: 1.0, places: 0 }
  :water_flow        | :us     => Unit { symbol: "gal/h", scale: gallons_per_liter, places: 0 }
  :water_volume      | :metric => Unit { symbol: "m³", scale: 0.001, places: 0 }
  :water_volume      | :us     => Unit { symbol: "gal", scale: gallons_per_liter, places: 0 }
  :airflow           | :metric => Unit { symbol: "m³/s", scale: 1.0, places: 1 }
  :airflow           | :us     => Unit { symbol: "cfm", scale: cfm_per_cubic_meter_a_second, places: 0 }
  :ratio             | _       => Unit { symbol: "", scale: 0.1, places: 1 }
  :fan_power         | :metric => Unit { symbol: "kW per m³/s", scale: 0.01, places: 2 }
  :fan_power         | :us     => Unit { symbol: "W/cfm", scale: 10.0 / cfm_per_cubic_meter_a_second, places: 3 }
  :electricity_price | _       => Unit { symbol: "per kWh", scale: 0.001, places: 3 }
  :water_price       | :metric => Unit { symbol: "per m³", scale: 0.001, places: 3 }
  :water_price       | :us     => Unit { symbol: "per 1,000 gal", scale: 0.001 / gallons_per_liter, places: 3 }
  :demand_price      | _       => Unit { symbol: "per kW a month", scale: 0.01, places: 2 }
}

pub fn Unit.from_stored(self, stored: F64) -> F64 { stored * @scale + @offset }

pub fn Unit.to_stored(self, shown: F64) -> Int {
  ((shown - @offset) / @scale).round().to_int_clamped()
}

// The shortest number that stands for `stored`. So 71 °F is kept as 21.7 °C, but doesn't come back
// as 71.1.
pub fn Unit.shortest(self, stored: Int) -> F64 {
  exact = @from_stored(F64(stored))
  for places in 0..@places {
    // Adding zero turns -0 into 0.
    if @to_stored(exact.round_to(places)) == stored { return exact.round_to(places) + 0.0 }
  }

  exact.round_to(@places) + 0.0
}

// A reading without its symbol, as in a table's column.
pub fn Unit.number(self, stored: Int) -> Text { format_number(@shortest(stored), @places) }

pub fn Unit.reading(self, stored: Int) -> Text { @with_symbol(@number(stored)) }

// A reading as its field shows it, such as "18 °C".
pub fn Unit.entry(self, stored: Int) -> Text { @with_symbol("{@shortest(stored)}") }

// An amount that was worked out, and so isn't a whole number of any unit.
pub fn Unit.amount(self, stored: F64) -> Text {
  @with_symbol(format_amount(@from_stored(stored), @places))
}

pub fn Unit.with_symbol(self, number: Str) -> Text {
  if @symbol is "%" | "" { "{number}{@symbol}" } else { "{number} {@symbol}" }
}

// Gives a small amount more places, so that a little is never shown as nothing.
pub fn format_amount(amount: F64, places: Int = 0) -> Text {
  if amount == 0.0 { return "0" }
  if amount < 0.005 { return "<0.01" }
  format_number(amount, max(places, if amount < 1.0 { 2 } else if amount < 10.0 { 1 } else { 0 }))
}

// With commas and a true minus sign.
pub fn format_number(number: F64, places: Int) -> Text {
  rounded = number.round_to(places)
  sign = if rounded < 0.0 { "−" } else { "" }
  digits = rounded.abs().to_fixed(places)
  (_, fraction) = digits.cut('.')
  whole = rounded.abs().to_int_clamped().with_commas()
  if fraction is some(decimals) { "{sign}{whole}.{decimals}" } else { "{sign}{whole}" }
}
