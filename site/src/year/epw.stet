// Reads an EnergyPlus weather file, which is how a site's typical year is usually published.
import ../rules/air { Pressure, Temperature }
import ../rules/weather { OutdoorTemperature, Weather }
import ./calendar { date_of, hours_in_year }

// `pressure` is the year's mean, if the file has any readings of it.
pub data Site { name: Text, hours: List<Weather>, pressure: Pressure? }

pub type Problem = not_epw | unreadable(line: Int) | out_of_order(line: Int) | too_short(hours: Int)

pub fn Problem.message(self) -> Text {
  match self {
    :not_epw => "It isn't an EPW weather file."
    :unreadable(line) =>
      "Line {line} has a temperature or dew point that's missing or out of range."
    :out_of_order(line) => "Line {line} isn't the next hour of a year that starts on 1 January."
    :too_short(hours) => "It has only {hours.with_commas()} of the year's 8,760 hours."
  }
}

const header_lines = 8

// A leap day is left out, so that every year has the same calendar.
pub fn read_site(text: Str) -> Site {
  claim if succeeds { result.hours.size == hours_in_year }

  lines = text.lines()
  name = site_name(lines.first() else "") else fail Problem.not_epw
  var hours = List<Weather>(), pressures = List<Int>()
  for at, line in lines {
    if at < header_lines or line.is_blank() { continue }
    cells = line.split(',').list().map(cell => cell.trim())
    [_, month, day, hour, _, _, temperature, dew_point, _, pressure, ..] =
      cells else fail Problem.unreadable(at + 1)
    time = (month.to_int() else 0, day.to_int() else 0, hour.to_int() else 0)
    if time is (2, 29, _) { continue }
    if time != time_in_file(hours.size) { fail Problem.out_of_order(at + 1) }
    hours.push(read_weather(temperature, dew_point) else fail Problem.unreadable(at + 1))
    if read_pressure(pressure) is some(pascals) { pressures.push(pascals) }
  }

  if hours.size != hours_in_year { fail Problem.too_short(hours.size) }
  mean = if pressures.is_empty() { none } else { Pressure.of(pressures.sum() / pressures.size) }
  Site { name, hours, pressure: mean }
}

fn site_name(first_line: Str) -> Text? {
  location = try (first_line.strip_prefix("\u{feff}") else first_line).strip_prefix("LOCATION,")
  (city, _) = location.cut(',')
  if city.is_blank() { "Unnamed site" } else { city.trim().first_bytes(60) }
}

// The file counts months, days and hours from 1. This is none once the year is over.
fn time_in_file(hour: Int) -> (Int, Int, Int)? {
  if hour >= hours_in_year { return none }
  (month, day) = date_of(hour)
  (Int(month) + 1, day, hour % 24 + 1)
}

// The format writes 99.9 for a missing reading, which is out of range.
fn read_weather(temperature: Str, dew_point: Str) -> Weather? {
  dew = try Temperature.of(try read_tenths(dew_point))
  if dew > 600 { return none }
  Weather {
    temperature: try OutdoorTemperature.of(try read_tenths(temperature)),
    humidity: :dew_point(dew),
  }
}

fn read_tenths(cell: Str) -> Int? { (10.0 * (try cell.to_float())).round().to_int() }

fn read_pressure(cell: Str) -> Pressure? { Pressure.of(try (try cell.to_float()).to_int()) }
