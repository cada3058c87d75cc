// Writes a scenario for the page's address, as in "temperature.315~heat.2000", and reads it back.
// A kept design comes last, as in "heat.2000~kept~heat.3000".
import ./kept { Kept }
import ./limits { SupplyHumidity, least_humidity_range }
import ./scenario { Dial, Scenario }

const no_evaporator = "no_evaporator"
const kept_marker = "kept"

pub fn write(scenario: Scenario, kept: Kept? = none) -> Text {
  var parts = parts_of(scenario)
  if kept is some(design) {
    parts.push(kept_marker)
    parts.append(parts_of(design.put_in(Scenario {})))
  }

  parts.join("~")
}

// Whatever is at its default is left out.
fn parts_of(scenario: Scenario) -> List<Text> {
  usual = Scenario {}
  var parts = List<Text>()
  for dial in Dial.all {
    if dial.measures_humidity() { continue }
    value = scenario.reading(dial) else continue
    if usual.reading(dial) != value { parts.push("{dial.name}.{value}") }
  }

  (given, humidity) = scenario.given_humidity()
  if scenario.weather.humidity != usual.weather.humidity { parts.push("{given.name}.{humidity}") }
  if not scenario.design.has_evaporator { parts.push(no_evaporator) }
  parts
}

pub data Opened { scenario: Scenario, kept: Kept? = none, is_humidity_widened: Bool = false }

// This is none if any part is damaged, since half of a design would give a misleading answer.
pub fn read(text: Str) -> Opened? {
  parts = text.split('~').list()
  marker = parts.find(kept_marker) else return read_parts(parts)
  (current, other) = (try read_parts(parts[..marker]), try read_parts(parts[marker + 1..]))

  // A kept design has no weather, pressure or prices of its own.
  kept = Kept(other.scenario)
  if kept.put_in(Scenario {}) != other.scenario { return none }
  is_humidity_widened = current.is_humidity_widened or other.is_humidity_widened
  Opened { scenario: current.scenario, kept, is_humidity_widened }
}

fn read_parts(parts: [Str]) -> Opened? {
  var scenario = Scenario {}

  // Older links have limits on humidity that are closer than the dials allow, so those two are
  // gathered here, where they may meet.
  var lowest = scenario.design.limits.lowest_humidity
  var highest = scenario.design.limits.highest_humidity
  for part in parts {
    if part == no_evaporator {
      scenario.design.has_evaporator = false
    } else if not part.is_empty() {
      (name, digits) = part.cut('.')
      (dial, value) = (try Dial.from_name(name), try (try digits).to_int())
      if dial == :lowest_humidity {
        lowest = try SupplyHumidity.of(value)
        highest = max(highest, lowest)
      } else if dial == :highest_humidity {
        highest = try SupplyHumidity.of(value)
        lowest = min(lowest, highest)
      } else if not scenario.turn(dial, value) {
        return none
      }
    }
  }

  is_humidity_widened = highest - lowest < least_humidity_range
  if is_humidity_widened {
    highest = max(highest, least_humidity_range)
    lowest = highest - least_humidity_range
  }

  scenario.design.limits.set_humidities(lowest, highest)
  Opened { scenario, is_humidity_widened }
}
