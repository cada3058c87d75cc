// Writes a scenario for the page's address, as in "temperature.315~heat.2000", and reads it back.
import ./scenario { Dial, Scenario }

const no_evaporator = "no_evaporator"

// Whatever is at its default is left out.
pub fn write(scenario: Scenario) -> Text {
  usual = Scenario {}
  var parts = List<Text>()
  for dial in Dial.all {
    if dial.measures_humidity() { continue }
    value = scenario.reading(dial) else continue
    if usual.reading(dial) != value { parts.push("{dial.name}.{value}") }
  }

  (given, humidity) = scenario.given_humidity()
  if scenario.weather.humidity != usual.weather.humidity { parts.push("{given.name}.{humidity}") }
  if not scenario.design.has_evaporator { parts.push(no_evaporator) }
  parts.join("~")
}

// This is none if any part is damaged, since half of a design would give a misleading answer.
pub fn read(text: Str) -> Scenario? {
  var scenario = Scenario {}
  for part in text.split('~') {
    if part == no_evaporator {
      scenario.design.has_evaporator = false
    } else if not part.is_empty() {
      (name, value) = part.cut('.')
      if not scenario.turn(try Dial.from_name(name), try (try value).to_int()) { return none }
    }
  }

  scenario
}
