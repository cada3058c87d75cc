test "whatever the dials are turned to reads back" (
  turns: List<(Dial, u16)>,
  has_evaporator: Bool,
) {
  var scenario = Scenario {}
  scenario.design.has_evaporator = has_evaporator
  for (dial, amount) in turns {
    expect scenario.turn(dial, dial.least + (dial.most - dial.least) * Int(amount) / 65_535)
  }

  expect read(write(scenario)) == Opened { scenario }
}

test "so does any kept design, beside any other" (scenario: Scenario, other: Scenario?) {
  // Generated weather may be wetter than a dial takes, and the test above covers the weather.
  current = Scenario { ..scenario, weather: Scenario {}.weather }
  kept = other.map(it => Kept(it))
  expect read(write(current, kept: kept)) == Opened { scenario: current, kept }
}

test "a kept design is written even if it's the usual one" {
  var scenario = Scenario {}
  expect write(scenario, kept: Kept(scenario)) == "kept"
  expect scenario.turn(:cycles, 25) and scenario.turn(:pressure, 90_000)
  expect write(scenario, kept: Kept(scenario)) == "pressure.90000~cycles.25~kept~cycles.25"
}

test "only what has changed is written" {
  var scenario = Scenario {}
  expect write(scenario) == ""
  expect scenario.turn(:dew_point, -55) and scenario.turn(:heat, 2000)
  expect write(scenario) == "heat.2000~dew_point.-55"
}

fn humidities_in(text: Str) -> (Int, Int, Bool) {
  Opened { scenario, kept: _, is_humidity_widened } = read(text) else panic("it opens")
  limits = scenario.design.limits
  (limits.lowest_humidity, limits.highest_humidity, is_humidity_widened)
}

test "a narrow range of humidity keeps its highest, in whichever order it's given" {
  for (text, expected) in [
    ("highest_humidity.450~lowest_humidity.450", (440, 450, true)),
    ("lowest_humidity.500~highest_humidity.400", (390, 400, true)),
    ("highest_humidity.400~lowest_humidity.500", (490, 500, true)),
    ("lowest_humidity.591", (590, 600, true)),
    ("lowest_humidity.590", (590, 600, false)),
    ("lowest_humidity.700", (690, 700, true)),
    ("lowest_humidity.700~highest_humidity.800", (700, 800, false)),
    ("lowest_humidity.945~highest_humidity.950", (940, 950, true)),
    ("lowest_humidity.5~highest_humidity.9", (0, 10, true)),
    ("highest_humidity.10", (0, 10, false)),
  ] {
    expect humidities_in(text) == expected
  }
}

test "any two limits on humidity open, and are changed only if they're under a point apart" {
  for highest in 0..=950 {
    for lowest in max(0, highest - 12)..=highest {
      expected = if highest - lowest >= 10 {
        (lowest, highest, false)
      } else if highest < 10 {
        (0, 10, true)
      } else {
        (highest - 10, highest, true)
      }

      expect humidities_in("lowest_humidity.{lowest}~highest_humidity.{highest}") == expected
    }
  }
}

expect read("{each("lowest", "highest")}_humidity.{each(-1, 951)}") is none
expect read(each("heat", "heat.", "heat.0", "heat.5~color.3", "rise.1e3")) is none

expect read("kept~{each("kept", "heat.0", "pressure.90000", "water_price.1", "moisture.5")}")
  is none

expect read("kept~demand_price.1") is none
expect read("kept~lowest_humidity.595")?.is_humidity_widened == true
