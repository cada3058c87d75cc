test "whatever the dials are turned to reads back" (
  turns: List<(Dial, u16)>,
  has_evaporator: Bool,
) {
  var scenario = Scenario {}
  scenario.design.has_evaporator = has_evaporator
  for (dial, amount) in turns {
    expect scenario.turn(dial, dial.least + (dial.most - dial.least) * Int(amount) / 65_535)
  }

  expect read(write(scenario)) == scenario
}

test "only what has changed is written" {
  var scenario = Scenario {}
  expect write(scenario) == ""
  expect scenario.turn(:dew_point, -55) and scenario.turn(:heat, 2000)
  expect write(scenario) == "heat.2000~dew_point.-55"
}

expect read(each("heat", "heat.", "heat.0", "heat.5~color.3", "rise.1e3")) is none
