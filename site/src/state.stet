// What has been entered, and what follows from it.
import ./rules/air { Air }
import ./rules/figures { figures_for }
import ./rules/kept { Kept, swap }
import ./rules/limits { Limits }
import ./rules/operation { operate }
import ./rules/plant { Plant }
import ./rules/scenario { Dial, Scenario }
import ./rules/units { Quantity, System, Unit }
import ./rules/weather { Weather }

pub var scenario = Scenario {}
pub var kept: Kept? = none
pub var system = System.metric

// The dials whose fields are showing a refusal.
pub var refused = Set<Dial>()

// An Undo is for the design that was current when it was offered, so each swap withdraws it.
pub var swaps = 0

// These stand between the scenario and the year, so that a change of weather doesn't run it again.
pub live design = @scenario.design
pub live efficiency = @scenario.efficiency
pub live prices = @scenario.prices
pub live plant = Plant(@design)
pub live operation = operate(@plant, @scenario.weather)
pub live figures = figures_for(@operation, @design)

// The kept design shares the current weather, pressure and prices.
pub live kept_scenario = @kept?.put_in(@scenario)
pub live kept_design = @kept_scenario?.design
pub live kept_efficiency = @kept_scenario?.efficiency

pub fn unit(quantity: Quantity) -> Unit { quantity.unit(@system) }

pub fn set_system(system: System) { @system = system }

pub fn set_scenario(scenario: Scenario) { @scenario = scenario }

pub fn reset() { (@scenario, @refused) = (Scenario {}, Set()) }

pub fn set_refused(dial: Dial, is_refused: Bool) {
  if is_refused { _ = @refused.add(dial) } else { _ = @refused.swap_remove(dial) }
}

pub fn set_kept(kept: Kept?) { @kept = kept }

pub fn swap_designs() {
  if edit @kept is some(other) { swap(edit @scenario, edit other) }
  @swaps += 1
}

// Returns false if the value is out of the dial's range.
pub fn turn(dial: Dial, value: Int) -> Bool { @scenario.turn(dial, value) }

pub fn set_limits(limits: Limits) { @scenario.design.limits = limits }

pub fn set_evaporator(has_evaporator: Bool) { @scenario.design.has_evaporator = has_evaporator }

pub fn set_weather(weather: Weather) { @scenario.weather = weather }

// Makes this air the weather, or the nearest that can be entered.
pub fn set_air(air: Air) {
  temperature = air.temperature.clamp(Dial.temperature.least, Dial.temperature.most)
  moisture = min(air.moisture, Dial.moisture.most)
  @scenario.weather = Weather { temperature, humidity: :moisture(moisture) }
}
