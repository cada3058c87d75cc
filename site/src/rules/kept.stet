// A design that's kept, to compare with the current one.
import ./air { sea_level }
import ./plant { Design }
import ./running_cost { Efficiency }
import ./scenario { Dial, Scenario }

// The pressure is only a placeholder, and `put_in` is the one way to get the design back.
pub type Kept { design: Design, efficiency: Efficiency }
  claim @design.pressure == sea_level

pub fn Kept.new(scenario: Scenario) -> Kept {
  Kept {
    design: Design { ..scenario.design, pressure: sea_level },
    efficiency: scenario.efficiency,
  }
}

// This design, with the scenario's weather, pressure and prices.
pub fn Kept.put_in(self, scenario: Scenario) -> Scenario {
  claim Kept(result) == self
  claim result.weather == scenario.weather and result.prices == scenario.prices
  claim result.design.pressure == scenario.design.pressure

  design = Design { ..@design, pressure: scenario.design.pressure }
  Scenario { ..scenario, design, efficiency: @efficiency }
}

pub fn swap(edit current: Scenario, edit kept: Kept) {
  claim Kept(current) == old kept and kept == Kept(old current)

  // Nothing is lost, since swapping again would bring it all back.
  claim kept.put_in(current) == old current

  (current, kept) = (kept.put_in(current), Kept(current))
}

pub fn is_kept(dial: Dial) -> Bool {
  not dial.measures_humidity()
    and dial is not :temperature | :pressure | :electricity_price | :water_price | :demand_price
}

// The evaporator has no dial, so it isn't among these.
pub fn dials_that_differ(one: Scenario, other: Scenario) -> List<Dial> {
  // Two designs are never called the same unless they are.
  claim (result.is_empty() and one.design.has_evaporator == other.design.has_evaporator)
    == (Kept(one) == Kept(other))
  claim every dial: Dial {
    result.has(dial) == (is_kept(dial) and one.reading(dial) != other.reading(dial))
  }

  Dial.all.filter(dial => is_kept(dial) and one.reading(dial) != other.reading(dial))
}
