// What a year costs to run, for a design and for what it's compared with.
import ../rules/capacity { resized }
import ../rules/plant { ChillerCapacity, Design, Plant, ServerHeat }
import ../rules/running_cost { Efficiency, Prices }
import ../rules/weather { Weather }
import ./survey { Demand, HourResult, capacity_in_each_hour, survey }

// All that the bill knows of a design, which leaves out its chiller's capacity. An hour that can't
// be priced has no demand.
pub data Run { demands: List<Demand?>, efficiency: Efficiency }

pub fn run_of(results: [HourResult], efficiency: Efficiency) -> Run {
  Run { demands: results.map(hour => hour.demand), efficiency }
}

// One column of the bill. Electricity is in kilowatt-hours, and water in liters.
pub data Charge { chiller: F64, fans: F64, water: F64, cost: F64 }

// `alone` is for chillers alone.
pub data Bill { hours: Int, current: Charge, alone: Charge, kept: Charge? }

// This is none if no hour can be priced.
pub fn bill_for(current: Run, kept: Run?, heat: ServerHeat, prices: Prices) -> Bill? {
  spec other = kept else current
  spec shared = shared_hours(current.demands, other.demands)
  claim (result is none) == shared.is_empty()

  // Every column is for the same hours, which are those that both designs can price.
  claim if result is some(bill) {
    bill.hours == shared.size
      and adds_up(bill.current, shared.map(hour => hour.0), current.efficiency, prices)
      and adds_up(bill.alone, shared.map(hour => sealed(hour.0, heat)), current.efficiency, prices)
      and (bill.kept is none) == (kept is none)
  }

  claim if result?.kept is some(charge) {
    adds_up(charge, shared.map(hour => hour.1), other.efficiency, prices)
  }

  priced = pair_up(current.demands, kept?.demands else current.demands)
  if priced.is_empty() { return none }
  Bill {
    hours: priced.size,
    current: charge_for(priced.map(hour => hour.0), current.efficiency, prices),
    alone: charge_for(priced.map(hour => sealed(hour.0, heat)), current.efficiency, prices),
    kept: kept.map(run => charge_for(priced.map(hour => hour.1), run.efficiency, prices)),
  }
}

// The hours that both designs can price.
fn pair_up(first: [Demand?], second: [Demand?]) -> List<(Demand, Demand)> {
  require first.size == second.size
  claim identical(result, shared_hours(first, second))

  var pairs = List<(Demand, Demand)>()
  for at in 0..first.size {
    if (first[at], second[at]) is (some(one), some(other)) { pairs.push((one, other)) }
  }

  pairs
}

// The same hour in a sealed room, whose chiller takes all the servers' heat.
fn sealed(demand: Demand, heat: ServerHeat) -> Demand {
  Demand { ..demand, load: F64(heat), water: 0.0 }
}

fn charge_for(hours: [Demand], efficiency: Efficiency, prices: Prices) -> Charge {
  claim adds_up(result, hours, efficiency, prices)

  chiller = hours.sum(hour => efficiency.chiller_draw(hour.load, hour.outdoors))
  fans = hours.sum(hour => efficiency.fan_draw(hour.airflow))
  water = hours.sum(hour => efficiency.water_bought(hour.water))
  Charge { chiller, fans, water, cost: prices.cost(chiller + fans, water) }
}

// The rest of this file is for the claims.

spec fn shared_hours(first: [Demand?], second: [Demand?]) -> [(Demand, Demand)] {
  range_list(0, first.size).flat_map(at => {
    if first[at] is some(one) and second.get(at) is some(some(other)) { [(one, other)] } else { [] }
  })
}

spec fn adds_up(charge: Charge, hours: [Demand], efficiency: Efficiency, prices: Prices) -> Bool {
  identical(charge.chiller, hours.sum(hour => efficiency.chiller_draw(hour.load, hour.outdoors)))
    and identical(charge.fans, hours.sum(hour => efficiency.fan_draw(hour.airflow)))
    and identical(charge.water, hours.sum(hour => efficiency.water_bought(hour.water)))
    and identical(charge.cost, prices.cost(charge.chiller + charge.fans, charge.water))
}

// A run is all that `bill_for` gets of the current design's plant, or of the kept one's.
pub proof fn capacity_changes_no_cost(
  design: Design,
  capacity: ChillerCapacity,
  hours: [Weather],
  efficiency: Efficiency,
) {
  claim identical(
    run_of(survey(Plant(resized(design, capacity)), hours), efficiency),
    run_of(survey(Plant(design), hours), efficiency),
  )

  capacity_in_each_hour(design, capacity, hours)
}
