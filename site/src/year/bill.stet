// What a year costs to run, for a design and for what it's compared with.
import ../rules/capacity { resized }
import ../rules/plant { ChillerCapacity, Design, Plant, ServerHeat }
import ../rules/running_cost { DemandPrice, Efficiency, Prices }
import ../rules/weather { Weather }
import ./calendar { Month, date_of, hours_in_year }
import ./survey { Demand, HourResult, capacity_in_each_hour, survey }

// All that the bill knows of a design, which leaves out its chiller's capacity. The demands start
// with the year's first hour, and an hour that can't be priced has none.
pub data Run { demands: List<Demand?>, efficiency: Efficiency }

pub fn run_of(results: [HourResult], efficiency: Efficiency) -> Run {
  Run { demands: results.map(hour => hour.demand), efficiency }
}

// An hour carries its month, since its place in a list says nothing once others are left out.
data PricedHour { month: Month, demand: Demand }

// One column of the bill. Electricity is in kilowatt-hours, water in liters and the peak in
// kilowatts.
pub data Charge { chiller: F64, fans: F64, water: F64, peak: F64, demand_charge: F64, cost: F64 }

// `alone` is for chillers alone.
pub data Bill { hours: Int, current: Charge, alone: Charge, kept: Charge? }

// This is none if no hour can be priced.
pub fn bill_for(current: Run, kept: Run?, heat: ServerHeat, prices: Prices) -> Bill? {
  require (kept else current).demands.size == current.demands.size <= hours_in_year
  spec other = kept else current
  spec shared = shared_hours(current.demands, other.demands)
  claim never panics
  claim terminates
  claim (result is none) == shared.is_empty()

  // Every column is for the same hours, which are those that both designs can price.
  claim if result is some(bill) {
    bill.hours == shared.size
      and adds_up(bill.current, shared.map(hour => hour.0), current.efficiency, prices)
      and adds_up(bill.alone, shared.map(hour => sealed(hour.0, heat)), current.efficiency, prices)
      and (bill.kept is none) == (kept is none)
  }

  claim if result?.kept is some(charge) {
    adds_up(charge, shared.map(hour => hour.1), other.efficiency, prices)
  }

  priced = pair_up(current.demands, kept?.demands else current.demands)
  if priced.is_empty() { return none }
  Bill {
    hours: priced.size,
    current: charge_for(priced.map(hour => hour.0), current.efficiency, prices),
    alone: charge_for(priced.map(hour => sealed(hour.0, heat)), current.efficiency, prices),
    kept: kept.map(run => charge_for(priced.map(hour => hour.1), run.efficiency, prices)),
  }
}

// The hours that both designs can price.
fn pair_up(first: [Demand?], second: [Demand?]) -> List<(PricedHour, PricedHour)> {
  require first.size == second.size <= hours_in_year
  claim identical(result, shared_hours(first, second))

  var pairs = List<(PricedHour, PricedHour)>()
  for at in 0..first.size {
    if (first[at], second[at]) is (some(one), some(other)) {
      (month, _) = date_of(at)
      pairs.push((PricedHour { month, demand: one }, PricedHour { month, demand: other }))
    }
  }

  pairs
}

// The same hour in a sealed room, whose chiller takes all the servers' heat.
fn sealed(hour: PricedHour, heat: ServerHeat) -> PricedHour {
  PricedHour { ..hour, demand: Demand { ..hour.demand, load: F64(heat), water: 0.0 } }
}

fn charge_for(hours: [PricedHour], efficiency: Efficiency, prices: Prices) -> Charge {
  claim adds_up(result, hours, efficiency, prices)

  chiller = hours.sum(hour => efficiency.chiller_draw(hour.demand.load, hour.demand.outdoors))
  fans = hours.sum(hour => efficiency.fan_draw(hour.demand.airflow))
  water = hours.sum(hour => efficiency.water_bought(hour.demand.water))
  peaks = monthly_peaks(hours, efficiency)
  peak = peaks.max() else panic("a year has months")
  demand_charge = prices.demand_charge(peaks.sum())
  cost = prices.usage_cost(chiller + fans, water) + demand_charge
  Charge { chiller, fans, water, peak, demand_charge, cost }
}

// Each month's highest draw, from January on. It's 0 for a month with no hour to price.
fn monthly_peaks(hours: [PricedHour], efficiency: Efficiency) -> List<F64> {
  claim result.size == 12
  claim every hour in hours {
    not (draw(hour.demand, efficiency) > result[Int(hour.month)])
  }

  // No month is charged for more than was drawn in one of its own hours.
  claim every month: Month {
    result[Int(month)] == 0.0 or any hour in hours {
      hour.month == month and draw(hour.demand, efficiency) == result[Int(month)]
    }
  }

  var peaks = List.filled(Month.all.size, 0.0)
  for hour in hours {
    (month, kilowatts) = (Int(hour.month), draw(hour.demand, efficiency))
    if kilowatts > peaks[month] { peaks[month] = kilowatts }
  }

  peaks
}

// The servers' own power isn't counted.
fn draw(demand: Demand, efficiency: Efficiency) -> F64 {
  efficiency.chiller_draw(demand.load, demand.outdoors) + efficiency.fan_draw(demand.airflow)
}

// The rest of this file is for the claims.

spec fn shared_hours(first: [Demand?], second: [Demand?]) -> [(PricedHour, PricedHour)] {
  require first.size <= hours_in_year

  range_list(0, first.size).flat_map(at => {
    if first[at] is some(one) and second.get(at) is some(some(other)) {
      month = date_of(at).0
      [(PricedHour { month, demand: one }, PricedHour { month, demand: other })]
    } else {
      []
    }
  })
}

spec fn adds_up(
  charge: Charge,
  hours: [PricedHour],
  efficiency: Efficiency,
  prices: Prices,
) -> Bool {
  chiller = hours.sum(hour => efficiency.chiller_draw(hour.demand.load, hour.demand.outdoors))
  peaks = monthly_peaks(hours, efficiency)
  identical(charge.chiller, chiller)
    and identical(charge.fans, hours.sum(hour => efficiency.fan_draw(hour.demand.airflow)))
    and identical(charge.water, hours.sum(hour => efficiency.water_bought(hour.demand.water)))
    and peaks.has(charge.peak)
    and peaks.all(peak => peak <= charge.peak)
    and identical(charge.demand_charge, prices.demand_charge(peaks.sum()))
    and identical(
      charge.cost,
      prices.usage_cost(charge.chiller + charge.fans, charge.water) + charge.demand_charge,
    )
}

// A run is all that `bill_for` gets of the current design's plant, or of the kept one's.
pub proof fn capacity_changes_no_cost(
  design: Design,
  capacity: ChillerCapacity,
  hours: [Weather],
  efficiency: Efficiency,
) {
  claim identical(
    run_of(survey(Plant(resized(design, capacity)), hours), efficiency),
    run_of(survey(Plant(design), hours), efficiency),
  )

  capacity_in_each_hour(design, capacity, hours)
}

// In every column, the demand price changes only the demand charge and the total cost.
pub proof fn demand_price_changes_only_costs(
  current: Run,
  kept: Run?,
  heat: ServerHeat,
  prices: Prices,
  demand: DemandPrice,
) {
  require (kept else current).demands.size == current.demands.size <= hours_in_year

  spec before = bill_for(current, kept, heat, prices)
  spec after = bill_for(current, kept, heat, Prices { ..prices, demand })
  claim identical(after.map(bill => bill.hours), before.map(bill => bill.hours))
  claim identical(usage(after?.current), usage(before?.current))
  claim identical(usage(after?.alone), usage(before?.alone))
  claim identical(usage(after?.kept), usage(before?.kept))
}

spec fn usage(column: Charge?) -> Charge? {
  column.map(charge => Charge { ..charge, demand_charge: 0.0, cost: 0.0 })
}
