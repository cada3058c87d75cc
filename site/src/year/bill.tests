import ../rules/limits { Guideline }

fn demand(outdoors: Int, kilowatts: Int, liters: F64) -> Demand? {
  Demand { outdoors, load: F64(kilowatts), water: liters, airflow: 70.0 }
}

const usual = Efficiency {}

test "each hour has its own COP, and one with no demand is left out of both columns" {
  // The chiller draws 100 kW and 200 kW, and would draw 200 kW and 400 kW alone.
  run = Run { demands: [demand(50, 600, 1500.0), none, demand(400, 600, 0.0)], efficiency: usual }
  expect bill_for(run, none, 1200, Prices { electricity: 500, water: 3000 }) == Bill {
    hours: 2,
    current: Charge {
      chiller: 300.0,
      fans: 140.0,
      water: 2000.0,
      peak: 270.0,
      demand_charge: 0.0,
      cost: 226.0,
    },
    alone: Charge {
      chiller: 600.0,
      fans: 140.0,
      water: 0.0,
      peak: 470.0,
      demand_charge: 0.0,
      cost: 370.0,
    },
    kept: none,
  }
}

test "with no hour to price, there's no bill" {
  run = Run { demands: List.filled(each(0, 3), none), efficiency: usual }
  expect bill_for(run, none, 1000, Prices {}) is none
}

test "an hour that either design can't price is left out of all three columns" {
  current = Run { demands: [demand(50, 9, 9.0), none, demand(50, 600, 1500.0)], efficiency: usual }
  kept = Run {
    demands: [none, demand(50, 9, 9.0), demand(50, 100, 500.0)],
    efficiency: Efficiency { cool_cop: 20, hot_cop: 20, fan_power: 200, cycles: 20 },
  }

  expect bill_for(current, kept, 1200, Prices { electricity: 500, water: 3000 }) == Bill {
    hours: 1,
    current: Charge {
      chiller: 100.0,
      fans: 70.0,
      water: 2000.0,
      peak: 170.0,
      demand_charge: 0.0,
      cost: 91.0,
    },
    alone: Charge {
      chiller: 200.0,
      fans: 70.0,
      water: 0.0,
      peak: 270.0,
      demand_charge: 0.0,
      cost: 135.0,
    },
    kept: Charge {
      chiller: 50.0,
      fans: 140.0,
      water: 1000.0,
      peak: 190.0,
      demand_charge: 0.0,
      cost: 98.0,
    },
  }
}

test "nor is there a bill for two designs with no hour in common" {
  current = Run { demands: [demand(50, 9, 9.0), none], efficiency: usual }
  kept = Run { demands: [none, demand(50, 9, 9.0)], efficiency: usual }
  expect bill_for(current, kept, 1000, Prices {}) is none
}

test "a peak is one hour's chiller and fans together, and each column has its own hour" {
  // The chiller is busiest in the first hour and the fans in the second, but the third draws most.
  run = Run {
    demands: [
      Demand { outdoors: 50, load: 600.0, water: 0.0, airflow: 10.0 },
      Demand { outdoors: 400, load: 0.0, water: 0.0, airflow: 90.0 },
      Demand { outdoors: 50, load: 480.0, water: 0.0, airflow: 70.0 },
    ],
    efficiency: usual,
  }

  bill = bill_for(run, none, 1200, Prices {}) else panic("it has hours")
  expect bill.current.peak == 150.0 and bill.alone.peak == 490.0
}

// A year in which only these hours can be priced, each with its chiller's load.
fn run_with(loads: [(Int, Int)]) -> Run {
  var demands: List<Demand?> = List.filled(hours_in_year, none)
  for (hour, kilowatts) in loads { demands[hour] = demand(50, kilowatts, 0.0) }
  Run { demands, efficiency: usual }
}

// The current design's, that of chillers alone and the kept one's, at 1 for a kilowatt.
fn demand_charges(current: Run, kept: Run) -> List<F64?> {
  bill = bill_for(current, kept, 1200, Prices { demand: 100 }) else panic("it has hours")
  [bill.current.demand_charge, bill.alone.demand_charge, bill.kept?.demand_charge]
}

test "a month is charged once, from its first hour to its last, however many are left out" {
  // The chiller draws 100 kW or 200 kW, and the fans 70 kW.
  var first = 0
  for days in [31, 28, 31, 30, 31, 30, 31, 31, 30, 31, 30, 31] {
    last = first + 24 * days - 1
    within = run_with([(first, 600), (last, 1200)])
    expect demand_charges(within, within) == [270.0, 270.0, 270.0]
    across = run_with([(last, 600), ((last + 1) % hours_in_year, 1200)])
    expect demand_charges(across, across) == [440.0, 540.0, 440.0]
    first = last + 1
  }
}

test "an hour that either design can't price sets no peak in any column" {
  current = run_with([(0, 6000), (1, 600), (4000, 6000)])
  kept = run_with([(1, 60), (2, 6000), (8000, 6000)])
  expect demand_charges(current, kept) == [170.0, 270.0, 80.0]
}

// Generated limits mostly conflict, so the design takes a guideline's.
test "with no demand price, any design costs just what its electricity and water do" (
  given: Design,
  guideline: Guideline,
  hours: List<Weather>,
  efficiency: Efficiency,
  prices: Prices,
) {
  design = Design { ..given, limits: guideline.limits() }
  run = run_of(survey(Plant(design), hours), efficiency)
  bill = bill_for(run, run, design.heat, Prices { ..prices, demand: 0 }) else return
  for charge in [bill.current, bill.alone, bill.kept else panic("one is kept")] {
    expect charge.demand_charge == 0.0
    expect charge.cost == prices.usage_cost(charge.chiller + charge.fans, charge.water)
  }
}
