fn demand(outdoors: Int, kilowatts: Int, liters: F64) -> Demand? {
  Demand { outdoors, load: F64(kilowatts), water: liters, airflow: 70.0 }
}

const usual = Efficiency {}

test "each hour has its own COP, and one with no demand is left out of both columns" {
  // The chiller draws 100 kW and 200 kW, and would draw 200 kW and 400 kW alone.
  run = Run { demands: [demand(50, 600, 1500.0), none, demand(400, 600, 0.0)], efficiency: usual }
  expect bill_for(run, none, 1200, Prices { electricity: 500, water: 3000 }) == Bill {
    hours: 2,
    current: Charge { chiller: 300.0, fans: 140.0, water: 2000.0, peak: 270.0, cost: 226.0 },
    alone: Charge { chiller: 600.0, fans: 140.0, water: 0.0, peak: 470.0, cost: 370.0 },
    kept: none,
  }
}

test "with no hour to price, there's no bill" {
  run = Run { demands: List.filled(each(0, 3), none), efficiency: usual }
  expect bill_for(run, none, 1000, Prices {}) is none
}

test "an hour that either design can't price is left out of all three columns" {
  current = Run { demands: [demand(50, 9, 9.0), none, demand(50, 600, 1500.0)], efficiency: usual }
  kept = Run {
    demands: [none, demand(50, 9, 9.0), demand(50, 100, 500.0)],
    efficiency: Efficiency { cool_cop: 20, hot_cop: 20, fan_power: 200, cycles: 20 },
  }

  expect bill_for(current, kept, 1200, Prices { electricity: 500, water: 3000 }) == Bill {
    hours: 1,
    current: Charge { chiller: 100.0, fans: 70.0, water: 2000.0, peak: 170.0, cost: 91.0 },
    alone: Charge { chiller: 200.0, fans: 70.0, water: 0.0, peak: 270.0, cost: 135.0 },
    kept: Charge { chiller: 50.0, fans: 140.0, water: 1000.0, peak: 190.0, cost: 98.0 },
  }
}

test "nor is there a bill for two designs with no hour in common" {
  current = Run { demands: [demand(50, 9, 9.0), none], efficiency: usual }
  kept = Run { demands: [none, demand(50, 9, 9.0)], efficiency: usual }
  expect bill_for(current, kept, 1000, Prices {}) is none
}

test "a peak is one hour's chiller and fans together, and each column has its own hour" {
  // The chiller is busiest in the first hour and the fans in the second, but the third draws most.
  run = Run {
    demands: [
      Demand { outdoors: 50, load: 600.0, water: 0.0, airflow: 10.0 },
      Demand { outdoors: 400, load: 0.0, water: 0.0, airflow: 90.0 },
      Demand { outdoors: 50, load: 480.0, water: 0.0, airflow: 70.0 },
    ],
    efficiency: usual,
  }

  bill = bill_for(run, none, 1200, Prices {}) else panic("it has hours")
  expect bill.current.peak == 150.0 and bill.alone.peak == 490.0
}
