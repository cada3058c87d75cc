fn demand(outdoors: Int, kilowatts: Int, liters: F64) -> Demand? {
  Demand { outdoors, load: F64(kilowatts), water: liters, airflow: 70.0 }
}

const usual = Efficiency {}

test "each hour has its own COP, and one with no demand is left out of both columns" {
  // The chiller draws 100 kW and 200 kW, and would draw 200 kW and 400 kW alone.
  run = Run { demands: [demand(50, 600, 1500.0), none, demand(400, 600, 0.0)], efficiency: usual }
  expect bill_for(run, 1200, Prices { electricity: 500, water: 3000 }) == Bill {
    hours: 2,
    current: Charge { chiller: 300.0, fans: 140.0, water: 2000.0, cost: 226.0 },
    alone: Charge { chiller: 600.0, fans: 140.0, water: 0.0, cost: 370.0 },
  }
}

test "with no hour to price, there's no bill" {
  run = Run { demands: List.filled(each(0, 3), none), efficiency: usual }
  expect bill_for(run, 1000, Prices {}) is none
}
