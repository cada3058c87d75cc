// What it takes to run the plant, and what that costs. None of this is in a Design, so none of it
// can change how the plant runs.
import ./air { Temperature }

// The heat that a chiller removes for each unit of electricity, in tenths.
pub type Cop = Int where 10 <= it <= 150

// In tens of watts, for each cubic meter a second.
pub type FanPower = Int where 0 <= it <= 500

// How many times saltier the evaporator's water gets before it's bled off, in tenths.
pub type Cycles = Int where 20 <= it <= 100

// In thousandths, for a kilowatt-hour and for a cubic meter. Money has no currency.
pub type ElectricityPrice = Int where 0 <= it <= 1_000_000
pub type WaterPrice = Int where 0 <= it <= 10_000_000

// In hundredths, for each kilowatt of a month's highest draw.
pub type DemandPrice = Int where 0 <= it <= 10_000_000

// The outdoor temperatures at which the two COPs are given.
pub const cool_rating = 100
pub const hot_rating = 350

pub data Efficiency {
  cool_cop: Cop = 60,
  hot_cop: Cop = 30,
  fan_power: FanPower = 100,
  cycles: Cycles = 40,
}

// In 2,500ths, which makes it exact at every tenth of a degree.
fn Efficiency.cop(self, outdoors: Temperature) -> Int {
  spec cool = 250 * @cool_cop
  spec hot = 250 * @hot_cop
  claim if outdoors <= 100 { result == cool }
  claim if outdoors >= 350 { result == hot }
  claim if 100 <= outdoors <= 350 { (result - cool) * 250 == (hot - cool) * (outdoors - 100) }

  // No weather makes the chiller better or worse than both of the COPs that were given.
  claim min(cool, hot) <= result <= max(cool, hot)

  rated = outdoors.clamp(cool_rating, hot_rating)
  @cool_cop * (hot_rating - rated) + @hot_cop * (rated - cool_rating)
}

// This and the fans' are in kilowatts, and so in kilowatt-hours for an hour.
pub fn Efficiency.chiller_draw(self, load: F64, outdoors: Temperature) -> F64 {
  load / (F64(@cop(outdoors)) / 2500.0)
}

pub fn Efficiency.fan_draw(self, airflow: F64) -> F64 { airflow * F64(@fan_power) / 100.0 }

// What's bled off has to be bought too.
pub fn Efficiency.water_bought(self, evaporated: F64) -> F64 {
  evaporated * F64(@cycles) / F64(@cycles - 10)
}

pub data Prices {
  electricity: ElectricityPrice = 120,
  water: WaterPrice = 2000,
  demand: DemandPrice = 0,
}

pub fn Prices.usage_cost(self, kilowatt_hours: F64, liters: F64) -> F64 {
  (kilowatt_hours * F64(@electricity) + liters / 1000.0 * F64(@water)) / 1000.0
}

// `kilowatts` is the monthly peaks, added together.
pub fn Prices.demand_charge(self, kilowatts: F64) -> F64 {
  claim if @demand == 0 and kilowatts.is_finite() { result == 0.0 }

  kilowatts * F64(@demand) / 100.0
}
