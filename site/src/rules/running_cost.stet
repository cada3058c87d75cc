// What it takes to run the plant, and what that costs. None of this is in a Design, so none of it
// can change how the plant runs.

// The heat that a chiller removes for each unit of electricity, in tenths.
pub type Cop = Int where 10 <= it <= 150

// In tens of watts, for each cubic meter a second.
pub type FanPower = Int where 0 <= it <= 500

// How many times saltier the evaporator's water gets before it's bled off, in tenths.
pub type Cycles = Int where 20 <= it <= 100

// In thousandths, for a kilowatt-hour and for a cubic meter. Money has no currency.
pub type ElectricityPrice = Int where 0 <= it <= 1_000_000
pub type WaterPrice = Int where 0 <= it <= 10_000_000

// The outdoor temperatures at which the two COPs are given.
pub const cool_rating = 100
pub const hot_rating = 350

pub data Efficiency {
  cool_cop: Cop = 60,
  hot_cop: Cop = 30,
  fan_power: FanPower = 100,
  cycles: Cycles = 40,
}

pub data Prices { electricity: ElectricityPrice = 120, water: WaterPrice = 2000 }
