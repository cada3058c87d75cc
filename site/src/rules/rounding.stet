// The nearest whole number, with a half rounded up.
pub fn rounded_quotient(dividend: Int, divisor: Int) -> Int {
  require divisor > 0
  claim -divisor < 2 * (result * divisor - dividend) <= divisor

  (2 * dividend + divisor).floor_div(2 * divisor)
}
