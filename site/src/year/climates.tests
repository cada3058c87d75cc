// The total of the temperatures at one time of day, over thirty days.
fn month_total(hours: [Weather], first_day: Int, hour: Int) -> Int {
  List.filled_by(30, day => Int(hours[24 * (first_day + day) + hour].temperature)).sum()
}

test "each climate has a full year with its own mean, and summer afternoons are its warmest" {
  climate = each(Climate.all)
  hours = climate.hours()
  expect hours.size == 8760
  expect (F64(hours.sum(hour => Int(hour.temperature))) / 87_600.0).is_near(climate.mean, 1.0)

  july = month_total(hours, 181, 15)
  expect july > month_total(hours, 181, 3) and july > month_total(hours, 0, 15)
}
