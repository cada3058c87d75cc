// The hours of a year that has no leap day.

pub const days_in_year = 365
pub const hours_in_year = 24 * days_in_year

// Counted from midnight on the first of January.
pub type Hour = Int where 0 <= it < hours_in_year

pub table Month | label: Str  | days: Int {
  january       | "January"   | 31
  february      | "February"  | 28
  march         | "March"     | 31
  april         | "April"     | 30
  may           | "May"       | 31
  june          | "June"      | 30
  july          | "July"      | 31
  august        | "August"    | 31
  september     | "September" | 30
  october       | "October"   | 31
  november      | "November"  | 30
  december      | "December"  | 31
}

// The month, and the day of it.
pub fn date_of(hour: Hour) -> (Month, Int) {
  claim 1 <= result.1 <= result.0.days
  claim Month.all[..Int(result.0)].sum(month => month.days) + result.1 - 1 == hour / 24

  var days_left: Int = hour / 24
  for month in Month.all {
    if days_left < month.days { return (month, days_left + 1) }
    days_left -= month.days
  }

  panic("the months add up to a year")
}

pub fn describe_hour(hour: Hour) -> Text {
  (month, day) = date_of(hour)
  "{day} {month.label}, {(hour % 24).zero_pad(2)}:00"
}

expect describe_hour(0) == "1 January, 00:00"
expect describe_hour(59 * 24 + 7) == "1 March, 07:00"
expect describe_hour(8759) == "31 December, 23:00"
