// What size of chiller a year needs, and why its other hours are unreachable.
import ../rules/obstacle { Reason }
import ./survey { HourResult }

// In whole kilowatts. It may be more than can be entered.
pub fn chiller_needed(results: [HourResult]) -> Int {
  claim result >= 0
  claim every hour in results { hour.least_capacity <= result }
  claim result == 0 or any hour in results { hour.least_capacity == result }

  var needed = 0
  for hour in results { needed = max(needed, hour.least_capacity) }
  needed
}

pub fn hours_lost_to(reason: Reason, results: [HourResult]) -> Int {
  results.count(hour => hour.reason == reason)
}
