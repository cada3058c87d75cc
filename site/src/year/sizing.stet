// What size of chiller a year needs, and why its other hours are unreachable.
import ../rules/capacity { resized }
import ../rules/obstacle { Reason }
import ../rules/plant { ChillerCapacity, Design, Plant }
import ../rules/weather { Weather }
import ./survey { HourResult, capacity_in_each_hour, survey }

// In whole kilowatts. It may be more than can be entered.
pub fn chiller_needed(results: [HourResult]) -> Int {
  claim result >= 0
  claim every hour in results { hour.least_capacity <= result }
  claim result == 0 or any hour in results { hour.least_capacity == result }

  var needed = 0
  for hour in results { needed = max(needed, hour.least_capacity) }
  needed
}

pub fn hours_lost_to(reason: Reason, results: [HourResult]) -> Int {
  results.count(hour => hour.reason == reason)
}

// With the chiller needed, no hour is lost for want of capacity, and with any less, some hour is.
// Entering it doesn't change what's needed.
pub proof fn needed_is_just_enough(design: Design, capacity: ChillerCapacity, hours: [Weather]) {
  spec needed = chiller_needed(survey(Plant(design), hours))
  spec after = survey(Plant(resized(design, capacity)), hours)
  claim (hours_lost_to(:chiller_too_small, after) > 0) == (capacity < needed)
  claim chiller_needed(after) == needed

  capacity_in_each_hour(design, capacity, hours)
}
