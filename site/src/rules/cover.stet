// A set of temperatures, to which a stretch of any length can be added in one step.
import ./air { Temperature }

// For each temperature from the first on, this has the end of the longest stretch that starts
// there.
pub type Cover { first: Temperature, ends: List<Int> }

// It's empty, and has room for these temperatures and those between them.
pub fn Cover.new(first: Temperature, last: Temperature) -> Cover {
  require first <= last

  Cover { first, ends: List.filled(last - first + 1, first - 1) }
}

pub fn Cover.add(edit self, from: Temperature, to: Temperature) {
  require 0 <= from - @first < @ends.size

  @ends[from - @first] = max(@ends[from - @first], to)
}

// Says of each temperature that there's room for whether it's in the set.
pub fn Cover.flags(self) -> List<Bool> {
  var flags = List<Bool>(), reach = @first - 1
  for at, end in @ends {
    reach = max(reach, end)
    flags.push(@first + at <= reach)
  }

  flags
}
