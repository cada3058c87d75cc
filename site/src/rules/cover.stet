// A set of temperatures, to which a stretch of any length can be added in one step.
import ./air { Temperature }

// It has room for `first` to `last`. For each of those, `ends` has the end of the longest stretch
// that starts there.
pub type Cover { pub readonly first: Temperature, pub readonly last: Temperature, ends: List<Int> }
  claim @ends.size == @last - @first + 1

pub spec fn Cover.has(self, temperature: Int) -> Bool {
  any at in 0..@ends.size { @first + at <= temperature <= @ends[at] }
}

pub fn Cover.new(first: Temperature, last: Temperature) -> Cover {
  require first <= last
  claim result.first == first and result.last == last
  claim every temperature: Temperature { not result.has(temperature) }

  Cover { first, last, ends: List.filled(last - first + 1, first - 1) }
}

pub fn Cover.add(edit self, from: Temperature, to: Temperature) {
  require @first <= from <= @last
  claim @first == old @first and @last == old @last
  claim every temperature: Temperature {
    @has(temperature) == ((old self).has(temperature) or from <= temperature <= to)
  }

  @ends[from - @first] = max(@ends[from - @first], to)
}

// Says of each temperature that there's room for whether it's in the set.
pub fn Cover.flags(self) -> List<Bool> {
  claim result.size == @last - @first + 1
  claim every at in 0..result.size { result[at] == @has(@first + at) }

  var flags = List<Bool>(), reach = @first - 1
  for at, end in @ends {
    invariant every start in 0..at { @ends[start] <= reach }
    invariant reach < @first or any start in 0..at { @ends[start] == reach }

    reach = max(reach, end)
    flags.push(@first + at <= reach)
  }

  flags
}
