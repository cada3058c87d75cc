import ../rules/mode { all_zones }
import ../rules/plant { Design }

fn weather(temperature: Int, moisture: Int) -> Weather {
  Weather { temperature, humidity: :moisture(moisture) }
}

test "hours, water and chilling add up, and an unreachable hour adds only itself" {
  hours = [weather(370, 5000), weather(400, 6547), weather(100, 6000), weather(450, 40_000)]
  results = survey(Plant(Design {}), hours)
  expect results.map(hour => hour.mode)
    == [some(Mode.evaporation), some(Mode.evaporation_and_chiller), some(Mode.mixing), none]

  whole = tally(results, _ => true)
  expect whole.hours == 4 and whole.water.is_near(2400.0, 0.1) and whole.chilling == 250_000
  expect tally(results, mode => mode is none)
    == Tally { hours: 1, water: 0.0, chilling: 0, peak: 0 }
}

test "the rows of the year's table add up to its totals" (design: Design, hours: List<Weather>) {
  results = survey(Plant(design), hours)
  whole = summarize(results).whole
  rows = all_zones().map(zone => tally(results, mode => mode == zone))
  expect rows.sum(row => row.hours) == hours.size
  expect rows.sum(row => row.chilling) == whole.chilling
  expect rows.sum(row => row.water).is_near(whole.water, whole.water * 1e-12)
}

expect [0, 1, 4380, 5843, 8759, 8760].map(hours => share_of(hours, 8760))
  == [0, 1, 500, 667, 999, 1000]
