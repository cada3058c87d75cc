import ../rules/limits { Guideline }

// Generated limits mostly conflict, so some of the designs take a guideline's.
fn with_guideline(design: Design, guideline: Guideline?) -> Design {
  Design { ..design, limits: guideline?.limits() else design.limits }
}

fn run_with(capacity: ChillerCapacity, design: Design, hours: [Weather]) -> List<HourResult> {
  survey(Plant(Design { ..design, chiller_capacity: capacity }), hours)
}

test "the chiller needed is enough, a kilowatt less isn't, and neither changes a demand" (
  given: Design,
  guideline: Guideline?,
  hours: List<Weather>,
) {
  design = with_guideline(given, guideline)
  results = survey(Plant(design), hours)
  needed = chiller_needed(results)
  for size in [0, needed - 1, needed, 1_000_000] {
    capacity = ChillerCapacity.of(size) else continue
    after = run_with(capacity, design, hours)
    expect (hours_lost_to(:chiller_too_small, after) > 0) == (capacity < needed)
    expect after.map(hour => hour.demand) == results.map(hour => hour.demand)
  }
}

test "every unreachable hour is counted under one reason" (
  given: Design,
  guideline: Guideline?,
  hours: List<Weather>,
) {
  results = survey(Plant(with_guideline(given, guideline)), hours)
  expect Reason.all.sum(reason => hours_lost_to(reason, results))
    == results.count(hour => hour.mode is none)
}

test "an hour can need more than the largest chiller that can be entered" {
  // Half of the air comes in with 16.7 kJ/kg more than the supply, and half with 3.075.
  design = Design { heat: 500_000, rise: 30, least_outside_air: 500, coldest_coil: 10 }
  hot = Weather { temperature: 400, humidity: :moisture(12_000) }
  expect chiller_needed(run_with(1_000_000, design, [hot])) == 1_608_334
}

expect chiller_needed([]) == 0
