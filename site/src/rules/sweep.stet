// The mode of every weather along one row of the chart, without deciding each by itself.
//
// At a given moisture, each band of the limits can be met in a few ways, and each way works over
// one span of the weather's enthalpy. A weather's mode is that of the first way that any band
// offers.
import ./air { Air, Moisture, Temperature, heat_per_tenth_degree }
import ./chilling { best_supply, widest_opening }
import ./control { decide }
import ./cover { Cover }
import ./limits { Band }
import ./mode { Mode }
import ./plant { Design, Plant }

part sweep_proofs

// These are in the order that `decide` prefers them. The floor is the least moisture that the
// limits ever allow.
table Way            | mode: Mode {
  as_it_is           | :outside_air
  mixed              | :mixing
  wetted_to_floor    | :mixing_and_evaporation
  wetted             | :evaporation
  mixed_and_wetted   | :mixing_and_evaporation
  wetted_and_chilled | :evaporation_and_chiller
  chilled            | :outside_air_and_chiller
  recirculated       | :recirculation
}

// It includes both its ends.
data Span { least: Int, most: Int }

// No air has this much heat, or lacks this much.
const boundless = 1_000_000

// There's an item for each tenth of a degree, which is none if that weather is unreachable.
pub fn modes_along(
  plant: Plant,
  moisture: Moisture,
  from: Temperature,
  to: Temperature,
) -> List<Mode?> {
  require from <= to
  claim result.size == to - from + 1
  claim every at in 0..result.size {
    result[at] == decide(plant, Air { temperature: from + at, moisture }).mode()
  }

  offered = Way.all.map(way => offered_along(way, plant, moisture, from, to))
  List.filled_by(to - from + 1, at => {
    spec outside = Air { temperature: from + at, moisture }
    proof first_way_is_decided(plant, outside)
    prove every way: Way { offered[Int(way)][at] == is_offered(way, plant, outside) }
    Way.all.first_where(way => offered[Int(way)][at])?.mode
  })
}

fn offered_along(
  way: Way,
  plant: Plant,
  moisture: Moisture,
  from: Temperature,
  to: Temperature,
) -> List<Bool> {
  require from <= to
  claim result.size == to - from + 1
  claim every at in 0..result.size {
    result[at] == is_offered(way, plant, Air { temperature: from + at, moisture })
  }

  var cover = Cover(from, to)
  for at, band in plant.bands {
    invariant every temperature in from..=to {
      cover.has(temperature) == any tried in plant.bands[..at] {
        offers(tried, way, plant, Air { temperature, moisture })
      }
    }

    add_offered(edit cover, way, band, plant, moisture)
  }

  cover.flags()
}

fn add_offered(edit cover: Cover, way: Way, band: Band, plant: Plant, moisture: Moisture) {
  claim cover.first == old cover.first and cover.last == old cover.last
  claim every temperature in cover.first..=cover.last {
    cover.has(temperature)
      == ((old cover).has(temperature) or offers(band, way, plant, Air { temperature, moisture }))
  }

  span = span_of(way, band, plant, moisture) else return
  first = max(cover.first, (span.least - moisture).ceil_div(heat_per_tenth_degree))
  last = min(cover.last, (span.most - moisture).floor_div(heat_per_tenth_degree))
  if first > last { return }
  if is_patchy(way, band, plant, moisture) {
    add_within_capacity(edit cover, band, plant, moisture, first, last)
  } else {
    cover.add(first, last)
  }
}

fn span_of(way: Way, band: Band, plant: Plant, moisture: Moisture) -> Span? {
  claim never panics

  if not way.mode.uses_chiller { return free_span(way, band, plant, moisture) }
  if band.temperature <= plant.design.coldest_coil { return none }
  supply = best_supply(band, plant, moisture)
  if way == :recirculated { return recirculated_span(supply, plant, moisture) }
  if (way == :wetted_and_chilled) != (supply.moisture > moisture) { return none }
  helpful_span(supply, plant, moisture)
}

fn free_span(way: Way, band: Band, plant: Plant, moisture: Moisture) -> Span? {
  design = plant.design
  needs_water = moisture < band.driest
  if moisture > band.dampest or (needs_water and not design.has_evaporator) { return none }

  // Air with less heat than the driest supply takes return air, and air with more takes water.
  driest = heat_per_tenth_degree * band.temperature + max(moisture, band.driest)
  dampest = heat_per_tenth_degree * band.temperature + band.dampest
  mixing = Span { least: driest - most_warming(design), most: driest - 1 }
  match way {
    :as_it_is if not needs_water => Span { least: driest, most: driest }
    :mixed if not needs_water => mixing
    :wetted_to_floor if plant.bands.first()?.driest == band.driest => mixing
    :wetted if design.has_evaporator => Span { least: driest, most: dampest }
    :mixed_and_wetted => mixing
    else => none
  }
}

// The most heat that return air can add to each kilogram of the least outside air.
fn most_warming(design: Design) -> Int {
  if design.least_outside_air == 0 { return boundless }
  1000 * design.heat_gain() / design.least_outside_air - design.heat_gain()
}

// The most heat that the chiller can take out of a thousand kilograms of air.
fn most_chilling(design: Design) -> Int {
  1000 * design.heat_gain() * design.chiller_capacity / design.heat
}

// Where outside air takes some of the load off the chiller.
fn helpful_span(supply: Air, plant: Plant, moisture: Moisture) -> Span? {
  design = plant.design
  least = try least_to_open(max(1, design.least_outside_air), supply, plant, moisture)
  Span {
    least: if supply.moisture < moisture { least } else { supply.enthalpy() + 1 },
    most: supply.enthalpy() + min(design.heat_gain() - 1, most_chilling(design) / 1000),
  }
}

// Where the least outside air adds no more to the servers' heat than the chiller has to spare.
fn recirculated_span(supply: Air, plant: Plant, moisture: Moisture) -> Span? {
  design = plant.design
  spare = most_chilling(design) - 1000 * design.heat_gain()
  if spare < 0 { return none }
  if design.least_outside_air == 0 { return Span { least: -boundless, most: boundless } }

  returned = supply.enthalpy() + design.heat_gain()
  least = try least_to_open(design.least_outside_air, supply, plant, moisture)
  Span { least: max(least, returned), most: returned + spare / design.least_outside_air }
}

// The least enthalpy at which this much outside air can be brought to the supply's moisture. Warmer
// air is easier to dry, since the coil cools it further.
fn least_to_open(opening: Int, supply: Air, plant: Plant, moisture: Moisture) -> Int? {
  require 1 <= opening <= 1000

  (excess, coil, rise) =
    (moisture - supply.moisture, plant.coil_surface(supply.temperature), plant.design.rise)
  if excess == 0 or (excess < 0 and plant.design.has_evaporator) { return -boundless }
  pull = supply.moisture - coil.moisture
  if excess < 0 or pull <= 0 { return none }

  spare = 1000 * rise * pull - opening * excess * (supply.temperature - coil.temperature)
  heat_per_tenth_degree * (supply.temperature + rise - spare.floor_div(opening * pull)) + moisture
}

// While air is being dried, the damper opens in steps, so the load doesn't rise steadily with the
// temperature. That only matters to a chiller that couldn't take all of the servers' heat.
fn is_patchy(way: Way, band: Band, plant: Plant, moisture: Moisture) -> Bool {
  way == :chilled and moisture > band.dampest and plant.design.chiller_capacity < plant.design.heat
}

// Halves the stretch until each part of it is sure to be within the chiller's capacity, or sure not
// to be. As the weather warms, the damper can open wider, but each part of outside air saves less.
fn add_within_capacity(
  edit cover: Cover,
  band: Band,
  plant: Plant,
  moisture: Moisture,
  first: Temperature,
  last: Temperature,
) {
  require cover.first <= first <= last <= cover.last
  proved require is_helpful(Air { temperature: last, moisture }, band, plant)
  claim cover.first == old cover.first and cover.last == old cover.last
  claim every temperature: Temperature {
    outside = Air { temperature, moisture }
    cover.has(temperature)
      == ((old cover).has(temperature)
        or (first <= temperature <= last and fits_with(outside, outside, band, plant)))
  }

  decreases last - first

  (coolest, warmest) = (Air { temperature: first, moisture }, Air { temperature: last, moisture })
  proof ends_bound_the_rest(band, plant, coolest, warmest)
  if not fits_with(warmest, coolest, band, plant) { return }
  if fits_with(coolest, warmest, band, plant) { return cover.add(first, last) }

  middle = first + (last - first) / 2
  add_within_capacity(edit cover, band, plant, moisture, first, middle)
  add_within_capacity(edit cover, band, plant, moisture, middle + 1, last)
}

// Whether the chiller could cope with `outside`, if the damper were as wide as `opened_for` allows.
fn fits_with(opened_for: Air, outside: Air, band: Band, plant: Plant) -> Bool {
  (supply, gain) = (best_supply(band, plant, outside.moisture), plant.design.heat_gain())
  saving = supply.enthalpy() + gain - outside.enthalpy()
  1000 * gain - widest_opening(plant, opened_for, supply) * saving <= most_chilling(plant.design)
}
