// Lays out the air's route on the chart: a stop for each stage, and the legs between them.
import ../rules/air { Air }
import ../rules/operation { Operation }
import ../rules/stage { Place, Stage, way_between }
import ./frame { Frame, Point, bottom, left, right, top }

pub type Process = outside_air | return_air | evaporation | chilling | servers

pub data Leg { key process: Process, way: List<Air> }

// The offset is from a stop to the middle of its label.
pub table Side | dx: F64 | dy: F64 {
  above        | 0.0     | -22.0
  below        | 0.0     | 22.0
  after        | 42.0    | 0.0
  before       | -42.0   | 0.0
}

pub data Stop { key place: Place, label: Text, point: Point, side: Side = :above }

// A process that doesn't change the air has no leg.
pub fn legs(operation: Operation) -> List<Leg> {
  treatment = operation.treatment else return []
  (mixed, returned) = (treatment.mixed, treatment.returned)
  var found: List<Leg> = [leg(:servers, treatment.supply(), returned)]
  if mixed.air != operation.outside.air and mixed.air != returned.air {
    found.push(leg(:outside_air, operation.outside, mixed))
    found.push(leg(:return_air, returned, mixed))
  }

  if treatment.wetted is some(wetted) { found.push(leg(:evaporation, mixed, wetted)) }
  if treatment.chilled is some(chilled) {
    found.push(leg(:chilling, treatment.wetted else mixed, chilled))
  }

  found
}

fn leg(process: Process, from: Stage, to: Stage) -> Leg {
  Leg { process, way: way_between(from, to) }
}

// Stages that have the same air share a stop. Each label goes on the side that has the most room.
pub fn stops(operation: Operation, frame: Frame) -> List<Stop> {
  var found = List<Stop>()
  stages = operation.stages()
  for at, stage in stages {
    is_supply = at > 0 and at == stages.size - 1
    point = frame.point(stage.air)
    if found.find_where(stop => stop.point == point) is some(same) {
      if is_supply { found[same].label.add(" and supply") }
    } else {
      label = if is_supply { "Supply" } else { short_name(stage.place) }
      found.push(Stop { place: stage.place, label, point })
    }
  }

  var taken = found.map(stop => stop.point)
  for leg in legs(operation) { taken.append(leg.way.map(air => frame.point(air))) }
  if operation.outside.condensed() > 0 {
    // A line goes up from here to the drop of fog.
    taken.append(label_points(found[0].point, :above))
  }

  for edit stop in found {
    stop.side = roomiest_side(stop.point, taken)
    taken.append(label_points(stop.point, stop.side))
  }

  found
}

table short_name(place: Place) -> Str {
  :outside    => "Outside"
  :returned   => "Return"
  :mixed      => "Mixed"
  :evaporator => "Wetted"
  :coil       => "Chilled"
}

fn roomiest_side(point: Point, taken: [Point]) -> Side {
  Side.all.min_by(side => label_points(point, side).sum(spot => crowding(spot, taken))) else :above
}

// The two ends of a label, and its middle.
fn label_points(point: Point, side: Side) -> List<Point> {
  [-24.0, 0.0, 24.0].map(along => Point { x: point.x + side.dx + along, y: point.y + side.dy })
}

// This is zero for a spot that's clear of everything.
fn crowding(spot: Point, taken: [Point]) -> Int {
  if not (left < spot.x < right and top < spot.y < bottom) { return 100 }
  var clearance = 18.0
  for other in taken {
    clearance = min(clearance, (spot.x - other.x).hypot(spot.y - other.y))
  }

  (18.0 - clearance).to_int_clamped()
}

// Where a leg's arrowhead goes, and its heading in degrees. A short leg has no room for one.
pub fn Leg.arrow(self, frame: Frame) -> (Point, F64)? {
  (start, end) = (frame.point(try @way.first()), frame.point(try @way.last()))
  (dx, dy) = (end.x - start.x, end.y - start.y)
  if dx.hypot(dy) < 36.0 or @way.size < 3 { return none }

  // The servers' leg often lies along another, so its arrowhead keeps out of the middle.
  along = if @process == :servers { @way.size * 3 / 4 } else { @way.size / 2 }
  (frame.point(@way[along]), dy.atan2(dx).to_degrees())
}
