// Lays out the drop of fog and its label. They're above the saturation curve, as the legend is.
import ../rules/air { Air }
import ../rules/operation { Operation }
import ./frame { Frame, Point, legend_bottom, legend_right }
import ./route { Side }

// How far the longest label reaches from its point. It's drawn largest on a phone.
const phone_reach = 320.0
const wide_reach = 250.0
const half_height = 18.0

// This is enough to pass over a stop and its label.
const headroom = 64.0

// The label is on one side of its point. If the legend could be in its way there, then on a wide
// chart it moves right by `shift`, and goes after that point.
pub data FogMark { air: Point, drop: Point, label: Point, side: Side, shift: F64? }

pub fn fog_mark(operation: Operation, frame: Frame) -> FogMark {
  outside = operation.outside
  air = frame.point(outside.air)
  drop = frame.point(Air { ..outside.air, moisture: outside.arriving })
  side: Side = if drop.x < phone_reach { :after } else { :before }
  start = if side == :after { drop.x } else { drop.x - wide_reach }

  var y = drop.y
  var shift: F64? = none
  if start < legend_right and y - half_height < legend_bottom {
    shift = max(0.0, legend_right - drop.x)

    // That takes it over the air's route, so it rises clear of every stop.
    for stage in operation.stages() { y = min(y, frame.point(stage.air).y - headroom) }
  }

  FogMark { air, drop, label: Point { x: drop.x, y: max(y, half_height) }, side, shift }
}
