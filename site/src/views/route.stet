// The air's route, drawn over the chart.
import ../chart/fog { fog_mark }
import ../chart/frame { Frame }
import ../chart/route { Leg, Stop, legs, stops }
import ../rules/operation { Operation }
import ../state

pub view Route(operation: Operation, frame: Frame) {
  <g class="route">
    for leg in legs(operation) { <LegLine leg={leg} frame={frame}/> }
    if operation.outside.condensed() > 0 { <Fog operation={operation} frame={frame}/> }
    for stop in stops(operation, frame).reversed() { <StopMark stop={stop}/> }
  </g>
}

view LegLine(leg: Leg, frame: Frame) {
  <g class="leg" data-process={leg.process.name}>
    <path class="line" d={frame.line(leg.way)}/>
    if leg.arrow(frame) is some((point, heading)) {
      <g transform="translate({point.x} {point.y}) rotate({heading})">
        <path class="arrow scaled" d="M6 0L-5 5V-5Z"/>
      </g>
    }
  </g>
}

view StopMark(stop: Stop) {
  <g class="stop" data-place={stop.place.name} transform="translate({stop.point.x} {stop.point.y})">
    <g class="scaled">
      if stop.place == :outside {
        <circle class="halo" r="14"/>
        <circle class="weather" r="7"/>
      } else {
        <circle r="4.5"/>
      }
      <text data-side={stop.side.name}>{stop.label}</text>
    </g>
  </g>
}

// The air stays on the saturation curve, and the rest of its water is drawn as a drop above it.
view Fog(operation: Operation, frame: Frame) {
  live mark = fog_mark(operation, frame)
  live (drop, label) = (@mark.drop, @mark.label)

  <g class="fog">
    <path class="fall" d="M{@drop.x} {@drop.y}V{@mark.air.y}"/>
    if @mark.shift is some(shift) {
      <path class="leader" d="M{@drop.x} {@drop.y}L{@label.x + shift + 10.0} {@label.y}"/>
    }
    <g transform="translate({@drop.x} {@drop.y})">
      <path class="drop scaled" d="M0 -10C3 -5 6 -2 6 2A6 6 0 0 1 -6 2C-6 -2 -3 -5 0 -10Z"/>
    </g>
    <g transform="translate({@label.x} {@label.y})">
      <g
        class="scaled"
        class.shifted={@mark.shift is not none}
        style.--shift="{@mark.shift else 0.0}px"
      >
        <text data-side={@mark.side.name}>
          "{state.unit(:moisture).amount(F64(operation.outside.condensed()))} condenses"
        </text>
      </g>
    </g>
  </g>
}
