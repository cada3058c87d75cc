// The psychrometric chart.
import ../chart/cloud { Dot, cloud_path, gather }
import ../chart/curves
import ../chart/frame { Frame, Point, bottom, frame_for, height, left, right, ticks, top, width }
import ../chart/zones { map_zones }
import ../rules/air { Air, max_moisture }
import ../rules/mode { zone_name }
import ../rules/units { format_number }
import ../rules/weather { Weather }
import ../state
import ../year/year
import ./finger { finger_drag, is_finger }
import ./legend { Legend }
import ./route { Route }

// The scales hold still during a drag, or the point would slide out from under the pointer.
data Drag { frame: Frame, weather_before: Weather }

var drag: Drag? = none

live dots: List<Dot> = if year.is_on_chart { gather(year.hours, state.design.pressure) } else { [] }
live dotted_air = @dots.map(dot => dot.air)
live frame = @drag?.frame else frame_for(state.plant, state.operation.outside, @dotted_air)
live zones = map_zones(state.plant, @frame)

live finger = finger_drag(
  on.start: start_drag(),
  on.move: follow_pointer(value),
  on.end: @drag = none,
  on.cancel: cancel_drag(),
)

fn press(event: PointerEvent) {
  if event.button != 0 { return }
  if is_finger(event) { return @finger.land(event) }
  start_drag()
  follow_pointer(event)
}

fn start_drag() {
  @drag = Drag { frame: @frame, weather_before: state.scenario.weather }
}

fn follow_pointer(event: PointerEvent) {
  if @drag is none { return }
  scale = width / event.width
  state.set_air(@frame.air_at(Point { x: event.x * scale, y: event.y * scale }))
}

fn cancel_drag() {
  if @drag.take() is some(canceled) { state.set_weather(canceled.weather_before) }
}

fn nudge(event: KeyEvent) {
  (across, up) = match event.key {
    "ArrowLeft" => (-1, 0)
    "ArrowRight" => (1, 0)
    "ArrowUp" => (0, 1)
    "ArrowDown" => (0, -1)
    "Escape" => return cancel_drag()
    else => return
  }

  event.prevent_default()
  (steps, outside) = (if event.shift { 10 } else { 1 }, state.operation.outside)
  state.set_air(Air {
    temperature: (outside.air.temperature + 5 * steps * across).clamp(-600, 700),
    moisture: (outside.arriving + 200 * steps * up).clamp(0, max_moisture),
  })
}

pub view Chart() {
  <figure class="chart">
    <svg
      viewBox="0 0 {width} {height}"
      role="application"
      tabindex="0"
      aria-label="Chart of temperature against moisture"
      aria-description="The arrow keys change the weather, and with Shift they go faster."
      class.dragging={@drag is not none}
      on.pointerdown={press(event)}
      on.pointermove={if not is_finger(event) { follow_pointer(event) }}
      on.pointerup={@drag = none}
      on.pointercancel={cancel_drag()}
      on.keydown={nudge(event)}
    >
      <Clips/>
      <g clip-path="url(#plot)">
        <g clip-path="url(#unsaturated)">
          for zone in @zones key zone.mode {
            <path class="zone" data-mode={zone_name(zone.mode)} d={zone.path(@frame, state.plant)}/>
          }
          <Grid/>
        </g>
        <HumidityCurves/>
        if year.is_on_chart { <path class="cloud" d={cloud_path(@dots, @frame)}/> }
        if not state.plant.bands.is_empty() {
          <path class="limits" d="{@frame.line(curves.limits_outline(state.plant.bands))}Z"/>
        }
      </g>
      <Axes/>
      <Route operation={state.operation} frame={@frame}/>
    </svg>
    <Legend zones={@zones}/>
  </figure>
}

view Clips() {
  <defs>
    <clipPath id="plot">
      <rect x={left} y={top} width={right - left} height={bottom - top}/>
    </clipPath>
    <clipPath id="unsaturated">
      <path d={@frame.line(curves.unsaturated_area(@frame, state.design.pressure))}/>
    </clipPath>
  </defs>
}

live temperature_ticks = ticks(@frame.coldest, @frame.hottest, state.unit(:temperature), 12)
live moisture_ticks = ticks(0, @frame.dampest, state.unit(:moisture), 10)

view Grid() {
  <g class="grid">
    for tick in @temperature_ticks { <path d="M{@frame.x(tick.stored)} {top}V{bottom}"/> }
    for tick in @moisture_ticks { <path d="M{left} {@frame.y(tick.stored)}H{right}"/> }
    for i, (wet, dry) in curves.wet_bulb_lines(@frame, state.design.pressure) key i {
      <path class="wet-bulb" d={@frame.line([wet, dry])}/>
    }
  </g>
}

view HumidityCurves() {
  for percent in [20, 40, 60, 80, 100] {
    curve = curves.humidity_curve(10 * percent, @frame, state.design.pressure)
    <path
      class="humidity"
      class.saturation={percent == 100}
      data-percent={percent}
      d={@frame.line(curve)}
    />
    end = @frame.point(curves.label_spot(curve, @frame) else continue)
    is_before = percent == 100 or end.x > right - 60.0
    <text class="curve-label" class.before={is_before} x={end.x} y={end.y}>
      if percent == 100 { "Saturation" } else { "{percent}%" }
    </text>
  }
}

view Axes() {
  <path class="axis" d="M{left} {bottom}H{right}V{top}"/>
  for tick in @temperature_ticks {
    <text class="tick across" x={@frame.x(tick.stored)} y={bottom + 8.0}>
      {format_number(F64(tick.shown), 0)}
    </text>
  }
  for tick in @moisture_ticks if tick.shown > 0 {
    <text class="tick up" x={right + 8.0} y={@frame.y(tick.stored)}>"{tick.shown}"</text>
  }
  <text class="title" x={(left + right) / 2.0} y={height - 8.0}>
    "Temperature, {state.unit(:temperature).symbol}"
  </text>
  <text class="title" transform="translate({width - 8.0} {(top + bottom) / 2.0}) rotate(-90)">
    "Moisture, {state.unit(:moisture).symbol}"
  </text>
}
