// The psychrometric chart.
import ../chart/curves
import ../chart/frame { Frame, bottom, height, left, right, ticks, top, width }
import ../chart/zones { Zone, map_zones }
import ../rules/mode { zone_label, zone_name }
import ../rules/units { format_number }
import ../state

live frame = Frame {}
live zones = map_zones(state.plant, @frame)

pub view Chart() {
  <figure class="chart">
    <svg
      viewBox="0 0 {width} {height}"
      role="img"
      aria-label="Chart of temperature against moisture"
    >
      <Clips/>
      <g clip-path="url(#plot)">
        <g clip-path="url(#unsaturated)">
          for zone in @zones key zone.mode {
            <path class="zone" data-mode={zone_name(zone.mode)} d={zone.path(@frame, state.plant)}/>
          }
          <Grid/>
        </g>
        <HumidityCurves/>
        if not state.plant.bands.is_empty() {
          <path class="limits" d="{@frame.line(curves.limits_outline(state.plant.bands))}Z"/>
        }
      </g>
      <Axes/>
    </svg>
    <Legend/>
  </figure>
}

view Clips() {
  <defs>
    <clipPath id="plot">
      <rect x={left} y={top} width={right - left} height={bottom - top}/>
    </clipPath>
    <clipPath id="unsaturated">
      <path d={@frame.line(curves.unsaturated_area(@frame, state.design.pressure))}/>
    </clipPath>
  </defs>
}

live temperature_ticks = ticks(@frame.coldest, @frame.hottest, state.unit(:temperature), 12)
live moisture_ticks = ticks(0, @frame.dampest, state.unit(:moisture), 10)

view Grid() {
  <g class="grid">
    for tick in @temperature_ticks { <path d="M{@frame.x(tick.stored)} {top}V{bottom}"/> }
    for tick in @moisture_ticks { <path d="M{left} {@frame.y(tick.stored)}H{right}"/> }
    for i, (wet, dry) in curves.wet_bulb_lines(@frame, state.design.pressure) key i {
      <path class="wet-bulb" d={@frame.line([wet, dry])}/>
    }
  </g>
}

view HumidityCurves() {
  for percent in [20, 40, 60, 80, 100] {
    curve = curves.humidity_curve(10 * percent, @frame, state.design.pressure)
    <path class="humidity" class.saturation={percent == 100} d={@frame.line(curve)}/>
    if curve.last_where(
      air => air.moisture < @frame.dampest * 19 / 20 and air.temperature < @frame.hottest - 5
    ) is some(end) {
      <text class="curve-label" x={@frame.point(end).x - 5.0} y={@frame.point(end).y}>
        if percent == 100 { "Saturation" } else { "{percent}%" }
      </text>
    }
  }
}

view Axes() {
  <path class="axis" d="M{left} {bottom}H{right}V{top}"/>
  for tick in @temperature_ticks {
    <text class="tick across" x={@frame.x(tick.stored)} y={bottom + 8.0}>
      {format_number(F64(tick.shown), 0)}
    </text>
  }
  for tick in @moisture_ticks if tick.shown > 0 {
    <text class="tick up" x={right + 8.0} y={@frame.y(tick.stored)}>"{tick.shown}"</text>
  }
  <text class="title" x={(left + right) / 2.0} y={height - 8.0}>
    "Temperature, {state.unit(:temperature).symbol}"
  </text>
  <text class="title" transform="translate({width - 8.0} {(top + bottom) / 2.0}) rotate(-90)">
    "Moisture, {state.unit(:moisture).symbol}"
  </text>
}

view Legend() {
  <figcaption>
    <LegendGroup
      title="Chillers off"
      zones={@zones.filter(zone => zone.mode?.uses_chiller == false)}
    />
    <LegendGroup
      title="Chillers on"
      zones={@zones.filter(zone => zone.mode?.uses_chiller == true)}
    />
    <LegendGroup title="" zones={@zones.filter(zone => zone.mode is none)}/>
  </figcaption>
}

// Pressing a zone's name tries a weather from it.
view LegendGroup(title: Str, zones: [Zone]) {
  if zones.is_empty() { return }
  <div class="group">
    if not title.is_empty() { <h3>{title}</h3> }
    for zone in zones key zone.mode {
      <button
        class="plain"
        data-mode={zone_name(zone.mode)}
        aria-pressed={zone.mode == state.operation.outcome.mode()}
        on.click={state.set_air(zone.example)}
      >
        {zone_label(zone.mode)}
      </button>
    }
  </div>
}
