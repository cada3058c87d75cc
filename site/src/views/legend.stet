import ../chart/zones { Zone }
import ../rules/mode { zone_label, zone_name }
import ../state

pub view Legend(zones: [Zone]) {
  <figcaption>
    <LegendGroup
      title="Chillers off"
      zones={zones.filter(zone => zone.mode?.uses_chiller == false)}
    />
    <LegendGroup title="Chillers on" zones={zones.filter(zone => zone.mode?.uses_chiller == true)}/>
    <LegendGroup title="" zones={zones.filter(zone => zone.mode is none)}/>
    <p class="limits-key">"Supply air limits"</p>
    <p class="muted">"Drag on the chart, or pick a zone, to try other weather."</p>
  </figcaption>
}

// Pressing a zone's name tries a weather from it.
view LegendGroup(title: Str, zones: [Zone]) {
  if zones.is_empty() { return }
  <div class="group">
    if not title.is_empty() { <h3>{title}</h3> }
    for zone in zones key zone.mode {
      <button
        class="plain"
        data-mode={zone_name(zone.mode)}
        aria-pressed={zone.mode == state.operation.outcome.mode()}
        disabled={zone.example is none}
        on.click={if zone.example is some(weather) { state.set_weather(weather) }}
      >
        {zone_label(zone.mode)}
      </button>
    }
  </div>
}
