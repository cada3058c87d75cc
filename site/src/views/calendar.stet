// Every hour of the year, colored by its mode. The days go across, and each day's hours go down.
import ../rules/mode { Mode, all_zones, zone_label, zone_name }
import ../rules/weather { Weather }
import ../state
import ../year/calendar { Month, days_in_year, describe_hour, hours_in_year }
import ../year/survey { HourResult }
import ../year/year
import ./finger { finger_drag, is_finger }

// This is none unless a drag is under way.
var weather_before_drag: Weather? = none

live finger = finger_drag(
  on.start: start_drag(),
  on.move: follow_pointer(value),
  on.end: @weather_before_drag = none,
  on.cancel: cancel_drag(),
)

fn press(event: PointerEvent) {
  if event.button != 0 { return }
  if is_finger(event) { return @finger.land(event) }
  start_drag()
  follow_pointer(event)
}

fn start_drag() { @weather_before_drag = state.scenario.weather }

fn cancel_drag() {
  if @weather_before_drag.take() is some(weather) { state.set_weather(weather) }
}

fn follow_pointer(event: PointerEvent) {
  if @weather_before_drag is none { return }
  day = (F64(days_in_year) * event.x / event.width).to_int_clamped(0, days_in_year - 1)
  year.pick(24 * day + (24.0 * event.y / event.height).to_int_clamped(0, 23))
}

fn step(event: KeyEvent) {
  hours = match event.key {
    "ArrowLeft" => -24
    "ArrowRight" => 24
    "ArrowUp" => -1
    "ArrowDown" => 1
    else => return
  }

  event.prevent_default()
  year.pick(year.picked.map(hour => (hour + hours).floor_mod(hours_in_year)) else 0)
}

pub view Calendar() {
  <div class="calendar">
    <div class="times" aria-hidden="true">
      for time in ["00:00", "12:00", "24:00"] { <span>{time}</span> }
    </div>
    <div class="hours">
      <svg
        viewBox="0 0 {days_in_year} 24"
        preserveAspectRatio="none"
        role="application"
        tabindex="0"
        aria-label="Calendar of the year's hours"
        aria-description="The arrow keys move from hour to hour, and from day to day."
        on.pointerdown={press(event)}
        on.pointermove={if not is_finger(event) { follow_pointer(event) }}
        on.pointerup={@weather_before_drag = none}
        on.pointercancel={cancel_drag()}
        on.keydown={step(event)}
      >
        for zone in all_zones() key zone {
          <path data-mode={zone_name(zone)} d={cells_of(zone, year.results)}/>
        }
      </svg>
      if year.picked is some(hour) {
        <span
          class="picked"
          style.left="{100.0 * (F64(hour / 24) + 0.5) / F64(days_in_year)}%"
          style.top="{100.0 * (F64(hour % 24) + 0.5) / 24.0}%"
        ></span>
      }
    </div>
    <div class="months" aria-hidden="true">
      for month in Month.all {
        <span style.flex-grow={month.days}>{month.label.first_bytes(3)}</span>
      }
    </div>
    <PickedHour/>
  </div>
}

view PickedHour() {
  live outside = state.operation.outside

  <p class="picked-hour">
    if year.picked is some(hour) {
      temperature = state.unit(:temperature).reading(@outside.air.temperature)
      humidity = state.unit(:percentage).reading(@outside.air.relative_humidity(@outside.pressure))
      "{describe_hour(hour)}, {temperature} at {humidity}: "
      <strong>{zone_label(state.operation.outcome.mode())}</strong>
    } else {
      <span class="muted">"The colors are the chart's. Pick any hour to see it there."</span>
    }
  </p>
}

// An SVG path with a rectangle for each stretch of a day that's in the zone.
fn cells_of(zone: Mode?, results: [HourResult]) -> Text {
  var path = ""
  for day, hours in results.chunks(24) {
    var start = 0
    for hour in 0..=24 {
      if hour < 24 and hours[hour].mode == zone { continue }
      if hour > start { path.add("M{day} {start}h1V{hour}h-1Z") }
      start = hour + 1
    }
  }

  path
}
