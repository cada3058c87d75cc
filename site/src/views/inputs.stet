// The panel of everything that can be entered.
import icons { Icon }
import widgets/toasts
import ../rules/limits { Guideline }
import ../rules/scenario { Dial }
import ../state
import ./dial_field { DialField }
import ./limit_slider { LimitSlider }

pub view Inputs() {
  <aside class="inputs" aria-label="Inputs">
    <WeatherInputs/>
    <RoomInputs/>
    <LimitInputs/>
    <EquipmentInputs/>
    <CostInputs/>
  </aside>
}

view WeatherInputs() {
  <section>
    <h2><Icon name={icons.cloud_sun}/>"Outdoors"</h2>
    <div class="pairs">
      <DialField dial={:temperature}/>
      <DialField dial={:relative_humidity}/>
      <DialField dial={:dew_point}/>
      <DialField dial={:wet_bulb}/>
      <DialField dial={:moisture}/>
      <DialField dial={:pressure}/>
    </div>
    <WeatherNote/>
  </section>
}

view WeatherNote() {
  live outside = state.operation.outside

  if @outside.condensed() > 0 {
    fog = state.unit(:moisture).amount(F64(@outside.condensed()))
    <small class="note">
      "It's foggy: {fog} more than the air can hold condenses at the intake."
    </small>
  } else if @outside.air.moisture == 0 and state.scenario.weather.humidity is :wet_bulb(_) {
    <small class="note">
      "No air this warm has so low a wet bulb, so it's taken as perfectly dry."
    </small>
  } else {
    <small class="muted">
      "Give the humidity in any of four ways. The one with a dot stays put, and the rest follow."
    </small>
  }
}

view RoomInputs() {
  <section>
    <h2><Icon name={icons.server}/>"Servers"</h2>
    <div class="pairs">
      <DialField dial={:heat}/>
      <DialField dial={:rise}/>
    </div>
  </section>
}

// This is none while the limits are someone's own.
live guideline = Guideline.all.first_where(it => it.limits() == state.design.limits)

action choose_guideline(chosen: Guideline) {
  overlap if running

  (before, were_own) = (copy state.design.limits, @guideline is none)
  state.set_limits(chosen.limits())
  if were_own and await toasts.show_with_button("Your own limits are replaced.", "Undo") {
    state.set_limits(before)
  }
}

task withdraw_undo {
  restart on state.swaps

  choose_guideline.stop()
}

view LimitInputs() {
  <section>
    <h2><Icon name={icons.target}/>"Supply air limits"</h2>
    <select
      aria-label="Guideline"
      value={@guideline}
      on.change={if value is some(chosen) { choose_guideline(chosen) }}
    >
      if @guideline is none { <option value="">"Your own limits"</option> }
      for choice in Guideline.all {
        <option value={choice.name}>{choice.label}</option>
      }
    </select>
    <LimitPair name="temperature" lowest={:lowest_temperature} highest={:highest_temperature}/>
    <LimitPair name="dew point" lowest={:lowest_dew_point} highest={:highest_dew_point}/>
    <LimitPair name="humidity" lowest={:lowest_humidity} highest={:highest_humidity} can_push/>
  </section>
}

view LimitPair(name: Str, lowest: Dial, highest: Dial, can_push: Bool = false) {
  <div class="pairs limit">
    <DialField dial={lowest}/>
    <DialField dial={highest}/>
    <LimitSlider name={name} lowest={lowest} highest={highest} can_push={can_push}/>
  </div>
}

view EquipmentInputs() {
  <section>
    <h2><Icon name={icons.fan}/>"Equipment"</h2>
    <div class="pairs">
      <DialField dial={:chiller_capacity}/>
      <DialField dial={:coldest_coil}/>
      <DialField dial={:least_outside_air}/>
      <label class="evaporator">
        <input
          type="checkbox"
          role="switch"
          checked={state.design.has_evaporator}
          on.change={state.set_evaporator(checked)}
        />
        "Evaporator"
      </label>
    </div>
  </section>
}

view CostInputs() {
  <section>
    <h2><Icon name={icons.coins}/>"Running costs"</h2>
    <div class="pairs">
      <DialField dial={:cool_cop}/>
      <DialField dial={:hot_cop}/>
    </div>
    <DialField dial={:fan_power}/>
    <DialField dial={:cycles}/>
    <DialField dial={:electricity_price}/>
    <DialField dial={:water_price}/>
    <DialField dial={:demand_price}/>
  </section>
}
