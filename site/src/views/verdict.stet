// The answer, in words and figures.
import ../rules/control { Obstacle }
import ../rules/figures { Figures }
import ../rules/mode { Mode, zone_name }
import ../rules/units { format_amount }
import ../state

pub view Verdict() {
  <section class="verdict" data-mode={zone_name(state.operation.outcome.mode())}>
    <div class="answer" role="status">
      match state.operation.outcome {
        :runs(mode, _) => {
          <h2>
            if mode.uses_chiller { "Chillers on" } else { "Chillers off" }
          </h2>
          <p><strong>"{mode.label}. "</strong>{explain_mode(mode)}</p>
        }
        :unreachable(obstacle) => {
          <h2>"Unreachable"</h2>
          <p>{explain_obstacle(obstacle)}</p>
        }
      }
      <WeatherNotes/>
    </div>
    if state.figures is some(figures) { <MainFigures figures={figures}/> }
  </section>
}

view WeatherNotes() {
  live outside = state.operation.outside

  if @outside.condensed() > 0 {
    fog = state.unit(:moisture).amount(F64(@outside.condensed()))
    <p class="note">"It's foggy: {fog} more than the air can hold condenses at the intake."</p>
  } else if @outside.air.moisture == 0 and state.scenario.weather.humidity is :wet_bulb(_) {
    <p class="note">"No air this warm has so low a wet bulb, so it's taken as perfectly dry."</p>
  }
}

view MainFigures(figures: Figures) {
  live heat = F64(state.design.heat)
  live water = state.unit(:water_flow)

  <dl class="figures">
    <div>
      <dt>"Outside damper"</dt>
      <dd>{state.unit(:percentage).reading(figures.outside_share)}</dd>
      <dd>"Return {state.unit(:percentage).reading(1000 - figures.outside_share)}"</dd>
    </div>
    <div>
      <dt>"Water use"</dt>
      <dd>{@water.amount(figures.evaporated)}</dd>
      <dd>"{format_amount(figures.evaporated / @heat, places: 2)} L/kWh"</dd>
    </div>
    <div>
      <dt>"Chiller load"</dt>
      <dd>{state.unit(:power).reading(figures.chiller_load)}</dd>
      <dd>"{format_amount(100.0 * F64(figures.chiller_load) / @heat)}% of server heat"</dd>
    </div>
  </dl>
}

table explain_mode(mode: Mode) -> Str {
  :outside_air             => "The weather is within the limits just as it is."
  :mixing                  => "Warm return air brings the outside air within the limits."
  :mixing_and_evaporation  => "Return air warms the outside air, and water moistens it."
  :evaporation             => "Evaporating water brings the outside air within the limits."
  :evaporation_and_chiller => "Water cools the air as far as the limits allow, and the chiller does the rest."
  :outside_air_and_chiller => "Outside air takes some of the load, but it still needs cooling or drying."
  :recirculation           => "More outside air wouldn't help, so its damper stays at the minimum."
}

fn explain_obstacle(obstacle: Obstacle) -> Text {
  match obstacle {
    :limits_conflict =>
      "No air meets all of these limits at once. Widen the dew point or the humidity."
    :too_cold =>
      "Even the least outside air cools the room too much. Lower that minimum, or widen the limits."
    :too_dry => "The air is too dry for the limits, and the evaporator is off."
    :too_humid =>
      "The coil can't dry this much humid air. Make it colder, or let in less outside air."
    :coil_too_warm => "The coil isn't cold enough to bring the air within the limits."
    :chiller_too_small(needed) => {
      power = state.unit(:power)
      "This takes {power.reading(needed)} of chilling, and the chiller's capacity is {power.reading(state.design.chiller_capacity)}."
    }
  }
}
