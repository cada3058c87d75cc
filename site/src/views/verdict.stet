// The answer, in words and figures.
import ../rules/obstacle { Obstacle }
import ../rules/figures { Figures }
import ../rules/mode { Mode, zone_name }
import ../rules/remedy { remedies_for }
import ../rules/units { format_amount }
import ../state

// This keeps its height whatever it says, or the chart below would jump about during a drag.
pub view Verdict() {
  <section class="verdict" data-mode={zone_name(state.operation.outcome.mode())}>
    <div class="answer" role="status">
      match state.operation.outcome {
        :runs(mode, _) => {
          <h2>
            if mode.uses_chiller { "Chillers on" } else { "Chillers off" }
          </h2>
          <p><strong>"{mode.label}. "</strong>{explain_mode(mode)}</p>
        }
        :unreachable(obstacle) => {
          <h2>"Unreachable"</h2>
          <p>"{explain_obstacle(obstacle)}{advise(obstacle)}"</p>
        }
      }
    </div>
    <dl class="figures">
      if state.figures is some(figures) {
        <MainFigures figures={figures}/>
      } else {
        for name in ["Outside damper", "Water use", "Chiller load"] {
          <Figure name={name} amount="–" detail="No setting"/>
        }
      }
    </dl>
  </section>
}

view MainFigures(figures: Figures) {
  live heat = F64(state.design.heat)
  live percent = state.unit(:percentage)

  <Figure
    name="Outside damper"
    amount={@percent.reading(figures.outside_share)}
    detail="Return {@percent.reading(1000 - figures.outside_share)}"
  />
  <Figure
    name="Water use"
    amount={state.unit(:water_flow).amount(figures.evaporated)}
    detail="{format_amount(figures.evaporated / @heat, places: 2)} L/kWh"
  />
  <Figure
    name="Chiller load"
    amount={state.unit(:power).reading(figures.chiller_load)}
    detail="{format_amount(F64(figures.chiller_watts) / (10.0 * @heat))}% of the heat"
  />
}

view Figure(name: Str, amount: Str, detail: Str) {
  <div><dt>{name}</dt><dd>{amount}</dd><dd>{detail}</dd></div>
}

table explain_mode(mode: Mode) -> Str {
  :outside_air             => "The weather is within the limits just as it is."
  :mixing                  => "Warm return air brings the outside air within the limits."
  :mixing_and_evaporation  => "Return air is mixed in, and water moistens the blend."
  :evaporation             => "Evaporating water brings the outside air within the limits."
  :evaporation_and_chiller => "Water cools the air as far as the limits allow, and the chiller does the rest."
  :outside_air_and_chiller => "Outside air takes some of the load, but it still needs cooling or drying."
  :recirculation           => "More outside air wouldn't help, so its damper stays at the minimum."
}

fn explain_obstacle(obstacle: Obstacle) -> Text {
  match obstacle {
    :limits_conflict => "No air meets all of these limits at once."
    :too_cold => "Even the least outside air cools the room too much."
    :too_dry => "The air is too dry for the limits, and the evaporator is off."
    :too_humid => "The coil can't dry this much humid air."
    :coil_too_warm => "The coil isn't cold enough to bring the air within the limits."
    :chiller_too_small(needed, _) => {
      power = state.unit(:power)
      "This takes {power.reading(needed)} of chilling, and the chiller's capacity is {power.reading(state.design.chiller_capacity)}."
    }
  }
}

fn advise(obstacle: Obstacle) -> Text {
  remedies = remedies_for(obstacle, state.design, state.operation.outside.air)
  if remedies.is_empty() { return "" }
  " Try {remedies.map(remedy => remedy.label).join(" or ")}."
}
