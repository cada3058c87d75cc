// Keeping a design, and how it differs from the current one.
import icons { Icon }
import ../rules/kept { Kept, dials_that_differ }
import ../rules/scenario { Dial, Scenario }
import ../state
import ./comparison { Comparison, Line }

// The row takes the focus when Forget goes.
pub view KeepButtons() {
  <div class="row keep" tabindex="-1">
    <button on.click={state.set_kept(Kept(state.scenario))}>
      <Icon name={icons.pin}/>"Keep this design"
    </button>
    if state.kept is not none {
      <button class="ghost" on.click={state.swap_designs()}>
        <Icon name={icons.arrow_left_right}/>"Swap"
      </button>
      <button class="ghost" on.click={state.set_kept(none)}><Icon name={icons.x}/>"Forget"</button>
    }
  </div>
}

pub view Differences() {
  kept = state.kept_scenario else return
  lines = lines_for(state.scenario, kept)

  <div class="differences">
    if lines.is_empty() {
      <p class="muted">"No input differs between this design and the kept one."</p>
    } else {
      <Comparison
        label="The inputs that differ"
        corner="Inputs that differ"
        headings={["This design", "Kept design"]}
        lines={lines}
      />
    }
  </div>
}

fn lines_for(current: Scenario, kept: Scenario) -> List<Line> {
  var lines = dials_that_differ(current, kept).map(dial => {
    Line { name: dial.label_in(state.system), cells: [entry(dial, current), entry(dial, kept)] }
  })

  if current.design.has_evaporator != kept.design.has_evaporator {
    lines.push(Line { name: "Evaporator", cells: [evaporator(current), evaporator(kept)] })
  }

  lines
}

fn entry(dial: Dial, scenario: Scenario) -> Text {
  state.unit(dial.quantity).entry(scenario.reading(dial) else panic("only weather can be blank"))
}

fn evaporator(scenario: Scenario) -> Text {
  if scenario.design.has_evaporator { "On" } else { "Off" }
}
