import ../rules/scenario { Dial }
import ../rules/units { Unit }
import ../state

// A number field for one dial. A number that's out of range is turned down, with the reason.
pub view DialField(dial: Dial, label: Str = "") {
  var is_refused = false

  live name = dial.label_in(state.system)
  live unit = state.unit(dial.quantity)
  live shown = state.scenario.reading(dial).map(stored => @unit.shortest(stored))
  live is_held = state.scenario.given_humidity().0 == dial

  task forget_refusal {
    restart on @shown

    @is_refused = false
  }

  fn enter(typed: F64?) {
    @is_refused = not (typed is some(number) and state.turn(dial, @unit.to_stored(number)))
  }

  <label class="dial" class.held={@is_held}>
    <span>
      if label.is_empty() { {@name} } else { {label} }
    </span>
    <div class="input">
      <input
        type="number"
        step="any"
        aria-label={@name}
        aria-description={spoken_unit(@unit)}
        value={@shown}
        on.change={enter(value)}
      />
      <span class="muted">{@unit.symbol}</span>
    </div>
    if @is_refused {
      <small class="danger" role="alert">{range_of(dial, @unit)}</small>
    }
  </label>
}

fn spoken_unit(unit: Unit) -> Text? {
  if unit.symbol.is_empty() { return none }
  if unit.symbol.starts_with("per ") { unit.symbol } else { "In {unit.symbol}" }
}

// The ends are rounded inward, so that each is accepted just as it's written.
fn range_of(dial: Dial, unit: Unit) -> Text {
  step = 10.0.powi(-unit.places)
  var least = unit.shortest(dial.least), most = unit.shortest(dial.most)
  if not dial.takes(unit.to_stored(least)) { least = (least + step).round_to(unit.places) }
  if not dial.takes(unit.to_stored(most)) { most = (most - step).round_to(unit.places) }
  "Enter {least} to {unit.with_symbol("{most}")}."
}
