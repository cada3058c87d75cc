import browser
import ../rules/scenario { Dial }
import ../rules/units { Unit }
import ../state
import ./click_keeper

// A number field for one dial. A number that's out of range is turned down, with the reason.
pub view DialField(dial: Dial, label: Str = "") {
  // Whether something has been typed that's yet to be entered.
  var is_typed = false

  live name = dial.label_in(state.system)
  live unit = state.unit(dial.quantity)
  live shown = state.scenario.reading(dial).map(stored => @unit.shortest(stored))
  live is_held = state.scenario.given_humidity().0 == dial

  task forget_entry {
    restart on @shown

    @is_typed = false
    state.set_refused(dial, false)
  }

  task keep_next_click {
    run while @is_typed

    document.on_pointerdown(event => click_keeper.note_press(event), capture: true)
  }

  fn enter(typed: F64?) {
    @is_typed = false
    state.set_refused(dial, not (typed is some(number) and take_number(number)))
  }

  // What's shown may be rounded, so typing it again mustn't move what's kept. But a humidity has
  // to take the dot.
  fn take_number(number: F64) -> Bool {
    if number == @shown and not dial.measures_humidity() { return true }
    state.turn(dial, @unit.to_stored(number))
  }

  // The browser reports no change if the field ends up as it was.
  fn enter_if_retyped(text: Str) {
    if @is_typed and text.to_float() is some(number) and number == @shown { enter(number) }
    @is_typed = false
  }

  <label class="dial" class.held={@is_held}>
    <span>
      if label.is_empty() { {@name} } else { {label} }
    </span>
    // On the field itself, this handler would have the text replaced at each key.
    <div class="input" on.input={@is_typed = true}>
      <input
        type="number"
        step="any"
        aria-label={@name}
        aria-description={spoken_unit(@unit)}
        value={@shown}
        on.change={enter(value)}
        on.keydown={if event.key == "Enter" { enter_if_retyped(value) }}
        on.blur={enter_if_retyped(value)}
      />
      <span class="muted">{@unit.symbol}</span>
    </div>
    if state.refused.has(dial) {
      <small class="danger" role="alert">{range_of(dial, @unit)}</small>
    }
  </label>
}

fn spoken_unit(unit: Unit) -> Text? {
  if unit.symbol.is_empty() { return none }
  if unit.symbol.starts_with("per ") { unit.symbol } else { "In {unit.symbol}" }
}

// The ends are rounded inward, so that each is accepted just as it's written.
fn range_of(dial: Dial, unit: Unit) -> Text {
  step = 10.0.powi(-unit.places)
  var least = unit.shortest(dial.least), most = unit.shortest(dial.most)
  if not dial.takes(unit.to_stored(least)) { least = (least + step).round_to(unit.places) }
  if not dial.takes(unit.to_stored(most)) { most = (most - step).round_to(unit.places) }
  "Enter {least} to {unit.with_symbol("{most}")}."
}
