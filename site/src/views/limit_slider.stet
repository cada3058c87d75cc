// A slider with a thumb for each of a pair of limits. It's two of the browser's own, on one track.
import ../rules/scenario { Dial }
import ../state

// A thumb stops at its partner, unless it can push that along.
pub view LimitSlider(name: Str, lowest: Dial, highest: Dial, can_push: Bool) {
  live (low, high) = (limit(lowest), limit(highest))

  <div
    class="slider"
    role="group"
    aria-label="Range of {name}"
    style.--low={share_of_track(lowest, @low)}
    style.--high={share_of_track(highest, @high)}
  >
    <Thumb
      dial={lowest}
      label="Slide the lowest {name}"
      on.slide={_ = state.turn(lowest, if can_push { value } else { min(value, @high) })}
    />
    <Thumb
      dial={highest}
      label="Slide the highest {name}"
      on.slide={_ = state.turn(highest, if can_push { value } else { max(value, @low) })}
    />
  </div>
}

view Thumb(dial: Dial, label: Str, on.slide: Int) {
  <input
    type="range"
    aria-label={label}
    aria-valuetext={state.unit(dial.quantity).entry(limit(dial))}
    min={dial.least}
    max={dial.most}
    value={limit(dial)}
    on.input={on.slide(value)}
  />
}

fn limit(dial: Dial) -> Int {
  state.scenario.reading(dial) else panic("a limit always has a value")
}

fn share_of_track(dial: Dial, value: Int) -> F64 {
  F64(value - dial.least) / F64(dial.most - dial.least)
}
