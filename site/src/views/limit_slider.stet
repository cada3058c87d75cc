// A slider with a thumb for each of a pair of limits. It's two of the browser's own, on one track.
import ../rules/limits { Limits }
import ../rules/scenario { Dial }
import ../state
import ./finger { finger_drag, is_finger }

// In pixels, as limit_slider.css has it.
const thumb_width = 16.0

// A thumb stops at its partner, unless it can push that along.
pub view LimitSlider(name: Str, lowest: Dial, highest: Dial, can_push: Bool) {
  live (low, high) = (limit(lowest), limit(highest))

  <div
    class="slider"
    role="group"
    aria-label="Range of {name}"
    style.--low={share_of_track(lowest, @low)}
    style.--high={share_of_track(highest, @high)}
  >
    <Thumb
      dial={lowest}
      margin={0.5 * thumb_width}
      label="Slide the lowest {name}"
      on.slide={_ = state.turn(lowest, if can_push { value } else { min(value, @high) })}
    />
    <Thumb
      dial={highest}
      margin={1.5 * thumb_width}
      label="Slide the highest {name}"
      on.slide={_ = state.turn(highest, if can_push { value } else { max(value, @low) })}
    />
  </div>
}

// The browser's own slider moves as soon as it's touched, and can't be pinched. So it's left to the
// mouse and the keys, and fingers are followed here. `margin` is how far the thumb's middle stays
// from the left edge.
view Thumb(dial: Dial, margin: F64, label: Str, on.slide: Int) {
  var is_under_mouse = false

  // A finger can still reach the browser's thumb, as when the mouse is resting on it.
  var is_touched = false
  var limits_before: Limits? = none

  live finger = finger_drag(
    on.start: @limits_before = state.design.limits,
    on.move: on.slide(value_at(dial, (value.x - margin) / (value.width - 2.0 * thumb_width))),
    on.end: @limits_before = none,
    on.cancel: if @limits_before.take() is some(limits) { state.set_limits(limits) },
  )

  <input
    type="range"
    aria-label={label}
    aria-valuetext={state.unit(dial.quantity).entry(limit(dial))}
    min={dial.least}
    max={dial.most}
    value={limit(dial)}
    class.under-mouse={@is_under_mouse}
    on.pointerenter={@is_under_mouse = not is_finger(event)}
    on.pointerleave={@is_under_mouse = false}
    on.pointerdown={if is_finger(event) { @finger.land(event) }}
    on.touchstart={@is_touched = true}
    on.touchend={@is_touched = false}
    on.touchcancel={@is_touched = false}
    on.input={if not @is_touched { on.slide(value) }}
  />
}

fn limit(dial: Dial) -> Int {
  state.scenario.reading(dial) else panic("a limit always has a value")
}

fn share_of_track(dial: Dial, value: Int) -> F64 {
  F64(value - dial.least) / F64(dial.most - dial.least)
}

// Past an end of the track, this is the value at that end.
fn value_at(dial: Dial, share: F64) -> Int {
  span = dial.most - dial.least
  dial.least + (share * F64(span)).round().to_int_clamped(0, span)
}
