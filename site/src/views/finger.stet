// Tells a finger that's dragging or tapping something from one that's scrolling or zooming.
import browser

// A finger may wander this many pixels before it has a direction.
const wander = 8.0

// The event is the one with which the finger came down.
type Finger = absent | landed(PointerEvent) | dragging(PointerEvent) | lifted(PointerEvent)

// A pen scrolls as a finger does.
pub fn is_finger(event: PointerEvent) -> Bool { event.touch or event.pen }

// An element passes its fingers to `land`, and has the style `touch-action: pan-y pinch-zoom`. It
// hears nothing unless one sets off sideways or taps, and a tap is a drag that ends where it
// starts.
pub helper finger_drag(on.start, on.move: PointerEvent, on.end, on.cancel) {
  var finger = Finger.absent

  pub fn land(event: PointerEvent) {
    is_only_finger = browser.event_of(event.handle)?.as<browser.PointerEvent>()?.is_primary
    if is_only_finger == true { @finger = :landed(event) }
  }

  // The second finger of a pinch may land anywhere, so this listens to the whole page.
  task follow {
    run while @finger is not :absent

    document.on_pointerdown(_ => give_up(), capture: true)
    document.on_pointercancel(_ => give_up())
    document.on_pointermove(event => move_to(event))
    document.on_pointerup(_ => lift())

    // A tap is known by its click, which comes after any typed number is entered. A touch that
    // only stops a scroll gives none, and a key's click has a count of 0.
    document.on_click(event => if event.detail > 0 { tap() })
  }

  fn move_to(event: browser.PointerEvent) {
    (:landed(first) | :dragging(first)) = @finger else return
    if event.pointer_id != first.id { return }
    (across, down) = (event.client_x - first.client_x, event.client_y - first.client_y)
    if @finger is :landed(_) {
      if across.hypot(down) < wander { return }
      if down.abs() >= across.abs() { return give_up() }
      @finger = :dragging(first)
      on.start()
    }

    on.move(PointerEvent { ..first, x: first.x + across, y: first.y + down })
  }

  fn lift() {
    match @finger {
      :landed(first) => @finger = :lifted(first)
      :dragging(_) => {
        @finger = :absent
        on.end()
      }
      else => return
    }
  }

  fn tap() {
    :lifted(first) = copy @finger else return
    @finger = :absent
    on.start()
    on.move(first)
    on.end()
  }

  fn give_up() {
    if @finger is :dragging(_) { on.cancel() }
    @finger = :absent
  }
}
