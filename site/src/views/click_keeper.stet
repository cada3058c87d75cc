// A press on a button enters any typed number, and the new figures can move the button before it's
// let go. The browser then clicks only what's around it, so this passes that click on.
import browser

// `area` is where the control was when it was pressed.
data Press { control: HTMLElement, area: DOMRect }

var press: Press? = none

// This has to come before the number is entered.
pub fn note_press(event: browser.PointerEvent) {
  control =
    event.target?.as<browser.Element>()?.closest("button, label")?.as<HTMLElement>() else return
  @press = Press { control, area: control.get_bounding_client_rect() }
}

task follow_press {
  run while @press is not none

  document.on_click(event => end_press(event), capture: true)
  document.on_pointerdown(_ => @press = none, capture: true)
}

fn end_press(event: browser.PointerEvent) {
  Press { control, area } = @press.take() else return
  is_in_place =
    area.left <= event.client_x <= area.right and area.top <= event.client_y <= area.bottom
  is_missed = control.is_connected and not control.contains(event.target?.as<Node>())
  if is_in_place and is_missed { click(control) }
}

action click(control: HTMLElement) {
  overlap if running

  await control.click()
}
