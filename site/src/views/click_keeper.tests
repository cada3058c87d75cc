import test_tabs { BoundingBox, BrowserTab, css, open_tab, wait }
import ../helpers { differences, scroll_to }

with test_tabs

fn button(name: Str) -> Text { css("button", showing: name) }

// This is a point of the window, which stays put however the page moves.
fn point_to(tab: BrowserTab, x: F64, y: F64) {
  tab.point_at(css("html"), x, y - tab.bounding_box(css("html")).y)
}

fn middle(area: BoundingBox) -> (F64, F64) {
  (area.x + area.width / 2.0, area.y + area.height / 2.0)
}

// A hand doesn't hold quite still between pressing and letting go.
fn click_in_place(tab: BrowserTab, target: Str) {
  (x, y) = middle(tab.bounding_box(target))
  point_to(tab, x, y)
  tab.pointer_down()
  point_to(tab, x + 1.0, y)
  tab.pointer_up()
}

fn open_wide() -> BrowserTab {
  tab = open_tab("/")
  tab.resize(1400, 900)
  tab
}

fn type_heat_and_click(tab: BrowserTab, name: Str, y: F64) {
  scroll_to(tab, button(name), y - 16.0)
  tab.type("Server heat", "2000")
  expect middle(tab.bounding_box(button(name))).1.is_near(y, 4.0)
  click_in_place(tab, button(name))
}

test "one click enters the heat, and keeps the design" {
  tab = open_wide()
  type_heat_and_click(tab, "Keep this design", each(450.0, 700.0, 800.0))
  expect tab.value("Server heat") == "2000"
  expect tab.texts(css(".differences"))
    == ["No input differs between this design and the kept one."]
}

test "one click enters the heat, and swaps the designs" {
  tab = open_wide()
  tab.click("Keep this design")
  type_heat_and_click(tab, "Swap", each(450.0, 700.0, 800.0))
  expect differences(tab) == ["Server heat | 1000 kW | 2000 kW"]
}

test "one click enters the heat, and sets the capacity that this heat needs" {
  tab = open_wide()
  type_heat_and_click(tab, "Set the capacity", each(450.0, 700.0, 800.0))
  expect tab.value("Server heat") == "2000" and tab.value("Chiller capacity") == "2217"
}

fn tap_in_place(tab: BrowserTab, target: Str) {
  (x, y) = middle(tab.bounding_box(target))
  tab.finger_down(css("html"), x, y - tab.bounding_box(css("html")).y)
  tab.finger_up()
}

// The address has both designs and the units, which leaves the year's dots.
fn outcome(tab: BrowserTab) -> (Text, Int) {
  wait(400ms)
  (tab.address(), tab.count(css(".cloud")))
}

const controls: List<Text> = [
  button("Keep this design"),
  button("Swap"),
  button("Forget"),
  button("Set the capacity"),
  button("Unreachable"),
  button("°F"),
  css("[aria-label=Reset]"),
  css(".evaporator input"),
  css(".year label.end"),
]

// Between them, these move the bill, the legend and the inputs, and turn on two buttons.
const entries: List<(Text, Text)> = [
  ("Server heat", "2000"),
  ("Highest temperature", "19"),
  ("Highest humidity", "0"),
]

test "on any control, a click or a tap after typing does what it does after Enter" {
  set_time_limit(120s)
  tab = open_wide()
  (label, text) = each(entries)
  is_tap = each(false, true)
  for control in controls {
    outcomes = [true, false].map(is_entered => {
      tab.visit("/?inputs=chiller_capacity.1109~kept~rise.100")
      scroll_to(tab, control, 800.0)
      tab.type(label, text)
      if is_entered {
        tab.press("enter")
        scroll_to(tab, control, 800.0)
      }

      if is_tap { tap_in_place(tab, control) } else { click_in_place(tab, control) }
      outcome(tab)
    })

    expect outcomes[1] == outcomes[0]
  }
}

test "a press that's dragged off its button enters the number, and does nothing more" {
  tab = open_wide()
  scroll_to(tab, button("Keep this design"), 700.0)
  tab.type("Server heat", "2000")
  (x, y) = middle(tab.bounding_box(button("Keep this design")))
  point_to(tab, x, y)
  tab.pointer_down()
  point_to(tab, x + 300.0, y)
  tab.pointer_up()
  expect outcome(tab).0.ends_with("inputs=heat.2000")
}
