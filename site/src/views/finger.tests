import random
import test_tabs { BrowserTab, css, open_blank_tab, wait }
import ../helpers { enter, humidity_limits, scroll_to, total_cost, verdict }

with test_tabs

// Points in these are in pixels, where those in an svg would be in its viewBox.
const chart = css(".chart")
const calendar = css(".calendar .hours")

fn slider(name: Str) -> Text { css("[aria-label='Range of {name}']") }

fn open_phone() -> BrowserTab {
  tab = open_blank_tab()
  tab.add_touch_screen()
  tab.resize(390, 800)
  tab.visit("/")
  tab
}

// Returns how far the page scrolled.
fn swipe(tab: BrowserTab, target: Str, from: (F64, F64), by: (F64, F64)) -> F64 {
  scroll_to(tab, target, if by.1 <= 0.0 { 400.0 } else { 100.0 })
  tab.finger_down(target, from.0, from.1)
  top = tab.bounding_box(css("main")).y
  tab.finger_move(target, from.0 + by.0, from.1 + by.1)
  tab.finger_up()
  top - tab.bounding_box(css("main")).y
}

// One finger holds still, and the other slides away from it, toward the farther edge. Returns
// whether the page zoomed in.
fn pinch(tab: BrowserTab, target: Str, x: F64, y: F64) -> Bool {
  away = if x < 180.0 { 1.0 } else { -1.0 }
  tab.finger_down(target, x, y)
  tab.finger_down(target, x + 40.0 * away, y, finger: 2)
  tab.finger_move(target, x + 140.0 * away, y, finger: 2)
  is_zoomed = tab.bounding_box(css("html")).width > 400.0
  tab.finger_up()
  tab.finger_up(finger: 2)
  is_zoomed
}

// A slider is 362 px long. Its thumbs take 32 of those, which leaves 330 for its range.

test "a swipe up from the dew point's slider only scrolls" {
  tab = open_phone()
  expect swipe(tab, slider("dew point"), (0.85 * 362.0, 12.0), (0.0, -250.0)) > 200.0
  expect tab.value("Highest dew point") == "15" and tab.value("Guideline") == "recommended_2008"
  expect tab.value("Slide the highest dew point") == "150"
  expect total_cost(tab).starts_with("Total cost | 91,843 |")
}

test "a swipe doesn't push a limit on humidity, and a sideways drag does" {
  tab = open_phone()
  enter(tab, "Lowest humidity", "59")
  thumb = 8.0 + 330.0 * 59.0 / 94.0
  for x in [thumb - 12.0, thumb, 1.0, 361.0] {
    expect swipe(tab, slider("humidity"), (x, 12.0), (0.0, -250.0)) > 200.0
    expect humidity_limits(tab) == ("59", "60")
  }

  expect swipe(tab, slider("humidity"), (thumb, 12.0), (8.0 + 247.5 - thumb, 0.0)) == 0.0
  expect humidity_limits(tab) == ("70.5", "71.5")
  expect swipe(tab, slider("humidity"), (24.0 + 247.5, 12.0), (100.0, 0.0)) == 0.0
  expect humidity_limits(tab) == ("70.5", "95")
}

fn weather(tab: BrowserTab) -> (Text, Text, List<Text>) {
  (tab.value("Temperature"), tab.value("Wet bulb"), tab.texts(css(".held > span")))
}

test "a swipe up from the chart only scrolls, and a pinch only zooms" {
  tab = open_phone()
  enter(tab, "Temperature", "31")
  enter(tab, "Wet bulb", "19")
  expect swipe(tab, chart, (250.0, 200.0), (0.0, -200.0)) > 150.0
  expect weather(tab) == ("31", "19", ["Wet bulb"]) and verdict(tab) == "Chillers off: Evaporation."
  expect pinch(tab, chart, 160.0, 200.0)
  expect weather(tab) == ("31", "19", ["Wet bulb"]) and verdict(tab) == "Chillers off: Evaporation."
}

// The plot runs from x = 14 at -10 °C to 786 at 50 °C, and from y = 556 at 0 g/kg to 12 at 28.
test "a tap on the chart picks its weather, and a drag that starts sideways may go any way" {
  tab = open_phone()
  tab.finger_down(css(".chart > svg"), 400.0, 400.0)
  tab.finger_up()
  expect is_near(tab, 20.0, 8.03)

  tab.finger_down(css(".chart > svg"), 400.0, 400.0)
  top = tab.bounding_box(chart).y
  tab.finger_move(css(".chart > svg"), 593.0, 400.0)
  tab.finger_move(css(".chart > svg"), 593.0, 167.0)
  tab.finger_up()
  expect is_near(tab, 35.0, 20.02) and tab.bounding_box(chart).y == top
}

// A pixel is about a fifth of a degree, or 0.12 g/kg.
fn is_near(tab: BrowserTab, celsius: F64, grams: F64) -> Bool {
  (tab.value("Temperature").to_float() else -99.0).is_near(celsius, 0.21)
    and (tab.value("Moisture").to_float() else -99.0).is_near(grams, 0.13)
}

// Whatever a finger can change. A new one belongs here.
const surfaces: List<Text> = [
  chart,
  calendar,
  slider("temperature"),
  slider("dew point"),
  slider("humidity"),
]

// The address has every input.
fn inputs(tab: BrowserTab) -> Text {
  wait(400ms)
  tab.address()
}

test "from anywhere on any surface, a steep swipe only scrolls and a pinch only zooms" {
  set_time_limit(120s)
  tab = open_phone()
  before = inputs(tab)
  surface = each(surfaces)
  area = tab.bounding_box(surface)
  var rng = random.new(1)
  for _ in 0..4 {
    (x, y) =
      (2.0 + rng.float() * (area.width - 4.0), 2.0 + rng.float() * min(area.height - 4.0, 230.0))

    // Nothing changes even while a finger rests there.
    tab.finger_down(surface, x, y)
    expect inputs(tab) == before
    tab.cancel_touch()

    for down in [-90.0, 90.0] {
      expect swipe(
        tab,
        surface,
        (x, y),
        ((rng.float() * 140.0 - 70.0).clamp(-x, area.width - x), down),
      ) * down < 0.0
      expect inputs(tab) == before
    }

    expect pinch(tab, surface, x, y)
    expect inputs(tab) == before
  }
}

test "a pinch changes no input though its first finger slid, wherever its second lands" {
  set_time_limit(120s)
  tab = open_phone()
  before = inputs(tab)
  surface = each(surfaces)
  for (second, x) in [(surface, 280.0), (css("html"), 4.0)] {
    tab.finger_down(surface, 150.0, 12.0)
    tab.finger_move(surface, 110.0, 12.0)
    expect inputs(tab) != before
    y = tab.bounding_box(surface).y - tab.bounding_box(second).y + 12.0
    tab.finger_down(second, x, y, finger: 2)
    tab.finger_move(surface, 60.0, 12.0)
    tab.finger_up(finger: 2)
    tab.finger_move(surface, 30.0, 12.0)
    tab.finger_up()
    expect inputs(tab) == before
  }
}

test "on any surface, a finger's tap or sideways drag enters what the mouse's does" {
  set_time_limit(120s)
  tab = open_phone()
  usual = inputs(tab)
  surface = each(surfaces)
  for (from, to) in [(100.0, 100.0), (300.0, 300.0), (100.0, 40.0), (300.0, 250.0)] {
    tab.point_at(surface, from, 12.0)
    tab.pointer_down()
    tab.point_at(surface, to, 12.0)
    tab.pointer_up()
    by_mouse = inputs(tab)
    scroll_to(tab, surface, 400.0)
    tab.click("Reset")

    tab.finger_down(surface, from, 12.0)
    if to != from { tab.finger_move(surface, to, 12.0) }
    tab.finger_up()
    expect inputs(tab) == by_mouse and by_mouse != usual
    tab.click("Reset")
  }
}

test "a swipe from a thumb that the mouse is resting on changes no input" {
  tab = open_phone()
  before = inputs(tab)
  scroll_to(tab, slider("humidity"), 400.0)
  tab.point_at(slider("humidity"), 12.0, 12.0)
  tab.finger_down(slider("humidity"), 12.0, 12.0)
  tab.finger_move(slider("humidity"), 12.0, -100.0)
  tab.finger_up()
  expect inputs(tab) == before
}

test "turning the wheel changes no input, even over the one that has the focus" {
  tab = open_phone()
  before = inputs(tab)
  for target in ["Server heat", "Guideline", "Slide the highest humidity", css(".chart > svg")] {
    tab.focus(target)
    tab.scroll_by(target, 0.0, 100.0)
    expect inputs(tab) == before
  }
}
