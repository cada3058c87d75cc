import test_tabs { BrowserTab, css, open_tab }
import ../helpers { enter, humidity_limits }

with test_tabs

test "a limit on humidity that's slid close to its partner, or past it, pushes it a point away" {
  tab = open_tab("/")
  for (end, slid_to, limits) in [
    ("lowest", "590", ("59", "60")), ("lowest", "595", ("59.5", "60.5")),
    ("lowest", "800", ("80", "81")), ("lowest", "500", ("50", "81")),
    ("highest", "500", ("49", "50")), ("highest", "200", ("19", "20")),
  ] {
    tab.type("Slide the {end} humidity", slid_to)
    expect humidity_limits(tab) == limits
  }

  expect tab.value("Slide the lowest humidity") == "190"
}

test "the keys take each limit on humidity to the ends of its own range" {
  tab = open_tab("/")
  tab.press_in("Slide the highest humidity", "end")
  expect humidity_limits(tab) == ("0", "95")
  tab.press_in("Slide the lowest humidity", "end")
  expect humidity_limits(tab) == ("94", "95")
  tab.press_in("Slide the highest humidity", "left")
  expect humidity_limits(tab) == ("93.9", "94.9")
  tab.press_in("Slide the highest humidity", "home")
  expect humidity_limits(tab) == ("0", "1")
}

test "the other limits stop at their partners, and may be equal" {
  (name, shown, stored) = each(("temperature", "27", "270"), ("dew point", "15", "150"))
  tab = open_tab("/")
  tab.press_in("Slide the lowest {name}", "end")
  tab.press("right")
  tab.press_in("Slide the highest {name}", "home")
  expect tab.value("Lowest {name}") == shown and tab.value("Highest {name}") == shown
  expect tab.value("Slide the lowest {name}") == stored
  expect tab.value("Slide the highest {name}") == stored
}

// At this width the track is 284 px long. The thumbs take 32 of those, which leaves 252 for 94%.
fn point_to(tab: BrowserTab, x: F64) {
  tab.point_at(css("[aria-label='Range of humidity']"), x, 12.0)
}

fn drag(tab: BrowserTab, from: F64, to: F64) {
  point_to(tab, from)
  tab.pointer_down()
  point_to(tab, (from + to) / 2.0)
  point_to(tab, to)
  tab.pointer_up()
}

test "a thumb can be dragged through its partner, and either can then be grabbed" {
  tab = open_tab("/")
  tab.resize(1400, 1000)
  drag(tab, 8.0, 8.0 + 189.0)
  expect humidity_limits(tab) == ("70.5", "71.5")
  drag(tab, 24.0 + 189.0, 24.0 + 252.0)
  expect humidity_limits(tab) == ("70.5", "95")
  drag(tab, 8.0 + 189.0, 8.0 + 126.0)
  expect humidity_limits(tab) == ("47", "95")
}

test "a temperature's thumb stays at its partner while the pointer goes on" {
  tab = open_tab("/")
  tab.resize(1400, 1000)
  tab.point_at(css("[aria-label='Range of temperature']"), 90.0, 12.0)
  tab.pointer_down()
  for x in [200.0, 260.0] {
    tab.point_at(css("[aria-label='Range of temperature']"), x, 12.0)
    expect tab.value("Slide the lowest temperature") == "270"
  }

  expect tab.value("Lowest temperature") == "27" and tab.value("Highest temperature") == "27"
}

test "a press on the track moves the nearer thumb" {
  tab = open_tab("/")
  tab.resize(1400, 1000)
  drag(tab, 8.0 + 63.0, 8.0 + 63.0)
  expect humidity_limits(tab) == ("23.5", "60")
  drag(tab, 24.0 + 126.0, 24.0 + 126.0)
  expect humidity_limits(tab) == ("23.5", "48")
}

// A screen reader falls back on the bare value.
fn announced(tab: BrowserTab, slider: Str) -> Text {
  tab.attribute(slider, "aria-valuetext") else tab.value(slider)
}

test "a slider announces its limit in the units that are shown" {
  tab = open_tab("/")
  expect announced(tab, "Slide the lowest temperature") == "18 °C"
  expect announced(tab, "Slide the highest humidity") == "60%"
  tab.click("°F")
  expect announced(tab, "Slide the lowest temperature") == "64.4 °F"
  expect announced(tab, "Slide the highest humidity") == "60%"
}

const limit_fields: List<Text> = [
  "Lowest temperature", "Highest temperature", "Lowest dew point", "Highest dew point",
  "Lowest humidity", "Highest humidity",
]

fn expect_sliders_match_fields(tab: BrowserTab) {
  expect tab.count(css("input[type=range]")) == limit_fields.size
  for field in limit_fields {
    unit = tab.texts(css("input[aria-label='{field}'] + span")).join("")
    shown = if unit == "%" { "{tab.value(field)}%" } else { "{tab.value(field)} {unit}" }
    expect announced(tab, "Slide the {field.lower_ascii()}") == shown
  }
}

test "every slider announces its field's number and unit, however the limit was set" {
  tab = open_tab("/?units={each("metric", "us")}&inputs=lowest_dew_point.-178~highest_humidity.3")
  expect_sliders_match_fields(tab)
  for field in limit_fields {
    enter(tab, field, "42")
    expect_sliders_match_fields(tab)
    for key in ["left", "end", "home"] {
      tab.press_in("Slide the {field.lower_ascii()}", key)
      expect_sliders_match_fields(tab)
    }
  }

  tab.type("Guideline", "ASHRAE allowable, class A1")
  expect_sliders_match_fields(tab)
}
