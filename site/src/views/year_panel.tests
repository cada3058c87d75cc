import test_tabs { BrowserTab, css, open_tab, role }
import ../helpers { enter, epw_file, open_file, verdict }
import ../rules/air { saturation, sea_level }
import ../year/climates { Climate }

with test_tabs

fn totals(tab: BrowserTab) -> List<Text> { tab.texts(css(".totals dd")) }

// With the usual limits, the chillers are off when the dew point is at most 15 °C, and the air has
// no more heat than it would at 27 °C and that dew point.
fn free_hours(climate: Climate) -> Int {
  climate.hours().count(weather => {
    water = weather.water(sea_level)
    water <= 10_647 and 41 * weather.temperature + water <= 41 * 270 + 10_647
  })
}

test "the hours without a chiller are counted for the climate that's chosen" {
  tab = open_tab("/")
  expect totals(tab)[1] == "{free_hours(:four_seasons).with_commas()} hours"
  tab.type("Climate", "Hot desert (made up)")
  expect totals(tab)[1] == "{free_hours(:hot_desert).with_commas()} hours"
}

test "with no chiller, its hours become unreachable, and the page says that they're left out" {
  tab = open_tab("/")
  before = totals(tab)
  expect tab.count(css(".caveat")) == 0
  enter(tab, "Chiller capacity", "0")
  expect totals(tab)[..6] == before[..2] + ["0.0%", "0 hours"] + before[2..4]
  expect totals(tab)[8..] == ["0 MWh", "Peak 0 kW"] and tab.count(css(".caveat")) == 1
}

test "a year that's all unreachable has no water to share out" {
  tab = open_tab("/")
  enter(tab, "Highest humidity", "5")
  expect totals(tab)[4..] == ["100.0%", "8,760 hours", "0 m³", "0 MWh", "Peak 0 kW"]
}

test "an hour that's picked becomes the weather, until the weather is changed" {
  tab = open_tab("/")
  tab.point_at(css(".calendar svg"), 195.5, 15.5)
  tab.pointer_down()
  tab.pointer_up()
  tab.point_at(css(".calendar svg"), 20.5, 3.5)
  expected = Climate.four_seasons.hours()[195 * 24 + 15]
  expect tab.value("Temperature") == "{F64(expected.temperature) / 10.0}"
  expect tab.has_text(css(".picked-hour"), "15 July, 15:00") and tab.count(css(".picked")) == 1
  (dot, calendar) = (tab.bounding_box(css(".picked")), tab.bounding_box(css(".calendar svg")))
  expect ((dot.x + dot.width / 2.0 - calendar.x) / calendar.width).is_near(195.5 / 365.0, 0.002)
  expect ((dot.y + dot.height / 2.0 - calendar.y) / calendar.height).is_near(15.5 / 24.0, 0.01)
  expect verdict(tab).contains(tab.texts(css(".picked-hour strong"))[0])
  enter(tab, "Temperature", "1")
  expect tab.count(css(".picked")) == 0
}

test "the arrow keys go round the year" {
  tab = open_tab("/")
  tab.focus(css(".calendar svg"))
  for key in ["right", "left", "down"] { tab.press(key) }
  expect tab.has_text(css(".picked-hour"), "31 December, 01:00")
}

// Each day has 12 hours of mixing, 6 of evaporation, 4 of evaporation and chilling, and 2 that are
// unreachable. A dew point of 5 °C is 5.402 g/kg, and one of 10 °C is 7.63.
fn patterned_year() -> Text {
  epw_file(hour => match hour % 24 {
    0..=11 => "12.0,10.0,88,101325"
    12..=17 => "37.0,5.0,14,101325"
    18..=21 => "40.0,10.0,17,101325"
    else => "45.0,35.0,59,101325"
  })
}

test "a site's file gives totals, a table and a calendar that match a sum by hand" {
  tab = open_tab("/")
  open_file(tab, "site.epw", patterned_year())

  // Evaporation takes 1,200 L/h. With the chiller it takes 3.017 g/kg, which is 883 L/h, and leaves
  // 5.64 of the 12 degrees, which is 470.1 kW.
  expect totals(tab) == [
    "75.0%", "6,570 hours", "16.7%", "1,460 hours", "8.3%", "730 hours",
    "3,917 m³", "0.49 L/kWh", "686 MWh", "Peak 471 kW",
  ]
  expect tab.texts(css(".year tbody :is(td, th)")).chunks(5).map(cells => cells.join(" | ")) == [
    "Mixing | 4,380 | 50.0% | 0 m³ | 0 MWh",
    "Evaporation | 2,190 | 25.0% | 2,628 m³ | 0 MWh",
    "Evaporation and chiller | 1,460 | 16.7% | 1,289 m³ | 686 MWh",
    "Unreachable | 730 | 8.3% | – | –",
  ]
  for (zone, from, to) in [("mixing", 0, 12), ("evaporation", 12, 18), ("unreachable", 22, 24)] {
    expect tab.attribute(css(".calendar [data-mode={zone}]"), "d")
      == List.filled_by(365, day => "M{day} {from}h1V{to}h-1Z").join("")
  }
}

test "a small room's year isn't rounded up to a whole kilowatt every hour" {
  // 1,460 hours at 47% of 3 kW.
  tab = open_tab("/")
  open_file(tab, "site.epw", patterned_year())
  enter(tab, "Server heat", "3")
  enter(tab, "Chiller capacity", "3")
  expect totals(tab)[8..] == ["2.1 MWh", "Peak 2 kW"]
}

test "a file sets the pressure, and its site stays on the list" {
  tab = open_tab("/")
  open_file(tab, "high.epw", epw_file(_ => "20.0,10.0,52,83400"))
  expect tab.value("Air pressure") == "83.4"
  expect tab.is_visible("The air pressure is now 83.400 kPa, the mean at Testville.")
  tab.type("Climate", "Humid tropics (made up)")
  expect totals(tab)[1] == "0 hours"
  tab.type("Climate", "Testville")
  expect totals(tab)[1] == "8,760 hours"
}

fn pressure_warning(tab: BrowserTab) -> List<Text> { tab.texts(css(".year .alert.warning")) }

test "a site's year says so when a reset has put it at sea level" {
  tab = open_tab("/")
  open_file(tab, "high.epw", epw_file(_ => "20.0,10.0,52,83400"))
  expect pressure_warning(tab).is_empty()
  tab.click("Reset")
  expect pressure_warning(tab)
    == ["This year is worked out at 101.325 kPa, but the mean at Testville is 83.400 kPa."]
}

test "so it does when a file has no pressure to use, and the last one's is left" {
  tab = open_tab("/")
  open_file(tab, "high.epw", epw_file(_ => "20.0,10.0,52,83400"))
  pressure = each("999999", "58500")
  open_file(tab, "other.epw", epw_file(_ => "20.0,10.0,52,{pressure}"))
  expect pressure_warning(tab) == [
    "This year is worked out at 83.400 kPa, since the file's air pressure is missing or out of range.",
  ]
}

type Step = open_high | open_blank | type_pressure | reset | pick_climate | pick_site

test "whatever is done, a site's year is at its own pressure, or else the page says which" {
  set_time_limit(120s)
  tab = open_tab("/")
  var site_pressure = "", is_site_shown = false
  for step in [Step.open_high, each(Step.all), each(Step.all)] {
    match step {
      :open_high => {
        open_file(tab, "high.epw", epw_file(_ => "20.0,10.0,52,83412"))
        (site_pressure, is_site_shown) = ("83.412", true)
      }
      :open_blank => {
        open_file(tab, "blank.epw", epw_file(_ => "20.0,10.0,52,999999"))
        (site_pressure, is_site_shown) = ("", true)
      }
      :type_pressure => enter(tab, "Air pressure", "90.123")
      :reset => if not tab.is_disabled("Reset") { tab.click("Reset") }
      :pick_climate | :pick_site => {
        is_site_shown = step == :pick_site
        tab.type("Climate", if is_site_shown { "Testville" } else { "Mild coast (made up)" })
      }
    }

    used = tab.value("Air pressure")
    warnings = pressure_warning(tab)
    expect warnings.size == if is_site_shown and used != site_pressure { 1 } else { 0 }
    expect warnings.all(warning => warning.contains("worked out at {used} kPa"))
  }
}

test "the wrong file is explained, and changes nothing" {
  tab = open_tab("/")
  before = totals(tab)
  open_file(tab, "notes.txt", "Buy filters")
  expect tab.texts(css(".year [role=alert]"))
    == ["Couldn't use notes.txt. It isn't an EPW weather file."]
  expect totals(tab) == before
  open_file(tab, "site.epw", patterned_year())
  expect tab.count(css(".year [role=alert]")) == 0
}

test "the year is plotted on the chart, whose scale grows to hold it" {
  tab = open_tab("/")
  open_file(tab, "site.epw", patterned_year())
  expect tab.count(css(".cloud")) == 0 and tab.texts(css(".tick.up")).last() == "25"
  tab.click("Plot the year on the chart")

  // The commonest weather, 12 °C and 7.5 g/kg, has the largest dot, on a scale that reaches 40
  // g/kg.
  path = tab.attribute(css(".cloud"), "d") else ""
  expect path.starts_with("M297.1 454m-6 0") and path.bytes.count(byte => byte == 'M') == 4
  expect tab.texts(css(".tick.up")).last() == "40"
}

test "a touch that's interrupted picks nothing" {
  tab = open_tab("/")
  tab.finger_down(css(".calendar svg"), 175.5, 15.5)
  tab.finger_move(css(".calendar svg"), 195.5, 15.5)
  expect tab.count(css(".picked")) == 1
  tab.cancel_touch()
  expect tab.count(css(".picked")) == 0 and tab.value("Temperature") == "6"
}
