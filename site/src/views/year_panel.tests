import test_tabs { BrowserTab, css, open_tab }
import ../helpers { enter, verdict }
import ../rules/air { saturation, sea_level }
import ../year/climates { Climate }

with test_tabs

fn totals(tab: BrowserTab) -> List<Text> { tab.texts(css(".totals dd")) }

// With the usual limits, the chillers are off when the dew point is at most 15 °C, and the air has
// no more heat than it would at 27 °C and that dew point.
fn free_hours(climate: Climate) -> Int {
  climate.hours().count(weather => {
    water = weather.water(sea_level)
    water <= 10_647 and 41 * weather.temperature + water <= 41 * 270 + 10_647
  })
}

test "the hours without a chiller are counted for the climate that's chosen" {
  tab = open_tab("/")
  expect totals(tab)[1] == "{free_hours(:four_seasons).with_commas()} hours"
  tab.type("Climate", "Hot desert (made up)")
  expect totals(tab)[1] == "{free_hours(:hot_desert).with_commas()} hours"
}

test "with no chiller, its hours become unreachable, and the page says that they're left out" {
  tab = open_tab("/")
  before = totals(tab)
  expect tab.count(css(".caveat")) == 0
  enter(tab, "Chiller capacity", "0")
  expect totals(tab)[..6] == before[..2] + ["0.0%", "0 hours"] + before[2..4]
  expect totals(tab)[8..] == ["0 MWh", "Peak 0 kW"] and tab.count(css(".caveat")) == 1
}

test "a year that's all unreachable has no water to share out" {
  tab = open_tab("/")
  enter(tab, "Highest humidity", "5")
  expect totals(tab)[4..] == ["100.0%", "8,760 hours", "0 m³", "0 MWh", "Peak 0 kW"]
}

test "an hour that's picked becomes the weather, until the weather is changed" {
  tab = open_tab("/")
  tab.point_at(css(".calendar svg"), 195.5, 15.5)
  tab.pointer_down()
  tab.pointer_up()
  tab.point_at(css(".calendar svg"), 20.5, 3.5)
  expected = Climate.four_seasons.hours()[195 * 24 + 15]
  expect tab.value("Temperature") == "{F64(expected.temperature) / 10.0}"
  expect tab.has_text(css(".picked-hour"), "15 July, 15:00") and tab.count(css(".picked")) == 1
  expect verdict(tab).contains(tab.texts(css(".picked-hour strong"))[0])
  enter(tab, "Temperature", "1")
  expect tab.count(css(".picked")) == 0
}

test "the arrow keys go round the year" {
  tab = open_tab("/")
  tab.focus(css(".calendar svg"))
  for key in ["right", "left", "down"] { tab.press(key) }
  expect tab.has_text(css(".picked-hour"), "31 December, 01:00")
}
