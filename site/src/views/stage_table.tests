import test_tabs { BrowserTab, css, open_tab }
import ../helpers { enter, set_weather, verdict }

with test_tabs

fn rows(tab: BrowserTab) -> List<Text> {
  tab.texts(css(".stages tbody :is(td, th)")).chunks(8).map(cells => cells.join(" | "))
}

// The handbook's fuller formula gives wet bulbs of 20.11, 22.74 and 19.15 °C.
test "the table has each stage of evaporation and chilling" {
  tab = open_tab("/")
  set_weather(tab, "40", "6.547")
  expect rows(tab) == [
    "Outside air | 40.0 °C | 14.3% | 7.8 °C | 20.0 °C | 6.55 g/kg | 57.4 kJ/kg | –",
    "Return air | 39.0 °C | 24.4% | 15.0 °C | 22.6 °C | 10.65 g/kg | 66.6 kJ/kg | –",
    "After mixing | 40.0 °C | 14.3% | 7.8 °C | 20.0 °C | 6.55 g/kg | 57.4 kJ/kg | –",
    "After evaporation | 30.0 °C | 40.2% | 15.0 °C | 20.0 °C | 10.65 g/kg | 57.4 kJ/kg | 4.10 g/kg evaporates",
    "After chilling (supply) | 27.0 °C | 47.8% | 15.0 °C | 19.1 °C | 10.65 g/kg | 54.3 kJ/kg | –",
  ]
}

test "unreachable fog has one row, which is saturated and shows what condenses" {
  tab = open_tab("/")
  enter(tab, "Chiller capacity", "0")
  set_weather(tab, "20", "16")
  expect rows(tab) == [
    "Outside air | 20.0 °C | 100.0% | 20.0 °C | 20.0 °C | 14.70 g/kg | 57.2 kJ/kg | 1.31 g/kg condenses",
  ]
}

test "a wet bulb below freezing is over ice, whether it's given or worked out" {
  tab = open_tab("/")
  tab.type("Guideline", "ASHRAE recommended, 2015")
  tab.click("Evaporator")
  enter(tab, "Temperature", "3.5")
  enter(tab, "Wet bulb", "-1")
  expect tab.value("Moisture") == "1.87" and verdict(tab) == "Chillers off: Mixing."
  enter(tab, "Air pressure", "83.4")
  expect tab.value("Moisture") == "2.62"
  enter(tab, "Air pressure", "101.325")
  enter(tab, "Moisture", "1.87")
  expect tab.value("Wet bulb") == "-1" and rows(tab)[0].split_text(" | ").list()[4] == "−1.0 °C"
}
