import test_tabs { BrowserTab, css, open_tab }
import ../helpers { enter, figures, verdict }

with test_tabs

// The name of the humidity field that has the dot.
fn held(tab: BrowserTab) -> Text { tab.texts(css(".held > span")).join("") }

fn open_mild() -> BrowserTab {
  tab = open_tab("/")
  enter(tab, "Temperature", "20")
  enter(tab, "Relative humidity", "50")
  tab
}

test "a dew point that's typed over itself stays put" {
  tab = open_mild()
  expect tab.value("Dew point") == "9.3"
  tab.type("Dew point", "9.3")
  tab.press(each("enter", "tab"))
  expect held(tab) == "Dew point"
  enter(tab, "Temperature", "30")
  expect tab.value("Dew point") == "9.3" and verdict(tab) == "Chillers off: Evaporation."
  expect figures(tab)[2] == "360 L/h" and figures(tab)[4] == "0 kW"
}

test "passing through the humidity fields without typing changes nothing" {
  tab = open_mild()
  for key in ["tab", "enter", "tab", "left", "tab", "tab"] { tab.press(key) }
  expect tab.is_focused("Air pressure") and held(tab) == "Relative humidity"
  enter(tab, "Temperature", "30")
  expect tab.value("Relative humidity") == "50" and figures(tab)[4] == "881 kW"
}
