import test_tabs { BrowserTab, css, open_tab }
import ../helpers { figures }

with test_tabs

fn says(tab: BrowserTab, words: Str) -> Bool { tab.has_text(css(".assumptions dd"), words) }

// rules/accuracy.tests measures what ASHRAE's formula gives here.
test "the note on enthalpy gives the load that the page shows, in either system" {
  tab = open_tab("/?inputs=rise.30~temperature.550~moisture.0")
  expect figures(tab)[4] == "678 kW"
  expect says(tab, "The error grows as the rise shrinks.")
  expect says(tab, "rise of 3 °C, in perfectly dry air at 55 °C, this page gives 678 kW")
  expect says(tab, "where the formula gives 327 kW.")
  tab.click("°F")
  expect says(tab, "rise of 5.4 °F, in perfectly dry air at 131 °F, this page gives 678 kW")
}

test "the page says that humidity below freezing is over ice, unlike a weather report's" {
  tab = open_tab("/")
  expect says(tab, "taken over ice") and says(tab, "Weather reports usually give it over water")
}

test "the page explains the bill in either system, and says what it leaves out" {
  tab = open_tab("/")
  expect says(tab, "straight line from 10 °C to 35 °C") and says(tab, "a sealed room")
  expect says(tab, "leaves out pumps and cooling towers.")
  tab.click("°F")
  expect says(tab, "straight line from 50 °F to 95 °F")
}

test "the page explains the demand charge" {
  tab = open_tab("/")
  expect says(tab, "the chiller's electricity plus the fans', without the servers' own power")
  expect says(tab, "the monthly peaks added together, times the demand price")
  expect says(tab, "no ratchet")
}
