import test_tabs { css, open_tab, wait }
import ./helpers {
  charges, differences, enter, figures, humidity_limits, savings, set_weather, sizing,
  supply_temperature, verdict,
}

with test_tabs

test "a reload keeps the inputs, the units and the climate" {
  tab = open_tab("/")
  set_weather(tab, "33", "7")
  enter(tab, "Lowest temperature", "29")
  tab.click("Evaporator")
  tab.click("°F")
  tab.type("Climate", "Cold north (made up)")
  before = figures(tab)
  wait(1s)
  tab.reload()
  expect figures(tab) == before and not tab.is_checked("Evaporator")
  expect tab.value("Lowest temperature") == "84.2" and tab.value("Climate") == "cold_north"
}

test "a link that's copied straight after a change has that change" {
  tab = open_tab("/")
  enter(tab, "Server heat", "2500")
  tab.click("Copy link")
  expect tab.is_visible("The link is copied.")
  (_, query) = "{tab.copied() else ""}".cut('?')
  expect open_tab("/?{query else ""}", browser: "other").value("Server heat") == "2500"
}

test "a link opens with the kept design and all of the comparison" {
  tab = open_tab("/")
  tab.click("Keep this design")
  tab.type("Guideline", "ASHRAE allowable, class A1")
  tab.click("Copy link")
  (_, query) = "{tab.copied() else ""}".cut('?')
  other = open_tab("/?{query else ""}", browser: "other")
  expect differences(other).size == 6 and differences(other) == differences(tab)
  expect (charges(other), savings(other), sizing(other))
    == (charges(tab), savings(tab), sizing(tab))
}

test "an older link has nothing kept, and a reload follows Keep and Forget" {
  tab = open_tab("/?units=metric&climate=four_seasons&inputs=heat.2000")
  expect not tab.is_visible("Swap")
  for (button, is_kept) in [("Keep this design", true), ("Forget", false)] {
    tab.click(button)
    wait(1s)
    tab.reload()
    expect tab.is_visible("Swap") == is_kept
  }
}

test "writing the address doesn't disturb a field that's half typed" {
  tab = open_tab("/")
  enter(tab, "Server heat", "2500")
  tab.type("Temperature", "3")
  wait(1s)
  expect tab.is_focused("Temperature") and tab.value("Temperature") == "3"
}

test "a damaged link says so, and none of it is used" {
  tab = open_tab("/?inputs=heat.2500~rise.9999")
  expect tab.is_visible("That link is damaged, so these are the usual inputs.")
  expect tab.value("Server heat") == "1000"
}

const widened = "That link's range of humidity was too narrow, so it's been widened to one point."

test "a link with one humidity target is widened, says so, and keeps its other inputs" {
  lowest = each(450, 440)
  limits = "lowest_humidity.{lowest}~highest_humidity.450"
  tab = open_tab("/?inputs=temperature.100~{limits}~moisture.5900~no_evaporator")
  expect verdict(tab) == "Chillers off: Mixing."
  expect figures(tab)[0] == "58.8%" and supply_temperature(tab) == "18.4 °C"
  expect humidity_limits(tab) == ("44", "45") and not tab.is_checked("Evaporator")
  expect tab.is_visible(widened) == (lowest == 450)
}

test "so is one at either end of the scale" {
  (given, limits) = each(
    ("lowest_humidity.950~highest_humidity.950", ("94", "95")),
    ("highest_humidity.0", ("0", "1")),
  )

  tab = open_tab("/?inputs={given}")
  expect humidity_limits(tab) == limits and tab.is_visible(widened)
}
