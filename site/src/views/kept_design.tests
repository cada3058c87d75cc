import test_tabs { BrowserTab, css, open_tab }
import ../helpers {
  charges, demand_and_total, differences, enter, figures, priced_hours, savings, sizing, total_cost,
  verdict,
}

with test_tabs

const same = "No input differs between this design and the kept one."

fn keep_usual_design() -> BrowserTab {
  tab = open_tab("/")
  tab.click("Keep this design")
  tab
}

// The current design's cell, and the kept one's.
fn designs_in(row: Text) -> (Text, Text) {
  cells = row.split_text(" | ").list()
  (cells[1], cells[3])
}

fn costs(tab: BrowserTab) -> (Text, Text) { designs_in(total_cost(tab)) }

test "wider limits are compared with the usual ones, and the two can be swapped" {
  tab = keep_usual_design()
  tab.type("Guideline", "ASHRAE allowable, class A1")
  expect tab.texts(css(".charges thead th"))[1..]
    == ["This design", "Chillers alone", "Kept design"]
  expect costs(tab) == ("77,635", "91,843")
  expect sizing(tab) == ["Chiller needed | 1,037 kW | 1,109 kW", "Unreachable hours | 0 | 0"]
  expect savings(tab)[1] == "Against the kept one, this design saves 14,208, or 15.5%."
  expect differences(tab) == [
    "Lowest temperature | 15 °C | 18 °C",
    "Highest temperature | 32 °C | 27 °C",
    "Lowest dew point | -12 °C | 5.5 °C",
    "Highest dew point | 17 °C | 15 °C",
    "Lowest humidity | 8% | 0%",
    "Highest humidity | 80% | 60%",
  ]

  tab.click("Swap")
  expect tab.value("Guideline") == "recommended_2008" and costs(tab) == ("91,843", "77,635")
  expect savings(tab)[1] == "Against the kept one, this design costs 14,208 more, or 18.3%."
}

test "the hours that one design can't reach are left out for both, until it's forgotten" {
  tab = open_tab("/")
  usual = (charges(tab), savings(tab), sizing(tab), priced_hours(tab))
  tab.click("Keep this design")
  tab.click("Evaporator")
  expect sizing(tab)[1..] == ["Unreachable hours | 4,492 | 0", "Too dry | 4,492 | 0"]
  expect priced_hours(tab) == "4,268 of the 8,760 hours are priced"
  expect total_cost(tab) == "Total cost | 52,092 | 143,371 | 51,904"
  expect savings(tab)[1] == "Against the kept one, this design costs 188 more, or 0.4%."
  expect differences(tab) == ["Evaporator | Off | On"]

  tab.click("Swap")
  expect priced_hours(tab) == "4,268 of the 8,760 hours are priced"
  expect sizing(tab)[1..] == ["Unreachable hours | 0 | 4,492", "Too dry | 0 | 4,492"]
  tab.click("Forget")
  expect (charges(tab), savings(tab), sizing(tab), priced_hours(tab)) == usual
  expect not tab.is_visible("Swap") and differences(tab).is_empty()
}

test "the kept design follows the year and the prices, and outlasts a reset" {
  tab = keep_usual_design()
  expect tab.is_disabled("Reset")
  tab.type("Climate", "Hot desert (made up)")
  enter(tab, "Electricity price", "0.2")
  expect costs(tab) == ("175,116", "175,116") and tab.is_visible(same)
  expect savings(tab)[1] == "Against the kept one, this design saves 0, or 0.0%."

  enter(tab, "Cycles of concentration", "2")
  expect charges(tab)[2] == "Water bought | 5,848 m³ | 0 m³ | 3,899 m³"
  expect costs(tab) == ("179,015", "175,116")
  expect differences(tab) == ["Cycles of concentration | 2 | 4"] and not tab.is_visible(same)
  tab.click("Reset")
  expect costs(tab) == ("108,189", "108,189")
}

test "both designs share the demand price, which a link carries and Reset restores" {
  tab = open_tab("/")
  enter(tab, "Demand price", "15")
  tab.click("Keep this design")
  tab.type("Guideline", "ASHRAE allowable, class A1")
  expect demand_and_total(tab).map(designs_in)
    == [("417 kW", "440 kW"), ("24,478", "30,210"), ("102,113", "122,053")]
  expect savings(tab)[1] == "Against the kept one, this design saves 19,941, or 16.3%."

  limits = differences(tab)
  enter(tab, "Demand price", "20")
  expect costs(tab) == ("110,272", "132,123") and limits.size == 6 and differences(tab) == limits

  tab.click("Copy link")
  (_, query) = "{tab.copied() else ""}".cut('?')
  other = open_tab("/?{query else ""}", browser: "other")
  expect other.value("Demand price") == "20"
  expect (charges(other), savings(other), differences(other))
    == (charges(tab), savings(tab), limits)

  other.click("Swap")
  expect other.value("Demand price") == "20" and costs(other) == ("132,123", "110,272")
  tab.click("Reset")
  expect tab.value("Demand price") == "0" and costs(tab) == ("91,843", "91,843")
}

test "it follows the pressure too, and a swap leaves that and the weather alone" {
  tab = keep_usual_design()
  enter(tab, "Air pressure", "80")
  enter(tab, "Temperature", "30")
  expect costs(tab).0 == costs(tab).1 and costs(tab).0 != "91,843" and tab.is_visible(same)
  tab.click("Swap")
  expect tab.value("Air pressure") == "80" and tab.value("Temperature") == "30"
}

test "keeping again replaces the kept design, and chillers alone follow the current one" {
  tab = keep_usual_design()
  enter(tab, "Server heat", "500")
  enter(tab, "Fan power", "3")
  expect charges(tab)[..2] == [
    "Chiller electricity | 69 MWh | 830 MWh | 138 MWh",
    "Fan electricity | 912 MWh | 912 MWh | 608 MWh",
  ]

  tab.click("Keep this design")
  tab.click("Reset")
  expect differences(tab)
    == ["Server heat | 1000 kW | 500 kW", "Fan power | 1 kW per m³/s | 3 kW per m³/s"]
}

test "a kept design that reaches no hour blanks the bill, and changes nothing else" {
  tab = open_tab("/")
  before = (verdict(tab), figures(tab), tab.texts(css(".year :is(dd, td)")))
  enter(tab, "Highest humidity", "5")
  tab.click("Keep this design")
  tab.click("Reset")
  expect total_cost(tab) == "Total cost | – | – | –" and savings(tab).is_empty()
  expect sizing(tab)[..2] == ["Chiller needed | 1,109 kW | 0 kW", "Unreachable hours | 0 | 8,760"]
  expect (verdict(tab), figures(tab), tab.texts(css(".year :is(dd, td)"))) == before
}

test "a swap withdraws Undo, which would write over the design that it brings in" {
  tab = open_tab("/?inputs=highest_temperature.290~kept~heat.500")
  tab.type("Guideline", "ASHRAE allowable, class A1")
  tab.click("Reset")
  enter(tab, "Server heat", "700")
  tab.click("Reset")
  expect tab.count(css(".toast")) == 3
  tab.click("Swap")
  expect tab.count(css(".toast")) == 0 and differences(tab) == ["Server heat | 500 kW | 1000 kW"]
}

test "a reset can be undone after its result has been kept" {
  tab = open_tab("/?inputs=heat.500")
  for button in ["Reset", "Keep this design", "Undo"] { tab.click(button) }
  expect differences(tab) == ["Server heat | 500 kW | 1000 kW"]
}
