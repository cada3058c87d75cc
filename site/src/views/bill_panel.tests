import test_tabs { css, open_tab }
import ../helpers {
  charges, demand_and_total, enter, epw_file, is_inside, open_file, priced_hours, savings, sizing,
  total_cost,
}

with test_tabs

test "the usual year is priced against chillers alone, at the same cost in either system" {
  tab = open_tab("/")
  expect tab.texts(css(".charges thead th"))[1..] == ["This design", "Chillers alone"]
  expect charges(tab) == [
    "Chiller electricity | 138 MWh | 1,660 MWh",
    "Fan electricity | 608 MWh | 608 MWh",
    "Water bought | 1,183 m³ | 0 m³",
    "Peak demand | 440 kW | 404 kW",
    "Demand charge | 0 | 0",
    "Total cost | 91,843 | 272,160",
  ]
  expect priced_hours(tab) == "All 8,760 hours are priced"
  expect savings(tab) == ["Against chillers alone, this design saves 180,317, or 66.3%."]
  expect tab.texts(css(".totals dd"))[6] == "887 m³"
  tab.click("°F")
  expect charges(tab)[2..] == [
    "Water bought | 312,567 gal | 0 gal",
    "Peak demand | 440 kW | 404 kW",
    "Demand charge | 0 | 0",
    "Total cost | 91,843 | 272,160",
  ]
}

test "an hour that's too much for the chiller is priced as if it were large enough" {
  tab = open_tab("/")
  enter(tab, "Server heat", "100000")
  before = charges(tab)
  expect priced_hours(tab) == "All 8,760 hours are priced"
  expect total_cost(tab).starts_with("Total cost | 9,184,328 |")
  tab.click("Set the capacity to 110,818 kW")
  expect charges(tab) == before
}

test "in the tropics the design costs more than chillers alone, whatever its capacity" {
  tab = open_tab("/")
  tab.type("Climate", "Humid tropics (made up)")
  before = charges(tab)
  expect total_cost(tab) == "Total cost | 361,417 | 344,927"
  expect savings(tab) == ["Against chillers alone, this design costs 16,490 more, or 4.8%."]
  expect sizing(tab)[0] == "Chiller needed | 1,168 kW"
  enter(tab, "Chiller capacity", "1100")
  expect sizing(tab)[..2] == ["Chiller needed | 1,168 kW", "Unreachable hours | 882"]
  expect charges(tab) == before
}

test "a year of one weather matches a sum by hand" {
  tab = open_tab("/")
  enter(tab, "Fan power", "0")
  open_file(tab, "mild.epw", epw_file(_ => "22.5,10.0,45,101325"))
  expect charges(tab)[0] == "Chiller electricity | 0 MWh | 1,947 MWh"
  expect total_cost(tab) == "Total cost | 0 | 233,600"
  expect sizing(tab)[0] == "Chiller needed | 0 kW"
  open_file(tab, "cold.epw", epw_file(_ => "5.0,0.0,70,101325"))
  expect charges(tab)[0].ends_with("| 1,460 MWh")
  open_file(tab, "hot.epw", epw_file(_ => "40.0,10.0,17,101325"))
  expect charges(tab)[0].ends_with("| 2,920 MWh")
}

test "a small room's load isn't rounded before it's priced" {
  // Evaporation leaves 2,313 of each 4,920 parts of the heat to a chiller whose COP is 3.
  tab = open_tab("/?inputs=heat.1~fan_power.0~electricity_price.1000000~water_price.0")
  open_file(tab, "hot.epw", epw_file(_ => "40.0,10.0,17,101325"))
  expect total_cost(tab) == "Total cost | 1,372,756 | 2,920,000"
}

test "a demand price adds to the totals and the saving, and reads the same in either system" {
  tab = open_tab("/")
  before = (charges(tab), sizing(tab))
  enter(tab, "Demand price", "15")
  expect charges(tab)[..4] == before.0[..4] and sizing(tab) == before.1
  for system in ["°C", "°F"] {
    tab.click(system)
    expect tab.value("Demand price") == "15" and tab.is_visible("per kW a month")
    expect demand_and_total(tab) == [
      "Peak demand | 440 kW | 404 kW",
      "Demand charge | 30,210 | 54,836",
      "Total cost | 122,053 | 326,996",
    ]
    expect savings(tab) == ["Against chillers alone, this design saves 204,942, or 62.7%."]
    expect sizing(tab)[0] == "Chiller needed | 1,109 kW"
  }
}

test "in the tropics the design has the larger demand charge too, whatever its capacity" {
  tab = open_tab("/")
  enter(tab, "Demand price", "15")
  tab.type("Climate", "Humid tropics (made up)")
  for capacity in ["2000", "0"] {
    enter(tab, "Chiller capacity", capacity)
    expect demand_and_total(tab) == [
      "Peak demand | 427 kW | 377 kW",
      "Demand charge | 71,969 | 65,604",
      "Total cost | 433,387 | 410,532",
    ]
    expect savings(tab) == ["Against chillers alone, this design costs 22,855 more, or 5.6%."]
  }
}

test "two muggy hours are charged once in one month, and twice across two" {
  tab = open_tab("/")
  enter(tab, "Demand price", "10")
  enter(tab, "Fan power", "0")
  february = 31 * 24
  open_file(tab, "mild.epw", epw_file(_ => "22.5,10.0,45,101325"))
  expect charges(tab)[3..5] == ["Peak demand | 0 kW | 222 kW", "Demand charge | 0 | 26,667"]
  for (name, muggy, charged) in [
    ("within.epw", [february - 2, february - 1], "3,102 | 27,222"),
    ("across.epw", [february - 1, february], "6,204 | 27,778"),
  ] {
    open_file(tab, name, epw_file(hour => {
      if muggy.has(hour) { "30.0,25.0,75,101325" } else { "22.5,10.0,45,101325" }
    }))

    expect charges(tab)[3..5] == ["Peak demand | 310 kW | 278 kW", "Demand charge | {charged}"]
  }
}

test "there's no percentage of a cost that's zero" {
  tab = open_tab("/")
  enter(tab, "Electricity price", "0")
  expect savings(tab) == ["Against chillers alone, this design costs 2,366 more."]
  enter(tab, "Water price", "0")
  expect savings(tab) == ["Against chillers alone, this design saves 0."]
}

test "with no hour to price, the bill has dashes and no saving" {
  tab = open_tab("/")
  enter(tab, "Highest humidity", "5")
  expect priced_hours(tab) == "None of the 8,760 hours is priced"
  expect charges(tab).map(row => row.ends_with(" | – | –")) == [true; 6]
  expect savings(tab).is_empty()
}

test "every figure of the bill shows whole and on the screen, however large" {
  set_time_limit(120s)
  largest = "heat.500000~rise.30~fan_power.500~electricity_price.1000000~water_price.10000000"
    + "~demand_price.10000000"
  inputs = each("heat.100000", largest, "{largest}~kept~heat.500000~cycles.20", "kept~heat.90000")
  tab = open_tab("/?units=us&inputs={inputs}")
  for width in [340, 600, 768, 1200, 1400] {
    tab.resize(width, 900)
    expect not tab.overflows_horizontally(css("html"))
    line_height = tab.bounding_box(css(".charges .total", text: "Total cost")).height
    for cost in total_cost(tab).split_text(" | ").list()[1..] {
      figure = tab.bounding_box(css(".charges .total", text: cost))
      expect is_inside(figure, tab.bounding_box(css(".charges")))
      expect figure.height < 1.5 * line_height
    }

    for charge in charges(tab)[4].split_text(" | ").list()[1..].filter(cell => cell != "0") {
      figure = tab.bounding_box(css(".charges .plain", text: charge))
      expect is_inside(figure, tab.bounding_box(css(".charges")))
      expect figure.height < 1.5 * line_height
    }

    expect is_inside(tab.bounding_box(css(".sizing table")), tab.bounding_box(css(".sizing")))
    if inputs.contains("kept") {
      table = tab.bounding_box(css(".differences table"))
      expect is_inside(table, tab.bounding_box(css(".differences")))
    }
  }
}

expect saving(99_990.0, 100_000.0) == "saves 10, or <0.1%"
