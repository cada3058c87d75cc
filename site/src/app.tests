import test_tabs { BrowserTab, css, open_tab, role }
import ./helpers { enter, figures, humidity_limits, set_weather, supply_temperature, verdict }
import ./rules/scenario { Dial }

with test_tabs

// A megawatt that warms the air by 12 degrees takes 292.7 t of it an hour, so each gram a kilogram
// is 292.7 L/h.

test "hot, dry weather is cooled by evaporation" {
  tab = open_tab("/")
  set_weather(tab, "37", "5")
  expect verdict(tab) == "Chillers off: Evaporation."
  expect figures(tab)
    == ["100.0%", "Return 0.0%", "1,200 L/h", "1.20 L/kWh", "0 kW", "0% of the heat"]
  enter(tab, "Server heat", "500")
  expect figures(tab)[2..4] == ["600 L/h", "1.20 L/kWh"]
}

test "cool weather is mixed with return air" {
  tab = open_tab("/")
  set_weather(tab, "10", "6")
  expect verdict(tab) == "Chillers off: Mixing."
  expect figures(tab) == ["60.0%", "Return 40.0%", "0 L/h", "0 L/kWh", "0 kW", "0% of the heat"]
}

test "without its evaporator, the same hot weather needs the chiller" {
  tab = open_tab("/")
  set_weather(tab, "33", "7")
  enter(tab, "Server heat", "2000")
  tab.click("Evaporator")
  expect verdict(tab) == "Chillers on: Outside air and chiller."
  expect figures(tab)[4..] == ["1,000 kW", "50% of the heat"]
}

test "a small room's share of the heat is the same as a large one's" {
  // Evaporation leaves 3 of the 12 degrees for the chiller.
  tab = open_tab("/")
  set_weather(tab, "40", "6.547")
  enter(tab, "Server heat", each("1", "2", "10", "1000"))
  expect figures(tab)[5] == "25% of the heat"
}

test "weather that's too much for the chiller says how much it takes, and shows no figures" {
  tab = open_tab("/")
  set_weather(tab, "32", "18")
  enter(tab, "Chiller capacity", "1091")
  expect verdict(tab) == "Unreachable"
  expect figures(tab) == ["–", "No setting", "–", "No setting", "–", "No setting"]
  expect tab.is_visible("This takes 1,092 kW of chilling, and the chiller's capacity is 1,091 kW.")
  enter(tab, "Chiller capacity", "1092")
  expect verdict(tab) == "Chillers on: Recirculate and chill."
}

test "a dew point above the temperature shows as condensation" {
  tab = open_tab("/")
  enter(tab, "Temperature", "10")
  enter(tab, "Dew point", "15")
  expect tab.is_visible("It's foggy: 3.02 g/kg more than the air can hold condenses at the intake.")
  expect tab.value("Relative humidity") == "100" and tab.value("Moisture") == "7.63"
}

test "a wet bulb that no air could have is pointed out" {
  tab = open_tab("/")
  enter(tab, "Wet bulb", "5")
  expect tab.count(css(".note")) == 0
  enter(tab, "Temperature", "40")
  expect tab.is_visible("No air this warm has so low a wet bulb, so it's taken as perfectly dry.")
  expect tab.value("Dew point") == ""
}

fn enter_wet_bulb(tab: BrowserTab, temperature: Str, wet_bulb: Str) {
  enter(tab, "Temperature", temperature)
  enter(tab, "Wet bulb", wet_bulb)
}

test "cold wet bulbs give the handbook's moisture, down to that of dry air" {
  tab = open_tab("/")
  enter_wet_bulb(tab, "2", "-3")
  expect tab.value("Moisture") == "1.16" and tab.value("Relative humidity") == "26.6"
  enter_wet_bulb(tab, "-10", "-11")
  expect tab.value("Moisture") == "1.11"
  enter_wet_bulb(tab, "-10", "-10")
  expect tab.value("Relative humidity") == "100"
  enter_wet_bulb(tab, "0", "-5.8")
  expect tab.value("Moisture") == "0.25" and tab.count(css(".note")) == 0
  enter_wet_bulb(tab, "0", "-7")
  expect tab.value("Moisture") == "0"
  expect tab.is_visible("No air this warm has so low a wet bulb, so it's taken as perfectly dry.")
}

test "air with a wet bulb on each side of freezing shows the warmer" {
  tab = open_tab("/")
  enter_wet_bulb(tab, "5", "0")
  expect tab.value("Moisture") == "1.72"
  enter_wet_bulb(tab, "5", "-0.1")
  expect tab.value("Moisture") == "1.92"
  enter(tab, "Moisture", "1.920")
  expect tab.value("Wet bulb") == "0.3"
}

test "a number that's out of range, or missing, is turned down" {
  tab = open_tab("/")
  before = figures(tab)
  enter(tab, "Relative humidity", each("101", "-1", "", "1e30"))
  expect tab.texts(role(:alert)) == ["Enter 0 to 100%."]
  expect tab.value("Relative humidity") == "45" and figures(tab) == before
  enter(tab, "Relative humidity", "50")
  expect tab.count(role(:alert)) == 0
}

test "US units are shown and typed, and switching changes no answer" {
  tab = open_tab("/")
  set_weather(tab, "37", "5")
  tab.click("°F")
  expect tab.value("Temperature") == "98.6" and tab.value("Moisture") == "35"
  expect figures(tab)[2] == "317 gal/h"
  enter(tab, "Temperature", "71")
  expect tab.value("Temperature") == "71"
  tab.click("°C")
  expect tab.value("Temperature") == "21.7" and tab.value("Air pressure") == "101.325"
}

test "the ends of a range are accepted as its message gives them" {
  tab = open_tab("/")
  tab.click("°F")
  enter(tab, "Air pressure", "1013")
  expect tab.texts(role(:alert)) == ["Enter 17.72 to 32.48 inHg."]
  enter(tab, "Air pressure", each("17.72", "32.48"))
  expect tab.count(role(:alert)) == 0
}

test "a guideline sets the limits, and the fields and sliders keep in step" {
  tab = open_tab("/")
  tab.type("Guideline", "ASHRAE allowable, class A2")
  expect tab.value("Highest temperature") == "35" and tab.value("Lowest dew point") == "-12"
  expect tab.value("Slide the highest temperature") == "350"
  tab.type("Slide the highest temperature", "300")
  expect tab.value("Highest temperature") == "30" and tab.value("Guideline") == ""
  tab.type("Slide the lowest dew point", "20")
  expect tab.value("Lowest dew point") == "2"
  enter(tab, "Lowest temperature", "33")
  expect tab.value("Highest temperature") == "33"
    and tab.value("Slide the lowest temperature") == "330"
}

test "one humidity target is kept a point wide, so that mixing can meet it" {
  (first, second, limits, damper, supply) = each(
    ("Lowest humidity", "Highest humidity", ("44", "45"), "62.8%", "22.1 °C"),
    ("Highest humidity", "Lowest humidity", ("45", "46"), "64.2%", "21.7 °C"),
  )

  tab = open_tab("/")
  tab.click("Evaporator")
  enter(tab, "Temperature", "15")
  enter(tab, "Relative humidity", "70")
  enter(tab, first, "45")
  enter(tab, second, "45")
  expect verdict(tab) == "Chillers off: Mixing."
  expect humidity_limits(tab) == limits
  expect figures(tab)[0] == damper and supply_temperature(tab) == supply
}

test "each limit on humidity leaves a point for the other, and refuses more" {
  tab = open_tab("/")
  enter(tab, "Lowest humidity", "94.1")
  enter(tab, "Highest humidity", "0.9")
  expect tab.texts(role(:alert)) == ["Enter 0 to 94%.", "Enter 1 to 95%."]
  expect humidity_limits(tab) == ("0", "60")
  enter(tab, "Lowest humidity", "94")
  expect humidity_limits(tab) == ("94", "95")
}

test "limits that contradict each other are explained" {
  tab = open_tab("/")
  set_weather(tab, "6", "1")
  enter(tab, "Highest humidity", "10")
  expect explanation(tab)
    == "No air meets all of these limits at once. Try a wider dew point or a wider humidity."
  enter(tab, "Highest humidity", "1")
  expect explanation(tab) == "No air meets all of these limits at once. Try a wider humidity."
}

fn explanation(tab: BrowserTab) -> Text { tab.texts(css(".answer p")).join("") }

test "return air isn't said to warm weather that's hotter than it is" {
  // The return air is at 32 °C.
  tab = open_tab("/")
  set_weather(tab, "35", "2")
  enter(tab, "Rise across servers", "5")
  expect explanation(tab)
    == "Mixing and evaporation. Return air is mixed in, and water moistens the blend."
}

test "weather that's too cold says so, and less outside air mends it" {
  tab = open_tab("/")
  set_weather(tab, "-20", "0.5")
  enter(tab, "Least outside air", "40")
  expect explanation(tab).starts_with("Even the least outside air cools the room too much.")
  enter(tab, "Least outside air", "10")
  expect verdict(tab) == "Chillers off: Mixing and evaporation."
}

test "weather that's too dry says so, and the evaporator mends it" {
  tab = open_tab("/")
  set_weather(tab, "20", "2")
  tab.click("Evaporator")
  expect explanation(tab) == "The air is too dry for the limits, and the evaporator is off."
  tab.click("Evaporator")
  expect verdict(tab) == "Chillers off: Mixing and evaporation."
}

test "humid air is blamed only while keeping it out would help" {
  tab = open_tab("/")
  set_weather(tab, "25", "15")
  enter(tab, "Coldest coil", "20")
  expect explanation(tab)
    == "The coil can't dry this much humid air. Try a colder coil or less outside air."
  enter(tab, "Chiller capacity", "0")
  expect explanation(tab) == "The coil can't dry this much humid air."
  enter(tab, "Chiller capacity", "1200")
  enter(tab, "Least outside air", "0")
  expect verdict(tab) == "Chillers on: Recirculate and chill."
  enter(tab, "Highest temperature", "19")
  expect explanation(tab) == "The coil isn't cold enough to bring the air within the limits."
}

test "a colder coil isn't advised where it wouldn't help" {
  tab = open_tab("/")
  set_weather(tab, "25", "19.6")
  enter(tab, "Least outside air", "30")
  enter(tab, "Coldest coil", each("7", "1"))
  expect explanation(tab) == "The coil can't dry this much humid air. Try less outside air."
}

test "wider limits aren't advised where none would be wide enough" {
  tab = open_tab("/")
  set_weather(tab, "-20", "0.5")
  enter(tab, "Least outside air", "50")
  expect explanation(tab)
    == "Even the least outside air cools the room too much. Try less outside air."

  // Half and half, the supply is 12 degrees above the weather, and the limits can go down to 5 °C.
  enter(tab, "Temperature", "-6")
  expect explanation(tab).ends_with("Try less outside air or wider limits.")
}

test "the page fits each screen, and the chart stays put whatever the verdict says" {
  set_time_limit(120s)
  tab = open_tab("/")
  tab.resize(each(340, 390, 768, 1024, 1280, 1440), 900)
  height = tab.bounding_box(css(".verdict")).height
  for name in tab.texts(css("figcaption button")) {
    tab.click(css("figcaption button", text: name))
    expect tab.bounding_box(css(".verdict")).height == height
    expect not tab.overflows_horizontally(css("html"))
  }
}

test "a reset can be undone" {
  tab = open_tab("/")
  expect tab.is_disabled("Reset")
  enter(tab, "Highest temperature", "32")
  tab.click("Reset")
  expect tab.value("Highest temperature") == "27"
    and tab.value("Slide the highest temperature") == "270"
  tab.click("Undo")
  expect tab.value("Highest temperature") == "32"
}

test "limits of your own can be brought back after a guideline has replaced them" {
  tab = open_tab("/")
  enter(tab, "Highest temperature", "29")
  tab.type("Guideline", "ASHRAE recommended, 2015")
  tab.type("Guideline", "ASHRAE allowable, class A1")
  tab.click("Undo")
  expect tab.value("Highest temperature") == "29" and tab.value("Lowest dew point") == "5.5"
}

fn design_fields(tab: BrowserTab) -> List<Text> {
  Dial.all
    .filter(dial => dial != :temperature and not dial.measures_humidity())
    .map(dial => tab.value(dial.label_in(:metric)))
}

test "no button and no choice from a list loses a design that was entered" {
  set_time_limit(120s)
  tab = open_tab(
    "/?inputs=pressure.90000~heat.900~rise.110~highest_temperature.290~coldest_coil.80"
  )
  before = design_fields(tab)
  choices = ["Guideline", "Climate"].flat_map(list => {
    tab.texts(css("select[aria-label={list}] option")).map(option => (list, option))
  })

  for (list, option) in choices {
    tab.type(list, option)
    if design_fields(tab) != before { tab.click("Undo") }
    expect design_fields(tab) == before
  }

  for name in tab.texts(css(".masthead button, figcaption button")) {
    tab.click(css(".masthead button, figcaption button", text: name))
    tab.click("°C")
    if design_fields(tab) != before { tab.click("Undo") }
    expect design_fields(tab) == before
  }
}

test "no run of clicks and typing makes the page panic" {
  set_time_limit(120s)
  open_tab("/").run_random_steps(80)
}
