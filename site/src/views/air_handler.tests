import test_tabs { BrowserTab, css, open_tab }
import ../helpers { enter, is_inside, set_weather }

with test_tabs

fn readings(tab: BrowserTab, part: Str) -> List<Text> {
  tab.texts(css("[data-part={part}] .reading"))
}

fn temperatures(tab: BrowserTab) -> List<Text> { tab.texts(css(".thermometer")) }

fn blade_angle(tab: BrowserTab, damper: Str) -> Text {
  tab.attribute(css("[data-part={damper}] g g:first-child > .blade"), "style") else ""
}

test "the dampers' captions and blades show a mix of 60 to 40" {
  tab = open_tab("/")
  set_weather(tab, "10", "6")
  expect readings(tab, "outside-damper") == ["60.0%"]
    and readings(tab, "exhaust-damper") == ["60.0%"]
  expect readings(tab, "return-damper") == ["40.0%"]
  expect blade_angle(tab, "outside-damper").contains("54deg")
  expect blade_angle(tab, "return-damper").contains("36deg")
  expect tab.count(css(".stream[stroke-width='19.2']")) == 2
  expect tab.count(css(".stream[stroke-width='13.8']")) == 1
  expect tab.count(css(".air-handler .idle")) == 2 and readings(tab, "drain").is_empty()
}

test "evaporation and chilling each show their work" {
  tab = open_tab("/")
  set_weather(tab, "40", "6.547")
  expect temperatures(tab) == ["40.0 °C", "30.0 °C", "27.0 °C", "39.0 °C", "40.0 °C"]

  // The wet bulb is 20.1 °C, so ten degrees is half of the way there.
  expect readings(tab, "evaporator") == ["1,200 L/h", "50%"]
  expect readings(tab, "coil") == ["250 kW"] and readings(tab, "fan") == ["70.3 m³/s"]
  expect readings(tab, "servers") == ["1,000 kW"] and tab.count(css(".air-handler .idle")) == 0
}

test "drying shows its condensation, and unreachable weather shows no setting" {
  tab = open_tab("/")
  set_weather(tab, "32", "18")
  expect readings(tab, "drain") == ["215 L/h"]
  enter(tab, "Chiller capacity", "500")
  expect tab.count(css(".stalled")) == 1 and temperatures(tab) == ["32.0 °C"]
  expect tab.count(css(".blade")) == 0
}

test "fog drains at the intake, and not at the coil" {
  tab = open_tab("/")
  set_weather(tab, "10", "8.63")
  expect readings(tab, "fog") == ["176 L/h"] and readings(tab, "drain").is_empty()
}

test "the largest site's fan and fog show whole" {
  tab = open_tab("/?units=us&inputs=heat.500000~rise.30~temperature.100~dew_point.150")
  expect readings(tab, "fan") == ["287,655,292 cfm"] and readings(tab, "fog") == ["127,238 gal/h"]
  for width in [1400, 390] {
    tab.resize(width, 900)
    diagram = tab.bounding_box(css(".air-handler svg"))
    expect is_inside(tab.bounding_box(css("[data-part=fan] .reading")), diagram)
    expect is_inside(tab.bounding_box(css("[data-part=fog] .reading")), diagram)
  }
}

// Each of these makes some figure as long as it gets, once there's enough heat.
const strains: List<Text> = [
  "lowest_temperature.450~highest_dew_point.300~temperature.300~moisture.40000",
  "lowest_temperature.50~highest_dew_point.300~highest_humidity.950~temperature.100~moisture.400000",
  "highest_temperature.450~highest_dew_point.300~temperature.600~moisture.0",
  "least_outside_air.0~highest_temperature.450~temperature.-500~moisture.400000",
  "temperature.320~moisture.22000",
]

test "every figure is inside the diagram, and clear of the others and of the equipment" {
  set_time_limit(120s)
  strain = each(strains)
  tab = open_tab("/?inputs=pressure.60000~rise.30~chiller_capacity.1000000~{strain}")
  for (heat, width) in [
    ("1", 1400), ("3000", 340), ("30000", 1024), ("100000", 1800), ("500000", 390),
  ] {
    tab.resize(width, 900)
    enter(tab, "Server heat", heat)
    for system in ["°F", "°C"] {
      tab.click(system)
      expect tab.count(css(".stalled")) == 0
      expect_all_whole(tab)
    }
  }
}

fn expect_all_whole(tab: BrowserTab) {
  diagram = tab.bounding_box(css(".air-handler svg"))
  expect tab.bounding_boxes(css(".air-handler text")).all(text => is_inside(text, diagram))

  figures = tab.bounding_boxes(css(".air-handler .reading"))
  equipment = tab.bounding_boxes(css(".air-handler :is(rect:not(.server), .housing)"))
  for figure in figures {
    expect figures.count(other => other.overlaps(figure)) == 1
    expect not equipment.any(part => part.overlaps(figure))
  }
}
