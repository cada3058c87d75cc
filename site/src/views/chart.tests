import test_tabs { BrowserTab, css, open_tab }
import ../helpers { enter, is_inside, set_weather, verdict }
import ../rules/mode { Mode, all_zones, zone_name }

with test_tabs

// The usual plot runs from x = 14 at -10 °C to 786 at 50 °C, and from y = 556 at 0 g/kg to 12
// at 28.
fn place_of(celsius: F64, grams: F64) -> (F64, F64) {
  (14.0 + (celsius + 10.0) * 772.0 / 60.0, 556.0 - grams * 544.0 / 28.0)
}

fn point_to(tab: BrowserTab, celsius: F64, grams: F64) {
  (x, y) = place_of(celsius, grams)
  tab.point_at(css(".chart > svg"), x, y)
}

fn open_wide() -> BrowserTab {
  tab = open_tab("/")
  tab.resize(1440, 900)
  tab
}

fn coordinates(celsius: F64, grams: F64) -> Text {
  (x, y) = place_of(celsius, grams)
  "{x.round_to(1)} {y.round_to(1)}"
}

fn expect_stop(tab: BrowserTab, place: Str, celsius: F64, grams: F64) {
  expect tab.attribute(css(".stop[data-place={place}]"), "transform")
    == "translate({coordinates(celsius, grams)})"
}

fn expect_leg(tab: BrowserTab, process: Str, from: (F64, F64), to: (F64, F64)) {
  path = tab.attribute(css("[data-process={process}] .line"), "d") else ""
  expect path.starts_with("M{coordinates(from.0, from.1)}L")
  expect path.ends_with("L{coordinates(to.0, to.1)}")
}

fn entered_weather(tab: BrowserTab) -> (F64, F64) {
  (tab.value("Temperature").to_float() else -99.0, tab.value("Moisture").to_float() else -99.0)
}

fn is_near(found: (F64, F64), celsius: F64, grams: F64) -> Bool {
  // A pixel is about a tenth of a degree, or 0.06 g/kg.
  found.0.is_near(celsius, 0.11) and found.1.is_near(grams, 0.07)
}

test "mixing is drawn from the outside and the return to the supply" {
  tab = open_tab("/")
  set_weather(tab, "10", "6")
  expect tab.texts(css(".stop")) == ["Supply", "Return", "Outside"]
  expect_stop(tab, "outside", 10.0, 6.0)
  expect_stop(tab, "mixed", 18.0, 6.0)
  expect_stop(tab, "returned", 30.0, 6.0)
  expect_leg(tab, "outside_air", (10.0, 6.0), (18.0, 6.0))
  expect_leg(tab, "return_air", (30.0, 6.0), (18.0, 6.0))
  expect_leg(tab, "servers", (18.0, 6.0), (30.0, 6.0))
  expect tab.count(css(".leg")) == 3
}

test "evaporation and then chilling are drawn end to end" {
  tab = open_tab("/")
  set_weather(tab, "40", "6.547")
  expect tab.texts(css(".stop")) == ["Supply", "Wetted", "Return", "Outside"]
  expect_leg(tab, "evaporation", (40.0, 6.547), (30.0, 10.647))
  expect_leg(tab, "chilling", (30.0, 10.647), (27.0, 10.647))
  expect tab.count(css(".leg")) == 3
}

test "fog is drawn as a drop, and the air stays on the saturation curve" {
  tab = open_tab("/")
  expect tab.count(css(".fog")) == 0
  set_weather(tab, "10", "12")
  expect_stop(tab, "outside", 10.0, 7.63)
  expect tab.texts(css(".fog")) == ["4.37 g/kg condenses"]
}

test "each zone's button gives weather of that zone" {
  tab = open_tab("/")
  names = tab.texts(css("figcaption button"))
  expect names.size == 8
  for name in names {
    tab.click(css("figcaption button", text: name))
    expect verdict(tab).contains(name)
    expect tab.texts(css("figcaption [aria-pressed=true]")) == [name]
  }
}

test "so it does where the chart goes past the hottest weather that can be entered" {
  tab = open_tab("/")
  tab.type("Guideline", "ASHRAE allowable, class A4")
  enter(tab, "Rise across servers", "16")
  tab.click("Evaporator")
  expect tab.texts(css(".tick.across")).last() == "70"
  for name in tab.texts(css("figcaption button:enabled")) {
    tab.click(css("figcaption button", text: name))
    expect tab.texts(css("figcaption [aria-pressed=true]")) == [name]
  }
}

test "a zone that's all hotter than any weather is named, but can't be picked" {
  tab = open_tab("/")
  tab.type("Guideline", "ASHRAE allowable, class A4")
  enter(tab, "Rise across servers", "25")
  enter(tab, "Highest dew point", "30")

  // The return air is at 70 °C and 27 g/kg, and only the chart's corner has more heat than that.
  expect tab.texts(css("figcaption button:disabled")) == ["Recirculate and chill"]
}

test "the zones follow the design" {
  tab = open_tab("/")
  tab.click("Evaporator")
  enter(tab, "Chiller capacity", "0")
  expect tab.texts(css("figcaption button")) == ["Outside air alone", "Mixing", "Unreachable"]
  expect tab.count(css(".zone")) == 3
}

test "each zone is painted where its weather is, and no other is" {
  tab = open_tab("/")
  zone_names = Mode.all.map(mode => zone_name(mode)) + [zone_name(none)]
  for (mode, celsius, grams) in [
    ("outside_air", 22.0, 8.04), ("mixing", 12.0, 7.0), ("mixing_and_evaporation", 5.0, 2.04),
    ("evaporation", 35.0, 5.0), ("evaporation_and_chiller", 38.0, 9.0),
    ("outside_air_and_chiller", 25.0, 13.0), ("recirculation", 32.0, 18.04),
    ("unreachable", 40.0, 25.0),
  ] {
    painted = zone_names.filter(name => {
      covers(tab.attribute(css(".zone[data-mode={name}]"), "d") else "", place_of(celsius, grams))
    })

    expect painted == [mode]
  }
}

test "the paint follows the design and the scales" {
  tab = open_tab("/")
  enter(tab, "Least outside air", "40")
  enter(tab, "Chiller capacity", "600")

  // This makes the scale start at -20 °C.
  enter(tab, "Temperature", "-15")
  painted = [(5.0, 2.04), (10.0, 6.04), (38.0, 9.0), (32.0, 18.04)].map(((celsius, grams)) => {
    point = (14.0 + (celsius + 20.0) * 772.0 / 70.0, place_of(celsius, grams).1)
    all_zones().filter(zone => {
      path = css(".zone[data-mode={zone_name(zone)}]")
      tab.count(path) > 0 and covers(tab.attribute(path, "d") else "", point)
    })
  })

  expect painted == [[none], [some(:mixing)], [some(:evaporation_and_chiller)], [none]]
}

const style_sheet: Str = embed "../../style.css"

test "each zone has a color of its own, in the light and in the dark" {
  colors = all_zones().flat_map(zone => {
    (_, rule) = style_sheet.cut_text("[data-mode=\"{zone_name(zone)}\"] \{ --zone: light-dark(")
    (pair, _) = (rule else panic("the style sheet colors each zone")).cut(')')
    pair.split(',').list().map(color => "{color.trim()}")
  })

  expect Set.of(colors).size == 2 * all_zones().size
}

// A zone's path is made of rectangles, each of which is "M left bottom H right V top H left Z".
fn covers(path: Str, point: (F64, F64)) -> Bool {
  path.split('Z').list().any(rectangle => {
    spaced = rectangle.replace("M", " ").replace("H", " ").replace("V", " ")
    [from, low, to, high, _] =
      spaced.words().list().filter_map(word => word.to_float()) else return false
    from <= point.0 <= to and high <= point.1 <= low
  })
}

test "dragging moves the weather, and only while the button is down" {
  tab = open_wide()
  point_to(tab, 35.0, 5.0)
  expect tab.value("Temperature") == "6"
  tab.pointer_down()
  expect is_near(entered_weather(tab), 35.0, 5.0)
  point_to(tab, 22.0, 8.0)
  tab.pointer_up()
  point_to(tab, 45.0, 20.0)
  expect is_near(entered_weather(tab), 22.0, 8.0)
  expect verdict(tab) == "Chillers off: Outside air alone."
}

test "Escape takes back a drag" {
  tab = open_wide()
  point_to(tab, 35.0, 5.0)
  tab.pointer_down()
  tab.press("escape")
  point_to(tab, 22.0, 8.0)
  tab.pointer_up()
  expect tab.value("Temperature") == "6" and tab.value("Relative humidity") == "45"
}

test "the scale grows for deep cold, and holds still until a drag ends" {
  tab = open_wide()
  enter(tab, "Temperature", "-25")
  expect tab.texts(css(".tick.across")).first() == "−30"
  point_to(tab, 35.0, 5.0)
  tab.pointer_down()
  expect tab.texts(css(".tick.across")).first() == "−30"
  tab.pointer_up()
  expect tab.texts(css(".tick.across")).first() == "−10"
}

test "the arrow keys move the weather, and stop at dry air" {
  tab = open_tab("/")
  set_weather(tab, "20", "1")
  tab.focus(css(".chart > svg"))
  tab.press("right")
  tab.press("up")
  expect entered_weather(tab) == (20.5, 1.2)
  tab.press("shift+left")
  tab.press("shift+down")
  expect entered_weather(tab) == (15.5, 0.0)
}

fn passes_through(tab: BrowserTab, selector: Str, celsius: F64, grams: F64) -> Bool {
  "{tab.attribute(css(selector), "d") else ""}L".replace("Z", "")
    .contains("{coordinates(celsius, grams)}L")
}

test "the saturation curve is where air is saturated, and the zones are clipped to it" {
  tab = open_tab("/")
  for selector in [".saturation", "#unsaturated path"] {
    expect passes_through(tab, selector, 10.0, 7.63) and passes_through(tab, selector, 20.0, 14.695)
  }

  expect tab.count(css("[clip-path*=unsaturated] > .zone")) == 8
  enter(tab, "Air pressure", "80")
  expect passes_through(tab, ".saturation", 20.0, 18.73)
}

test "the limits are outlined at their corners" {
  tab = open_tab("/")
  for (celsius, grams) in [(18.0, 5.595), (27.0, 5.595), (27.0, 10.647), (18.0, 7.697)] {
    expect passes_through(tab, ".limits", celsius, grams)
  }
}

test "the scales' marks are at their values, in either system" {
  tab = open_tab("/")
  tab.click("°F")
  (x, y) = place_of(10.0, 20.0)
  expect number_in(tab, css(".tick.across", text: "50"), "x").is_near(x, 0.01)
  expect number_in(tab, css(".tick.up", text: "140"), "y").is_near(y, 0.01)
}

fn number_in(tab: BrowserTab, target: Str, attribute: Str) -> F64 {
  tab.attribute(target, attribute)?.to_float() else panic("it has a number")
}

test "a right click or an interrupted touch leaves the weather alone" {
  tab = open_wide()
  tab.right_click(css(".chart > svg"))
  expect tab.value("Temperature") == "6"
  tab.finger_down(css(".chart > svg"), 550.0, 450.0)
  tab.finger_move(css(".chart > svg"), 600.0, 450.0)
  expect tab.value("Temperature") != "6"
  tab.cancel_touch()
  expect tab.value("Temperature") == "6" and tab.count(css(".dragging")) == 0
}

test "the lines of humidity and of wet bulb are where the air has those values" {
  tab = open_tab("/")
  expect passes_through(tab, ".humidity[data-percent='60']", 18.0, 7.697)

  // From saturation at 20 °C, each degree is 0.41 g/kg less.
  expect passes_through(tab, ".wet-bulb[d^='M{coordinates(20.0, 14.695)}']", 50.0, 2.395)
}

test "the fog's label is clear of the legend's hint" {
  tab = open_tab("/?units=us&inputs=temperature.100~dew_point.150")
  tab.resize(1400, 900)
  expect tab.texts(css(".fog text")) == ["21.1 gr/lb condenses"]
  expect not tab.bounding_box(css(".fog text")).overlaps(tab.bounding_box(css("figcaption")))
}

// The legend takes the most of the chart at 668 px, and any narrower it goes underneath.
test "wherever there's fog, its label is whole, and clear of the legend" {
  set_time_limit(120s)
  tab = open_tab("/?units=us")
  tab.resize(each(390, 668, 1400), 900)
  expect tab.count(css("figcaption button")) == 8
  for grains in ["30", "45", "55", "75", "130", "195", "2800"] {
    enter(tab, "Moisture", grains)
    for fahrenheit in ["-58", "14", "32", "44", "52", "60", "70", "80", "88", "140"] {
      enter(tab, "Temperature", fahrenheit)
      if tab.count(css(".fog")) == 0 { break }
      label = tab.bounding_box(css(".fog text"))
      expect not label.overlaps(tab.bounding_box(css("figcaption")))
      expect is_inside(label, tab.bounding_box(css(".chart > svg")))
    }
  }

  expect tab.count(css(".fog")) == 1
}

test "a fog's label that makes way for the legend doesn't cover the route" {
  tab = open_tab("/")
  tab.resize(each(390, 668, 1400), 900)
  for (celsius, grams) in [("0", "6.5"), ("10", "7.8"), ("20", "15")] {
    set_weather(tab, celsius, grams)
    label = tab.bounding_box(css(".fog text"))
    expect not tab.bounding_boxes(css(".stop")).any(stop => stop.overlaps(label))
  }
}
