import test_tabs { BrowserTab, css, open_tab, role, wait }
import ../helpers { enter, figures, verdict }
import ../rules/units { System }

with test_tabs

// The name of the humidity field that has the dot.
fn held(tab: BrowserTab) -> Text { tab.texts(css(".held > span")).join("") }

fn open_mild() -> BrowserTab {
  tab = open_tab("/")
  enter(tab, "Temperature", "20")
  enter(tab, "Relative humidity", "50")
  tab
}

test "a dew point that's typed over itself stays put" {
  tab = open_mild()
  expect tab.value("Dew point") == "9.3"
  tab.type("Dew point", "9.3")
  tab.press(each("enter", "tab"))
  expect held(tab) == "Dew point"
  enter(tab, "Temperature", "30")
  expect tab.value("Dew point") == "9.3" and verdict(tab) == "Chillers off: Evaporation."
  expect figures(tab)[2] == "360 L/h" and figures(tab)[4] == "0 kW"
}

test "passing through the humidity fields without typing changes nothing" {
  tab = open_mild()
  for key in ["tab", "enter", "tab", "left", "tab", "tab"] { tab.press(key) }
  expect tab.is_focused("Air pressure") and held(tab) == "Relative humidity"
  enter(tab, "Temperature", "30")
  expect tab.value("Relative humidity") == "50" and figures(tab)[4] == "881 kW"
}

// The address has every input, just as it's kept.
fn inputs(tab: BrowserTab) -> Text {
  wait(400ms)
  tab.address()
}

fn finish_entry(tab: BrowserTab, how: Str) {
  if how == "click" { tab.click(css("h1")) } else { tab.press(how) }
}

const ways_to_finish: List<Text> = ["enter", "shift+enter", "tab", "click"]

test "in any humidity field, typing what it shows does what typing that number anew does" {
  set_time_limit(120s)
  system = each(System.all)
  tab = open_tab("/?units={system.name}&inputs=temperature.213~dew_point.77")
  for how in ways_to_finish {
    for dial in Dial.all.filter(dial => dial.measures_humidity()) {
      shown = tab.value(dial.label)
      tab.type(dial.label, shown)
      expect held(tab) != dial.label
      finish_entry(tab, how)
      expect held(tab) == dial.label and tab.value(dial.label) == shown

      retyped = inputs(tab)
      enter(tab, dial.label, "50")
      enter(tab, dial.label, shown)
      expect inputs(tab) == retyped
    }
  }
}

// In US units, a field can show too few places for the number that's kept, as the pressure's does.
test "in any other field, typing what it shows changes no input, however it's spelled" {
  set_time_limit(120s)
  system = each(System.all)
  tab = open_tab("/?units={system.name}&inputs=temperature.213~fan_power.53~water_price.4567")
  before = inputs(tab)
  for at, dial in Dial.all.filter(dial => not dial.measures_humidity()) {
    label = dial.label_in(system)
    shown = tab.value(label)
    for text in [shown, if shown.has('.') { "{shown}0" } else { "{shown}.0" }] {
      tab.type(label, text)
      finish_entry(tab, ways_to_finish[at % ways_to_finish.size])
      expect inputs(tab) == before and tab.count(role(:alert)) == 0
    }
  }
}

test "text that isn't a number never takes the dot, then or on passing through later" {
  tab = open_mild()
  tab.type("Dew point", each("", "-", "9e"))
  tab.press(each("enter", "tab"))
  tab.focus("Wet bulb")
  tab.focus("Dew point")
  tab.press("tab")
  expect held(tab) == "Relative humidity" and tab.value("Dew point") == "9.3"
}

test "a number is entered once, and doesn't come back over weather that's picked after it" {
  tab = open_mild()
  tab.type("Dew point", "9.3")
  if each(true, false) { tab.press("enter") }
  tab.click(each(css(".chart > svg"), css("figcaption button", text: "Evaporation")))
  tab.focus("Dew point")
  tab.press("tab")
  expect held(tab) == "Moisture" and tab.value("Temperature") != "20"
}

test "a refusal goes when it's put right, and at Reset" {
  tab = open_tab("/")
  for (label, refused, taken, message) in [
    ("Demand price", "-1", "0", "Enter 0 to 100000 per kW a month."),
    ("Server heat", "0", "1000", "Enter 1 to 500000 kW."),
  ] {
    enter(tab, label, refused)
    expect tab.texts(role(:alert)) == [message]
    enter(tab, label, taken)
    expect tab.count(role(:alert)) == 0
  }

  enter(tab, "Demand price", "-1")
  enter(tab, "Server heat", "2000")
  expect tab.count(role(:alert)) == 1
  tab.click("Reset")
  expect tab.count(role(:alert)) == 0
}

test "in every field, a refusal goes at a valid entry there, and not at one elsewhere" {
  set_time_limit(120s)
  tab = open_tab("/")
  for dial in Dial.all {
    label = dial.label_in(:metric)
    other = if dial == :heat { "Water price" } else { "Server heat" }
    enter(tab, label, "-99")
    enter(tab, other, tab.value(other))
    expect tab.count(role(:alert)) == 1
    enter(tab, label, tab.value(label))
    expect tab.count(role(:alert)) == 0
  }
}

test "Reset ends every field's refusal, even if there's nothing else to reset" {
  tab = open_tab(each("/?inputs=heat.2000", "/"))
  for dial in Dial.all { enter(tab, dial.label_in(:metric), "-99") }
  expect tab.count(role(:alert)) == Dial.all.size
  tab.click("Reset")
  expect tab.count(role(:alert)) == 0 and tab.is_disabled("Reset")
}
