import test_tabs { BrowserTab, css, open_tab, role, wait }
import ../helpers { enter, figures, set_weather, verdict }

with test_tabs

const cost_labels: List<Text> = [
  "Chiller COP at 10 °C", "Chiller COP at 35 °C", "Fan power", "Cycles of concentration",
  "Electricity price", "Water price", "Demand price",
]

const usual_costs: List<Text> = ["6", "3", "1", "4", "0.12", "2", "0"]
const other_costs: List<Text> = ["7.1", "2.9", "0.53", "2.5", "0.123", "4.567", "0.01"]

fn costs(tab: BrowserTab) -> List<Text> { cost_labels.map(label => tab.value(label)) }

fn enter_other_costs(tab: BrowserTab) {
  for at, label in cost_labels { enter(tab, label, other_costs[at]) }
}

test "each of the bill's inputs takes both ends of its range, and not a step past them" {
  tab = open_tab("/")
  for (label, under, least, most, over, message) in [
    ("Chiller COP at 10 °C", "0.9", "1", "15", "15.1", "Enter 1 to 15."),
    ("Chiller COP at 35 °C", "0.9", "1", "15", "15.1", "Enter 1 to 15."),
    ("Fan power", "-0.01", "0", "5", "5.01", "Enter 0 to 5 kW per m³/s."),
    ("Cycles of concentration", "1.9", "2", "10", "10.1", "Enter 2 to 10."),
    ("Electricity price", "-0.001", "0", "1000", "1000.001", "Enter 0 to 1000 per kWh."),
    ("Water price", "-0.001", "0", "10000", "10000.001", "Enter 0 to 10000 per m³."),
    ("Demand price", "-1", "0.01", "100000", "100001", "Enter 0 to 100000 per kW a month."),
    ("Demand price", "-0.01", "0", "100000", "100000.01", "Enter 0 to 100000 per kW a month."),
  ] {
    for (refused, taken) in [(under, least), (over, most)] {
      before = tab.value(label)
      enter(tab, label, refused)
      expect tab.texts(role(:alert)) == [message] and tab.value(label) == before
      enter(tab, label, taken)
      expect tab.count(role(:alert)) == 0 and tab.value(label) == taken
    }
  }
}

test "the bill's inputs are shown and typed in US units" {
  tab = open_tab("/")
  tab.click("°F")
  expect tab.value("Chiller COP at 50 °F") == "6" and tab.value("Chiller COP at 95 °F") == "3"
  expect tab.value("Fan power") == "0.47" and tab.is_visible("W/cfm")
  expect tab.value("Water price") == "7.57" and tab.is_visible("per 1,000 gal")
  enter(tab, "Fan power", "0.5")
  enter(tab, "Water price", "10")
  expect tab.value("Fan power") == "0.5" and tab.value("Water price") == "10"
  tab.click("°C")
  expect costs(tab) == ["6", "3", "1.06", "4", "0.12", "2.642", "0"]
}

test "an older link has the usual costs, a reload keeps others, and Reset restores them" {
  tab = open_tab("/?inputs=heat.2000")
  expect costs(tab) == usual_costs
  enter_other_costs(tab)
  wait(1s)
  tab.reload()
  expect costs(tab) == other_costs
  tab.click("Reset")
  expect costs(tab) == usual_costs
}

test "the bill's inputs change nothing about how the plant runs" {
  tab = open_tab("/")
  set_weather(tab, "40", "6.547")
  before = (verdict(tab), figures(tab), tab.texts(css(".year :is(dd, td)")))
  enter_other_costs(tab)
  expect (verdict(tab), figures(tab), tab.texts(css(".year :is(dd, td)"))) == before
}
