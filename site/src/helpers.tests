import test_tabs { BoundingBox, BrowserTab, css }

pub fn enter(tab: BrowserTab, label: Str, text: Str) {
  tab.type(label, text)
  tab.press("enter")
}

// The temperature is in °C, and the moisture in g/kg.
pub fn set_weather(tab: BrowserTab, temperature: Str, moisture: Str) {
  enter(tab, "Temperature", temperature)
  enter(tab, "Moisture", moisture)
}

pub fn verdict(tab: BrowserTab) -> Text { tab.texts(css(".answer h2, .answer strong")).join(": ") }

pub fn figures(tab: BrowserTab) -> List<Text> { tab.texts(css(".figures dd")) }

pub fn supply_temperature(tab: BrowserTab) -> Text { tab.texts(css(".thermometer"))[2] }

pub fn humidity_limits(tab: BrowserTab) -> (Text, Text) {
  (tab.value("Lowest humidity"), tab.value("Highest humidity"))
}

// Scrolls until the target's top is `y` px down the window, or as near as the page allows.
pub fn scroll_to(tab: BrowserTab, target: Str, y: F64) {
  tab.point_at(css("html"), 4.0, 4.0 - tab.bounding_box(css("html")).y)
  tab.scroll_by(css("html"), 0.0, tab.bounding_box(target).y - y)
}

pub fn is_inside(part: BoundingBox, whole: BoundingBox) -> Bool {
  whole.x <= part.x
    and part.x + part.width <= whole.x + whole.width
    and whole.y <= part.y
    and part.y + part.height <= whole.y + whole.height
}

// `readings` gives an hour's temperature, dew point, humidity and pressure.
pub fn epw_file(readings: fn(Int) -> Text) -> Text {
  var text = "LOCATION,Testville,XX,USA,TMY3,0,40.0,-105.0,-7.0,1650\n" + "COMMENTS,\n".repeat(7)
  var hour = 0
  for month, days in [31, 28, 31, 30, 31, 30, 31, 31, 30, 31, 30, 31] {
    for at in 0..24 * days {
      text.add("1999,{month + 1},{at / 24 + 1},{at % 24 + 1},0,?,{readings(hour)},0\n")
      hour += 1
    }
  }

  text
}

pub fn open_file(tab: BrowserTab, name: Str, text: Str) {
  tab.add_file(name, "text/plain", text.bytes)
  tab.type(css(".year input[type=file]"), name)
}

pub fn charges(tab: BrowserTab) -> List<Text> {
  rows(tab.texts(css(".charges tbody :is(td, th)")), tab.count(css(".charges thead th")))
}

// The bill's last three lines: the peak demand, the demand charge and the total cost.
pub fn demand_and_total(tab: BrowserTab) -> List<Text> { charges(tab)[3..] }

pub fn total_cost(tab: BrowserTab) -> Text { charges(tab)[5] }

pub fn savings(tab: BrowserTab) -> List<Text> { tab.texts(css(".savings p")) }

// The first sentence of the note under the bill.
pub fn priced_hours(tab: BrowserTab) -> Text { tab.texts(css(".priced"))[0].cut('.').0 }

pub fn sizing(tab: BrowserTab) -> List<Text> {
  rows(tab.texts(css(".sizing tbody :is(td, th)")), tab.count(css(".sizing thead th")))
}

pub fn differences(tab: BrowserTab) -> List<Text> {
  rows(tab.texts(css(".differences tbody :is(td, th)")), 3)
}

fn rows(cells: [Text], columns: Int) -> List<Text> {
  cells.chunks(columns).map(row => row.join(" | "))
}
