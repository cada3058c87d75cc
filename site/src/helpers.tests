import test_tabs { BrowserTab, css }

pub fn enter(tab: BrowserTab, label: Str, text: Str) {
  tab.type(label, text)
  tab.press("enter")
}

// The temperature is in °C, and the moisture in g/kg.
pub fn set_weather(tab: BrowserTab, temperature: Str, moisture: Str) {
  enter(tab, "Temperature", temperature)
  enter(tab, "Moisture", moisture)
}

pub fn verdict(tab: BrowserTab) -> Text { tab.texts(css(".answer h2, .answer strong")).join(": ") }

pub fn figures(tab: BrowserTab) -> List<Text> { tab.texts(css(".figures dd")) }
