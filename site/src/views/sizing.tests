import test_tabs { css, open_tab }
import ../helpers { enter, epw_file, open_file, sizing }

with test_tabs

test "the button enters the chiller needed, and a kilowatt less loses an hour" {
  tab = open_tab("/")
  expect sizing(tab) == ["Chiller needed | 1,109 kW", "Unreachable hours | 0"]
  enter(tab, "Server heat", "100000")
  expect sizing(tab)
    == ["Chiller needed | 110,818 kW", "Unreachable hours | 1,126", "Chiller too small | 1,126"]
  tab.click("Set the capacity to 110,818 kW")
  expect tab.value("Chiller capacity") == "110818"
  expect sizing(tab) == ["Chiller needed | 110,818 kW", "Unreachable hours | 0"]
  expect tab.is_disabled("Set the capacity to 110,818 kW")
  enter(tab, "Chiller capacity", "110817")
  expect sizing(tab)[1..] == ["Unreachable hours | 1", "Chiller too small | 1"]
  expect not tab.is_disabled("Set the capacity to 110,818 kW")
}

test "the button is off if the chiller needed is too large to enter" {
  // Half of the air comes in with 17.025 kJ/kg more than the supply, and half with 3.075.
  tab = open_tab("/?inputs=heat.500000~rise.30~least_outside_air.500~coldest_coil.10")
  open_file(tab, "hot.epw", epw_file(_ => "40.0,17.0,26,101325"))
  expect sizing(tab)[0] == "Chiller needed | 1,634,147 kW"
  expect tab.is_disabled("Set the capacity to 1,634,147 kW")
  expect tab.is_visible("The most that can be entered is 1,000,000 kW.")
}

test "a year whose limits conflict needs no chiller" {
  tab = open_tab("/")
  enter(tab, "Highest humidity", "5")
  expect sizing(tab)
    == ["Chiller needed | 0 kW", "Unreachable hours | 8,760", "Limits conflict | 8,760"]
}

test "each unreachable hour is counted by the reason that the page gives for its weather" {
  tab = open_tab("/?inputs=least_outside_air.400~chiller_capacity.0~no_evaporator")
  enter(tab, "Highest temperature", "20")
  enter(tab, "Lowest dew point", "-5")
  weathers = [("-20", "-25"), ("-3", "-4"), ("45", "35"), ("25", "10")]
  open_file(tab, "site.epw", epw_file(hour => {
    (temperature, dew_point) = weathers[[0, 1, 1, 2, 2, 2, 3, 3, 3, 3, 3, 3][hour % 12]]
    "{temperature},{dew_point},50,101325"
  }))

  expect sizing(tab)[1..] == [
    "Unreachable hours | 8,760",
    "Chiller too small | 4,380",
    "Too cold | 1,460",
    "Too dry | 730",
    "Too humid | 2,190",
  ]

  for at, words in ["too dry", "cools the room too much", "humid air", "chiller's capacity"] {
    enter(tab, "Temperature", weathers[at].0)
    enter(tab, "Dew point", weathers[at].1)
    expect tab.has_text(css(".answer p"), words)
  }

  enter(tab, "Coldest coil", "20")
  expect tab.has_text(css(".answer p"), "The coil isn't cold enough")
  expect sizing(tab).has("Coil too warm | 6,570")
}
