import ../helpers { epw_file }

test "a year is read, with its name and its mean pressure" {
  site = read_site(epw_file(hour => if hour == 25 {
    "-3.4,-7.1,75,90000"
  } else {
    "20.0,10.0,52,84000"
  }))

  expect site.name == "Testville" and site.pressure == 84_000
  expect site.hours[25] == Weather { temperature: -34, humidity: :dew_point(-71) }
  expect site.hours[8759] == Weather { temperature: 200, humidity: :dew_point(100) }
}

test "a leap day, a byte order mark, Windows line ends and missing pressures are no obstacle" {
  text = epw_file(_ => "20.0,10.0,52,999999")
    .replace("1999,3,1,1,", "1999,2,29,1,0,?,55.0,1.0,5,999999,0\n1999,3,1,1,")
  site = read_site("\u{feff}{text.replace("\n", "\r\n")}\r\n")
  expect site.hours.all(weather => weather.temperature == 200) and site.pressure is none
}

test "a bad reading is refused, with its line" {
  bad = each("99.9,10.0,52,84000", "20.0,99.9,52,84000", "NaN,1,1,1", ",,,", "20.0")
  expect read_site(epw_file(hour => if hour == 100 {
    bad
  } else {
    "20.0,10.0,52,84000"
  })) fails Problem.unreadable(109)
}

test "a year with hours missing or left over is refused" {
  text = epw_file(_ => "20.0,10.0,52,84000")
  expect read_site(text.lines()[..108].join("\n")) fails Problem.too_short(100)
  expect read_site(text.replace("1999,1,1,2,", "1999,1,1,3,")) fails Problem.out_of_order(10)
  expect read_site("{text}2000,1,1,1,0,?,1,1,1,1,0\n") fails Problem.out_of_order(8769)
}

expect read_site("") fails Problem.not_epw
expect read_site("date,temperature\n2020-01-01,4") fails Problem.not_epw

test "no text makes it panic" (text: Text) {
  _ = read_site("LOCATION,{text}\n\n\n\n\n\n\n\n1999,1,1,1,{text}") catch _ { return }
}
