// The year of weather that's chosen, and how the plant does in it.
import ../state
import ./calendar { Hour }
import ./climates { Climate }
import ./survey { survey }

pub var climate = Climate.four_seasons

var last_picked: Hour? = none

pub live hours = @climate.hours()
pub live results = survey(state.plant, @hours)

// An hour stays picked only for as long as its weather is the one that's shown.
pub live picked: Hour? = if @last_picked is some(hour) and @hours[hour] == state.scenario.weather {
  hour
} else {
  none
}

pub fn choose_climate(climate: Climate) { @climate = climate }

pub fn pick(hour: Hour) {
  @last_picked = hour
  state.set_weather(@hours[hour])
}
