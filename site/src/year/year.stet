// The year of weather that's chosen, and how the plant does in it.
import widgets/toasts
import ../rules/plant { Plant }
import ../state
import ./bill { Run, bill_for, run_of }
import ./calendar { Hour }
import ./climates { Climate }
import ./epw { Site, read_site }
import ./survey { survey }

// A real file is under 2 MB.
const largest_file = 20_000_000

// The climate is none while the site from a file is in use.
pub var climate: Climate? = Climate.four_seasons
pub var site: Site? = none
pub var file_problem: Text? = none
pub var is_on_chart = false

var last_picked: Hour? = none

pub live hours = @climate?.hours() else (@site?.hours else panic("there's a climate or a site"))
pub live results = survey(state.plant, @hours)
pub live kept_results = state.kept_design.map(design => survey(Plant(design), @hours))

live run = run_of(@results, state.efficiency)

live kept_run: Run? = if @kept_results is some(hours)
    and state.kept_efficiency is some(efficiency) {
  run_of(hours, efficiency)
} else {
  none
}

pub live bill = bill_for(@run, @kept_run, state.design.heat, state.prices)

// An hour stays picked only for as long as its weather is the one that's shown.
pub live picked: Hour? = if @last_picked is some(hour) and @hours[hour] == state.scenario.weather {
  hour
} else {
  none
}

pub fn choose_climate(climate: Climate?) {
  if climate is none and @site is none { return }
  (@climate, @file_problem) = (climate, none)
}

pub fn show_on_chart(is_shown: Bool) { @is_on_chart = is_shown }

pub fn pick(hour: Hour) {
  @last_picked = hour
  state.set_weather(@hours[hour])
}

pub action open_file(file: File) {
  restart if running

  refusal = "Couldn't use {Files.name(file)}."
  if Files.size(file) > largest_file {
    @file_problem = "{refusal} It's too large to be one year of weather."
    return
  }

  // Older files spell place names in Latin-1, so this doesn't insist on UTF-8.
  bytes = await Files.read_bytes(file) else {
    @file_problem = "{refusal} It couldn't be read."
    return
  }

  opened = read_site(bytes.utf8_lossy()) catch problem {
    @file_problem = "{refusal} {problem.message()}"
    return
  }

  use_site(opened)
}

fn use_site(site: Site) {
  (@site, @climate, @file_problem) = (site, none, none)
  if site.pressure is some(pressure) and state.turn(:pressure, pressure) {
    toasts.show(
      "The air pressure is now {state.unit(:pressure).reading(pressure)}, the mean at {site.name}."
    )
  }
}
