// Keeps the inputs in the page's address, so that a reload, a bookmark or a shared link has them.
import browser
import router
import widgets/toasts
import ./rules/link
import ./rules/units { System }
import ./state
import ./year/climates { Climate }
import ./year/year

// A site's file is too large for an address, so a link that's made with one has the first climate.
live climate = year.climate else Climate.four_seasons
live inputs = link.write(state.scenario, kept: state.kept)

task read_address {
  state.set_system(System.from_name(router.query("units") else "") else :metric)
  year.choose_climate(Climate.from_name(router.query("climate") else "") else :four_seasons)
  if link.read(router.query("inputs") else "") is some(opened) {
    state.set_scenario(opened.scenario)
    state.set_kept(opened.kept)
    if opened.is_humidity_widened {
      warn("That link's range of humidity was too narrow, so it's been widened to one point.")
    }
  } else {
    warn("That link is damaged, so these are the usual inputs.")
  }
}

// It stays until it's dismissed.
fn warn(message: Str) { toasts.show(message, kind: :warning, duration: 0s) }

task follow_inputs {
  restart on @inputs, @climate, state.system

  // Browsers limit how often an address can change, and a drag would go over that.
  await sleep(300ms)
  write_address()
}

fn write_address() {
  router.replace("?units={state.system.name}&climate={@climate.name}&inputs={@inputs}")
}

pub action copy_link() {
  skip if running

  write_address()
  if not await Clipboard.write(window.location.href) {
    toasts.show("This browser wouldn't copy it, but the address bar has the link.", kind: :warning)
  } else if year.climate is none {
    toasts.show("The link is copied. It has your inputs, but not your weather file.")
  } else {
    toasts.show("The link is copied.", kind: :success)
  }
}
