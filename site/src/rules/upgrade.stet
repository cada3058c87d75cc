// A better plant can still run as a lesser one does, so its answer must be at least as good. That
// checks the claims' own picture of the equipment. None of this runs in the page.
import ./air { Air }
import ./control { decide }
import ./plant { Design, Plant }
import ./setting { Setting, fits_chiller, has_free_cooling, runs_chilled, runs_free, surplus_heat }

// The room is the same, and its equipment and its limits allow all that they did.
spec fn is_upgrade(better: Design, lesser: Design) -> Bool {
  (better.pressure, better.heat, better.rise) == (lesser.pressure, lesser.heat, lesser.rise)
    and better.coldest_coil <= lesser.coldest_coil
    and better.chiller_capacity >= lesser.chiller_capacity
    and better.least_outside_air <= lesser.least_outside_air
    and (better.has_evaporator or not lesser.has_evaporator)
    and every supply: Air {
      if lesser.limits.allow(supply, lesser.pressure) {
        better.limits.allow(supply, better.pressure)
      }
    }
}

// No weather becomes unreachable, and none takes more chilling.
pub proof fn upgrade_does_no_harm(better: Plant, lesser: Plant, outside: Air) {
  require is_upgrade(better.design, lesser.design)
  claim if decide(lesser, outside) is :runs(_, before) {
    decide(better, outside) is :runs(_, after)
      and after.chiller_load(better.design, outside) <= before.chiller_load(lesser.design, outside)
  }

  if decide(lesser, outside) is :runs(mode, before) {
    setting_still_works(before, better.design, lesser.design, outside)
    if mode.uses_chiller {
      prove before.blend.total() == 1000 and fits_chiller(better.design, outside, before)
      if decide(better, outside) is :runs(_, after) {
        loads_compare(after, before, better.design, lesser.design, outside)
      }
    } else {
      prove has_free_cooling(better.design, outside)
    }
  }
}

proof fn setting_still_works(setting: Setting, better: Design, lesser: Design, outside: Air) {
  require is_upgrade(better, lesser)
  claim if runs_free(lesser, outside, setting) { runs_free(better, outside, setting) }
  claim if runs_chilled(lesser, outside, setting) { runs_chilled(better, outside, setting) }
}

proof fn loads_compare(
  after: Setting,
  before: Setting,
  better: Design,
  lesser: Design,
  outside: Air,
) {
  spec (less, more) = (surplus_heat(better, outside, after), surplus_heat(lesser, outside, before))

  require better.heat == lesser.heat and better.rise == lesser.rise
  require before.blend.total() == 1000 and 0 <= less <= more
  require less == 0 or after.blend.total() == 1000

  claim after.chiller_load(better, outside) <= before.chiller_load(lesser, outside)
}
