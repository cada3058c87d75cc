// A chiller's capacity decides whether a setting can be run, and never which one is chosen. None of
// this runs in the page.
import ./air { Air }
import ./control { decide }
import ./plant { ChillerCapacity, Design, Plant }

pub spec fn resized(design: Design, capacity: ChillerCapacity) -> Design {
  Design { ..design, chiller_capacity: capacity }
}

pub proof fn capacity_chooses_nothing(design: Design, capacity: ChillerCapacity, outside: Air) {
  claim decide(Plant(resized(design, capacity)), outside).wanted_setting()
    == decide(Plant(design), outside).wanted_setting()
}
