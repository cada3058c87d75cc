// The server room and the equipment that cools it.
import ./air { Air, Pressure, Temperature, heat_per_tenth_degree, saturated, sea_level }
import ./coil { best_surface, is_best_surface }
import ./limits { Band, Guideline, Limits, are_in_order }

pub type ServerHeat = Int where 1 <= it <= 500_000
pub type ChillerCapacity = Int where 0 <= it <= 1_000_000
pub type Rise = Int where 30 <= it <= 250
pub type LeastOutsideAir = Int where 0 <= it <= 500
pub type CoilTemperature = Temperature where 10 <= it <= 200

// What the engineer enters, apart from the weather.
pub data Design {
  pressure: Pressure = sea_level,
  // In kilowatts, as is the chiller's capacity.
  heat: ServerHeat = 1000,
  // How much the servers warm the air, in tenths of a degree.
  rise: Rise = 120,
  limits: Limits = Guideline.recommended_2008.limits(),
  // In thousandths of the airflow. It keeps the room fresh, and under pressure.
  least_outside_air: LeastOutsideAir = 100,
  has_evaporator: Bool = true,
  chiller_capacity: ChillerCapacity = 1200,
  coldest_coil: CoilTemperature = 70,
}

// The heat that each kilogram of air picks up from the servers.
pub fn Design.heat_gain(self) -> Int { heat_per_tenth_degree * @rise }

// Servers add heat and no water, so the return air is the supply, only warmer.
pub fn Design.return_air(self, supply: Air) -> Air {
  require supply.temperature <= 450

  Air { ..supply, temperature: supply.temperature + @rise }
}

// A design, with the parts that are slow to work out. A chart asks it about thousands of weathers.
pub type Plant {
  pub readonly design: Design,
  pub readonly bands: List<Band>,
  // There's one for each tenth of a degree, from -60 °C.
  coil_surfaces: List<Air>,
}
  claim @coil_surfaces.size == 1301
  claim every band in @bands { suits(@coil_surfaces[band.temperature + 600], band, @design) }
  claim are_in_order(@bands)
  claim every band in @bands { band.driest <= band.dampest }
  claim every supply: Air {
    @design.limits.allow(supply, @design.pressure) == any band in @bands { band.holds(supply) }
  }

pub fn Plant.new(design: Design) -> Plant {
  claim never panics
  claim terminates
  claim result.design == design

  bands = design.limits.bands(design.pressure)
  Plant { design, bands, coil_surfaces: surfaces_for(bands, design.coldest_coil, design.pressure) }
}

// This is given only part of the design, so that capacity.stet can see what it doesn't depend on.
fn surfaces_for(bands: [Band], coldest: CoilTemperature, pressure: Pressure) -> List<Air> {
  var surfaces = List.filled(1301, saturated(coldest, pressure))
  for band in bands {
    if band.temperature <= coldest { continue }
    surfaces[band.temperature + 600] = best_surface(band.dampest_air(), coldest, pressure)
  }

  surfaces
}

// The air that touches the coil while it dries to a supply of this temperature.
pub fn Plant.coil_surface(self, supplied: Temperature) -> Air { @coil_surfaces[supplied + 600] }

// Air is only ever dried as far as the damp end of a band.
spec fn suits(surface: Air, band: Band, design: Design) -> Bool {
  band.temperature <= design.coldest_coil
    or is_best_surface(surface, band.dampest_air(), design.coldest_coil, design.pressure)
}

// The limits allow all the air in this band, there is some, and the plant knows its best coil.
pub spec fn is_band_of(band: Band, plant: Plant) -> Bool {
  band.driest <= band.dampest
    and suits(plant.coil_surface(band.temperature), band, plant.design)
    and every supply: Air {
      if band.holds(supply) { plant.design.limits.allow(supply, plant.design.pressure) }
    }
}
