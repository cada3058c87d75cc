import ./control { decide }
import ./limits { Guideline }

fn check_row(plant: Plant, moisture: Moisture) {
  for at, mode in modes_along(plant, moisture, -600, 700) {
    expect mode == decide(plant, Air { temperature: at - 600, moisture }).mode()
  }
}

type UsualMoisture = Moisture where it <= 28_000

test "a row agrees with deciding each weather by itself" (design: Design, moisture: UsualMoisture) {
  check_row(Plant(design), moisture)
}

test "so it does where a small chiller has to dry the air" {
  limits = each(Guideline.recommended_2008, Guideline.a1).limits()
  plant =
    Plant(Design { limits, chiller_capacity: each(300, 999), least_outside_air: each(0, 100) })
  for moisture in 9000..=19_000 by 500 { check_row(plant, moisture) }
}
