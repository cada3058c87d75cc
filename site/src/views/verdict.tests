import ../rules/limits { Guideline }
import ../rules/operation { operate }
import ../rules/plant { Design, Plant }
import ../rules/weather { Weather }

test "what a mode's sentence says of the air is what its stages show" {
  plant = Plant(Design { limits: each(Guideline.all).limits(), rise: each(30, 120, 250) })
  for temperature in -200..=600 by 20 {
    for humidity in [0, 50, 200, 500, 900] {
      operation = operate(plant, Weather { temperature, humidity: :relative(humidity) })
      treatment = operation.treatment else continue
      sentence = explain_mode(operation.outcome.mode() else panic("it has a treatment"))
      (outside, mixed) = (operation.outside.air, treatment.mixed.air)
      says = sentence.lower_ascii()
      if says.contains("warm") { expect mixed.temperature >= outside.temperature }
      if says.contains("water") { expect treatment.wetted is not none }
      if says.contains("chiller") or says.contains("cooling") {
        expect treatment.chilled is not none
      }

      if says.contains("just as it is") { expect treatment.supply().air == outside }
    }
  }
}
