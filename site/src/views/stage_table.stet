// The state of the air at each stage, as a table.
import fields
import extra/data_table
import ../rules/stage { Stage }
import ../state

data StageRow {
  place: Text,
  temperature: Text,
  humidity: Text,
  dew_point: Text,
  wet_bulb: Text,
  moisture: Text,
  enthalpy: Text,
  water: Text,
}

StageRow is fields.Fields

// The rows are in the order that the air meets them, so they can't be sorted.
const columns = [
  data_table.column("place", "Stage", sortable: false, width: 190),
  number_column("temperature", "Temperature"),
  number_column("humidity", "Humidity"),
  number_column("dew_point", "Dew point"),
  number_column("wet_bulb", "Wet bulb"),
  number_column("moisture", "Moisture"),
  number_column("enthalpy", "Enthalpy"),
  data_table.column("water", "Water", sortable: false, width: 180, numeric: true),
]

fn number_column(field: Str, label: Str) -> data_table.Column {
  data_table.column(field, label, sortable: false, numeric: true)
}

pub view StageTable() {
  live stages = state.operation.stages()
  live rows =
    List.filled_by(@stages.size, at => row_for(@stages[at], at > 0 and at == @stages.size - 1))
  live table = data_table.table(@rows, row => row.place, columns)

  <section class="stages">
    <h2>"The air at each stage"</h2>
    <data_table.Table table={@table} label="The air at each stage" class="in-pane"/>
  </section>
}

fn row_for(stage: Stage, is_supply: Bool) -> StageRow {
  (air, pressure, degrees) = (stage.air, stage.pressure, state.unit(:temperature))
  StageRow {
    place: if is_supply { "{stage.place.label} (supply)" } else { stage.place.label },
    temperature: degrees.reading(air.temperature),
    humidity: state.unit(:percentage).reading(air.relative_humidity(pressure)),
    dew_point: air.dew_point(pressure).map(dew_point => degrees.reading(dew_point)) else "–",
    wet_bulb: degrees.reading(air.wet_bulb(pressure)),
    moisture: state.unit(:moisture).reading(air.moisture),
    enthalpy: state.unit(:enthalpy).reading(air.enthalpy()),
    water: water_change(stage),
  }
}

fn water_change(stage: Stage) -> Text {
  unit = state.unit(:moisture)
  if stage.condensed() > 0 { return "{unit.amount(F64(stage.condensed()))} condenses" }
  if stage.evaporated() > 0 { return "{unit.amount(F64(stage.evaporated()))} evaporates" }
  "–"
}
