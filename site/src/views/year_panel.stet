// How the design does over a whole year.
import fields
import icons { Icon }
import uploads
import extra/data_table
import ../rules/mode { Mode, all_zones, zone_label, zone_name }
import ../rules/units { format_amount }
import ../state
import ../year/climates { Climate }
import ../year/epw { Site }
import ../year/survey { Tally, share_of, summarize, tally }
import ../year/year
import ./calendar { Calendar }

pub view YearPanel() {
  <section class="year">
    <header>
      <h2>"Through a year"</h2>
      <ClimatePicker/>
      <uploads.FileButton
        accept=".epw"
        multiple={false}
        on.files={for file in value { year.open_file(file) }}
      >
        <Icon name={icons.folder_open}/>"Open your site's EPW file"
      </uploads.FileButton>
      <label class="end">
        <input
          type="checkbox"
          role="switch"
          checked={year.is_on_chart}
          on.change={year.show_on_chart(checked)}
        />
        "Plot the year on the chart"
      </label>
    </header>
    if year.file_problem is some(problem) { <p class="alert danger" role="alert">{problem}</p> }
    if year.climate is none and year.site is some(site) { <PressureWarning site={site}/> }
    <Totals/>
    <Calendar/>
    <ModeTable/>
  </section>
}

view ClimatePicker() {
  <select aria-label="Climate" value={year.climate} on.change={year.choose_climate(value)}>
    if year.site is some(site) { <option value="">{site.name}</option> }
    for climate in Climate.all {
      <option value={climate.name}>"{climate.label} (made up)"</option>
    }
  </select>
}

// The year uses the pressure that's entered, which a file sets only as it's opened.
view PressureWarning(site: Site) {
  live unit = state.unit(:pressure)

  if site.pressure == state.design.pressure { return }
  <p class="alert warning" role="status">
    "This year is worked out at {@unit.reading(state.design.pressure)}, "
    if site.pressure is some(mean) {
      "but the mean at {site.name} is {@unit.reading(mean)}."
    } else {
      "since the file's air pressure is missing or out of range."
    }
  </p>
}

view Totals() {
  live summary = summarize(year.results)
  live (whole, free, chilled, unreachable) =
    (@summary.whole, @summary.free, @summary.chilled, @summary.unreachable)
  live server_energy = F64(state.design.heat * (@free.hours + @chilled.hours))

  <dl class="totals">
    <Share name="Chillers off" hours={@free.hours}/>
    <Share name="Chillers on" hours={@chilled.hours}/>
    <Share name="Unreachable" hours={@unreachable.hours}/>
    <div>
      <dt>"Water use"</dt>
      <dd>{state.unit(:water_volume).amount(@whole.water)}</dd>
      if @server_energy > 0.0 {
        <dd>"{format_amount(@whole.water / @server_energy, places: 2)} L/kWh"</dd>
      }
    </div>
    <div>
      <dt>"Heat chilled"</dt>
      <dd>{megawatt_hours(@whole)}</dd>
      <dd>"Peak {state.unit(:power).reading(@whole.peak.ceil_div(1000))}"</dd>
    </div>
  </dl>
  if @unreachable.hours > 0 {
    <p class="muted caveat">"The water and the chilling leave out the unreachable hours."</p>
  }
}

view Share(name: Str, hours: Int) {
  <div>
    <dt>{name}</dt><dd>{share_of_year(hours)}</dd><dd>{hours.with_noun("hour", "hours")}</dd>
  </div>
}

fn share_of_year(hours: Int) -> Text {
  state.unit(:percentage).reading(share_of(hours, year.results.size))
}

fn megawatt_hours(total: Tally) -> Text { "{format_amount(F64(total.chilling) / 1e6)} MWh" }

data ModeRow { zone: Text, mode: Text, hours: Text, share: Text, water: Text, chilling: Text }

ModeRow is fields.Fields

const columns = [
  data_table.column("mode", "Mode", sortable: false, width: 240),
  data_table.column("hours", "Hours", sortable: false, numeric: true),
  data_table.column("share", "Share", sortable: false, numeric: true),
  data_table.column("water", "Water", sortable: false, numeric: true),
  data_table.column("chilling", "Heat chilled", sortable: false, numeric: true),
]

view ModeTable() {
  live rows = all_zones().filter_map(zone => row_for(zone))
  live table = data_table.table(@rows, row => row.mode, columns)

  <data_table.Table table={@table} label="The year in each mode">
    view cell(row, field) {
      if field == "mode" { <span class="swatch" data-mode={row.zone}></span> }
      {@table.cell_text(row, field)}
    }
  </data_table.Table>
}

fn row_for(zone: Mode?) -> ModeRow? {
  total = tally(year.results, mode => mode == zone)
  if total.hours == 0 { return none }
  ModeRow {
    zone: zone_name(zone),
    mode: zone_label(zone),
    hours: total.hours.with_commas(),
    share: share_of_year(total.hours),
    water: if zone is none { "–" } else { state.unit(:water_volume).amount(total.water) },
    chilling: if zone is none { "–" } else { megawatt_hours(total) },
  }
}
