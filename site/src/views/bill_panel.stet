// What the year costs, and the chiller that it takes.
import ../rules/units { format_amount, format_number }
import ../state
import ../year/bill { Charge }
import ../year/year
import ./comparison { Comparison, Line }
import ./kept_design { Differences, KeepButtons }
import ./sizing { SizingTable }

pub view BillPanel() {
  <section class="bill">
    <header class="row">
      <h2>"The year's bill"</h2>
      <KeepButtons/>
    </header>
    <Savings/>
    <div class="tables">
      <Charges/>
      <SizingTable/>
      <Differences/>
    </div>
  </section>
}

view Savings() {
  bill = year.bill else return

  <div class="savings">
    <Saving cost={bill.current.cost} other_cost={bill.alone.cost} other="chillers alone"/>
    if bill.kept is some(kept) {
      <Saving cost={bill.current.cost} other_cost={kept.cost} other="the kept one"/>
    }
  </div>
}

view Saving(cost: F64, other_cost: F64, other: Str) {
  <p>"Against {other}, this design " <strong>{saving(cost, other_cost)}</strong> "."</p>
}

fn saving(cost: F64, other_cost: F64) -> Text {
  gap = (other_cost - cost).abs()
  amount = format_amount(gap)
  words = if cost <= other_cost { "saves {amount}" } else { "costs {amount} more" }
  if other_cost == 0.0 { return words }
  percent = 100.0 * gap / other_cost
  if 0.0 < percent < 0.05 {
    "{words}, or <0.1%"
  } else {
    "{words}, or {format_number(percent, 1)}%"
  }
}

const headings: List<Text> = ["This design", "Chillers alone", "Kept design"]

view Charges() {
  live columns = if state.kept is none { 2 } else { 3 }
  live charges: List<Charge?> = [year.bill?.current, year.bill?.alone, year.bill?.kept]

  <div class="charges">
    <Comparison
      label="The year's bill"
      corner="Priced hours"
      headings={headings[..@columns]}
      lines={lines_for(@charges[..@columns])}
    />
    <small class="muted priced">{note_on_hours(year.bill?.hours else 0, year.results.size)}</small>
  </div>
}

fn lines_for(charges: [Charge?]) -> List<Line> {
  (water, power) = (state.unit(:water_volume), state.unit(:power))
  [
    Line { name: "Chiller electricity", cells: cells(charges, it => megawatt_hours(it.chiller)) },
    Line { name: "Fan electricity", cells: cells(charges, it => megawatt_hours(it.fans)) },
    Line { name: "Water bought", cells: cells(charges, it => water.amount(it.water)) },
    Line { name: "Peak demand", cells: cells(charges, it => power.amount(it.peak)) },
    Line { name: "Demand charge", cells: cells(charges, it => format_amount(it.demand_charge)) },
    Line { name: "Total cost", cells: cells(charges, it => format_amount(it.cost)), kind: :total },
  ]
}

fn cells(charges: [Charge?], show: fn(Charge) -> Text) -> List<Text> {
  charges.map(charge => if charge is some(known) { show(known) } else { "–" })
}

fn megawatt_hours(kilowatt_hours: F64) -> Text { "{format_amount(kilowatt_hours / 1000.0)} MWh" }

fn note_on_hours(priced: Int, all: Int) -> Text {
  if priced == all { return "All {all.with_commas()} hours are priced." }
  count = if priced == 0 { "None" } else { priced.with_commas() }
  verb = if priced <= 1 { "is" } else { "are" }
  whose = if state.kept is none { "" } else { " for either design" }
  "{count} of the {all.with_commas()} hours {verb} priced. "
    + "An hour that's unreachable{whose}, even with a larger chiller, is left out of every column."
}
