// The chiller that the whole year needs, and the hours that are unreachable.
import ../rules/obstacle { Reason }
import ../rules/scenario { Dial }
import ../state
import ../year/sizing { chiller_needed, hours_lost_to }
import ../year/survey { HourResult }
import ../year/year
import ./comparison { Comparison, Line }

// `lost` has the unreachable hours for each reason, in Reason's order.
data Sizing { needed: Int, lost: List<Int> }

fn sizing_of(results: [HourResult]) -> Sizing {
  Sizing {
    needed: chiller_needed(results),
    lost: Reason.all.map(reason => hours_lost_to(reason, results)),
  }
}

pub view SizingTable() {
  live current = sizing_of(year.results)
  live kept = year.kept_results.map(results => sizing_of(results))

  <div class="sizing">
    <Comparison
      label="The chiller needed, and the unreachable hours"
      corner="Whole year"
      headings={if @kept is none { ["This design"] } else { ["This design", "Kept design"] }}
      lines={if @kept is some(kept) { lines_for([@current, kept]) } else { lines_for([@current]) }}
    />
    <CapacityButton needed={@current.needed}/>
  </div>
}

fn lines_for(designs: [Sizing]) -> List<Line> {
  power = state.unit(:power)
  var lines: List<Line> = [
    Line {
      name: "Chiller needed",
      cells: designs.map(it => power.reading(it.needed)),
      kind: :total,
    },
    Line { name: "Unreachable hours", cells: designs.map(it => it.lost.sum().with_commas()) },
  ]

  for at, reason in Reason.all {
    if designs.all(it => it.lost[at] == 0) { continue }
    lines.push(Line {
      name: reason.label,
      cells: designs.map(it => it.lost[at].with_commas()),
      kind: :part,
    })
  }

  lines
}

view CapacityButton(needed: Int) {
  live power = state.unit(:power)
  live can_be_entered = Dial.chiller_capacity.takes(needed)

  <div class="row">
    <button
      disabled={not @can_be_entered or needed == state.design.chiller_capacity}
      on.click={_ = state.turn(:chiller_capacity, needed)}
    >
      "Set the capacity to {@power.reading(needed)}"
    </button>
    <small class="muted">
      if @can_be_entered {
        "It's {@power.reading(state.design.chiller_capacity)} now."
      } else {
        "The most that can be entered is {@power.reading(Dial.chiller_capacity.most)}."
      }
    </small>
  </div>
}
