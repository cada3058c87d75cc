// A diagram of the air handler, with its dampers where they'd be.
import ../rules/figures { Figures, evaporator_effectiveness }
import ../rules/operation { Treatment }
import ../rules/stage { Stage }
import ../state

// Air goes down the left duct to the servers, and comes back up the right one.
const supply_x = 134.0
const return_x = 284.0
const crossover_y = 132.0
const servers_y = 440.0

pub view AirHandler() {
  <section class="air-handler">
    <h2 class="sr-only">"Air handler"</h2>
    <svg viewBox="0 0 320 516" role="group" aria-label="Diagram of the air handler">
      <path
        class="duct"
        d="M{supply_x} 24V{servers_y}M{return_x} 24V{servers_y}M{supply_x} {crossover_y}H{return_x}"
      />
      <text class="name middle" x={supply_x} y="14">"Outside"</text>
      <text class="name middle" x={return_x} y="14">"Exhaust"</text>
      if state.operation.treatment is some(treatment) and state.figures is some(figures) {
        <Streams treatment={treatment} outside_share={figures.outside_share}/>
        <Dampers outside_share={figures.outside_share}/>
        <Equipment figures={figures}/>
        <Thermometers treatment={treatment}/>
      } else {
        <text class="stalled middle" x="209" y="280">"No setting"</text>
      }
      <Thermometer stage={state.operation.outside} x={supply_x} y={40.0}/>
      <Servers/>
    </svg>
  </section>
}

view Streams(treatment: Treatment, outside_share: Int) {
  live (mixed, returned) = (treatment.mixed, treatment.returned)

  <Stream
    path="M{supply_x} 24V{crossover_y}"
    stage={state.operation.outside}
    share={outside_share}
  />
  <Stream path="M{return_x} {crossover_y}V24" stage={@returned} share={outside_share}/>
  <Stream
    path="M{return_x} {crossover_y}H{supply_x}"
    stage={@returned}
    share={1000 - outside_share}
  />
  <Stream path="M{return_x} {servers_y}V{crossover_y}" stage={@returned}/>
  <Stream path="M{supply_x} {crossover_y}V222" stage={@mixed}/>
  <Stream path="M{supply_x} 222V302" stage={treatment.wetted else @mixed}/>
  <Stream path="M{supply_x} 302V{servers_y}" stage={treatment.supply()}/>
}

// Its width shows its share of the airflow, in thousandths, and its color how far it is from the
// supply's temperature toward the return's.
view Stream(path: Str, stage: Stage, share: Int = 1000) {
  live supplied = state.operation.treatment?.supply().air.temperature else 0
  live warmth = (100 * (stage.air.temperature - @supplied) / state.design.rise).clamp(0, 100)

  if share == 0 { return }
  <path
    class="stream"
    d={path}
    stroke-width={3.0 + 0.027 * F64(share)}
    style.--warmth="{@warmth}%"
  />
  <path class="motion" d={path}/>
}

view Dampers(outside_share: Int) {
  live percent = state.unit(:percentage)

  <g data-part="outside-damper">
    <Damper x={supply_x} y={82.0} share={outside_share}/>
    <Caption name="Outside damper" reading={@percent.reading(outside_share)} x={102.0} y={82.0}/>
  </g>
  <g data-part="exhaust-damper">
    <Damper x={return_x} y={82.0} share={outside_share}/>
    <Caption name="Exhaust damper" reading={@percent.reading(outside_share)} x={256.0} y={82.0}/>
  </g>
  <g data-part="return-damper">
    <Damper x={209.0} y={crossover_y} share={1000 - outside_share} turn={90}/>
    <Caption
      name="Return damper"
      reading={@percent.reading(1000 - outside_share)}
      x={256.0}
      y={178.0}
    />
  </g>
}

// Its blades lie across the duct when it's shut, and along it when it's wide open.
view Damper(x: F64, y: F64, share: Int, turn: Int = 0) {
  <g transform="translate({x} {y}) rotate({turn})">
    for offset in [-15, 0, 15] {
      <g transform="translate({offset} 0)">
        <path class="blade" d="M-7 0H7" style.rotate="{F64(90 * share) / 1000.0}deg"/>
      </g>
    }
  </g>
}

view Equipment(figures: Figures) {
  live water = state.unit(:water_flow)

  <g class="evaporator" data-part="evaporator" class.idle={figures.evaporated == 0.0}>
    <rect x="108" y="211" width="52" height="22" rx="5"/>
    <path class="drops" d="M117 218v1M128 218v1M140 218v1M151 218v1M122 225v1M134 225v1M146 225v1"/>
    <Caption name="Evaporator" reading={@water.amount(figures.evaporated)} x={102.0} y={222.0}/>
    if evaporator_effectiveness(state.operation) is some(percent) {
      <Caption name="Effectiveness" reading="{percent}%" x={256.0} y={222.0}/>
    }
  </g>
  <g class="coil" data-part="coil" class.idle={figures.chiller_load == 0}>
    <rect x="108" y="291" width="52" height="22" rx="5"/>
    <path class="tube" d="M114 307l5 -10l5 10l5 -10l5 10l5 -10l5 10l5 -10l5 10"/>
    <Caption
      name="Chiller coil"
      reading={state.unit(:power).reading(figures.chiller_load)}
      x={102.0}
      y={302.0}
    />
  </g>
  if figures.condensed > 0.0 {
    <g class="drain" data-part="drain">
      <Caption name="Condensation" reading={@water.amount(figures.condensed)} x={256.0} y={302.0}/>
    </g>
  }
  if figures.fog > 0.0 {
    <g class="drain" data-part="fog">
      <Caption name="Fog drained" reading={@water.amount(figures.fog)} x={98.0} y={38.0}/>
    </g>
  }
  <g data-part="fan">
    <g transform="translate({supply_x} 362)">
      <circle class="housing" r="20"/>
      <g class="rotor">
        for angle in [0, 120, 240] {
          <ellipse cy="-8.5" rx="4.5" ry="8" transform="rotate({angle})"/>
        }
      </g>
    </g>
    <Caption name="Fan" reading={state.unit(:airflow).amount(figures.airflow)} x={102.0} y={362.0}/>
  </g>
}

view Thermometers(treatment: Treatment) {
  <Thermometer stage={treatment.mixed} x={supply_x} y={180.0}/>
  <Thermometer stage={treatment.wetted else treatment.mixed} x={supply_x} y={262.0}/>
  <Thermometer stage={treatment.supply()} x={supply_x} y={410.0}/>
  <Thermometer stage={treatment.returned} x={return_x} y={410.0}/>
}

view Thermometer(stage: Stage, x: F64, y: F64) {
  <g class="thermometer" transform="translate({x} {y})">
    <rect x="-31" y="-10" width="62" height="20" rx="10"/>
    <text>{state.unit(:temperature).reading(stage.air.temperature)}</text>
  </g>
}

view Servers() {
  <g class="servers" data-part="servers">
    <rect class="room" x="108" y={servers_y} width="202" height="72" rx="8"/>
    for rack in 0..5 {
      for shelf in 0..5 {
        (x, y) = (120 + 37 * rack, 450 + 11 * shelf)
        <rect class="server" x={x} y={y} width="30" height="8" rx="2"/>
        <circle class="light" cx={x + 25} cy={y + 4} r="1.4"/>
      }
    }
    <Caption
      name="Servers"
      reading={state.unit(:power).reading(state.design.heat)}
      x={102.0}
      y={476.0}
    />
  </g>
}

view Caption(name: Str, reading: Str, x: F64, y: F64) {
  <text class="name" x={x} y={y - 4.0}>{name}</text>
  <text class="reading" x={x} y={y + 13.0} style.--characters={reading.char_count()}>
    {reading}
  </text>
}
