// A calculator that finds when a server room can be cooled without its chillers.
import icons { Icon }
import widgets/toasts
import ./address
import ./rules/scenario { Scenario }
import ./rules/units { System }
import ./state
import ./views/air_handler { AirHandler }
import ./views/assumptions { Assumptions }
import ./views/bill_panel { BillPanel }
import ./views/chart { Chart }
import ./views/inputs { Inputs }
import ./views/stage_table { StageTable }
import ./views/verdict { Verdict }
import ./views/year_panel { YearPanel }

view Page() {
  <div class="page">
    <Masthead/>
    <main>
      <Verdict/>
      <Chart/>
      <AirHandler/>
      <Inputs/>
      <YearPanel/>
      <BillPanel/>
      <StageTable/>
      <Assumptions/>
    </main>
    <toasts.ToastList/>
  </div>
}

view Masthead() {
  <header class="masthead">
    <Icon name={icons.wind}/>
    <h1>"Cooling With Outside Air"</h1>
    <p class="muted wide-only">"When can the chillers stay off?"</p>
    <button
      class="ghost end"
      aria-label="Reset"
      disabled={state.scenario == Scenario {} and state.refused.is_empty()}
      on.click={reset()}
    >
      <Icon name={icons.rotate_ccw}/><span class="wide-only">"Reset"</span>
    </button>
    <button class="ghost" aria-label="Copy link" on.click={address.copy_link()}>
      <Icon name={icons.link}/><span class="wide-only">"Copy link"</span>
    </button>
    <div class="segmented" role="group" aria-label="Units">
      for system in System.all {
        <button aria-pressed={system == state.system} on.click={state.set_system(system)}>
          {system.label}
        </button>
      }
    </div>
  </header>
}

action reset() {
  overlap if running

  before = copy state.scenario
  state.reset()
  if await toasts.show_with_button("The inputs are reset.", "Undo") { state.set_scenario(before) }
}

task withdraw_undo {
  restart on state.swaps

  reset.stop()
}
