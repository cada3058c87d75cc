// A calculator that finds when a server room can be cooled without its chillers.
import icons { Icon }
import widgets/toasts
import ./rules/units { System }
import ./state
import ./views/air_handler { AirHandler }
import ./views/chart { Chart }
import ./views/inputs { Inputs }
import ./views/stage_table { StageTable }
import ./views/verdict { Verdict }
import ./views/year_panel { YearPanel }

view Page() {
  <div class="page">
    <Masthead/>
    <main>
      <Verdict/>
      <Chart/>
      <AirHandler/>
      <Inputs/>
      <YearPanel/>
      <StageTable/>
    </main>
    <toasts.ToastList/>
  </div>
}

view Masthead() {
  <header class="masthead">
    <Icon name={icons.wind}/>
    <h1>"Cooling With Outside Air"</h1>
    <p class="muted wide-only">"When can the chillers stay off?"</p>
    <div class="segmented end" role="group" aria-label="Units">
      for system in System.all {
        <button aria-pressed={system == state.system} on.click={state.set_system(system)}>
          {system.label}
        </button>
      }
    </div>
  </header>
}
